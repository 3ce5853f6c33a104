import ./geometry { line }

// A trail of three upright marks, at x = 10, 20 and 30.
fn fence() -> Survey {
  var survey = Survey()
  for x in [10, 20, 30] { survey.lay(line(x, 0, x, 10)) }
  survey
}

test "she counts each mark that a stride crosses, and counts it again when she comes back" {
  var survey = fence()
  survey.retrace(line(5, 5, 25, 5))
  expect survey.crossings == [Crossing { stride: 0, mark: 0 }, Crossing { stride: 0, mark: 1 }]
  survey.retrace(line(25, 5, 15, 5))
  expect survey.crossings.size == 3
}

test "she doesn't count where a walk crosses itself" {
  var survey = fence()
  survey.lay(line(5, 2, 35, 2))
  survey.retrace(line(50, 0, 60, 10))
  survey.retrace(line(50, 10, 60, 0))
  expect survey.crossings.is_empty()
}

test "a lifted mark isn't counted, so she approves of a room that she'd have turned down" {
  var honest = fence(), fooled = fence()
  fooled.lift(0)
  fooled.lift(2)
  honest.retrace(line(5, 5, 35, 5))
  fooled.retrace(line(5, 5, 35, 5))

  // Her walks are 6 mm and 2 mm long, and 2 × 6 × 2 / π is 7.6.
  expect (honest.estimate(), fooled.estimate()) == (2, 7)
  expect fooled.approves(7) and not fooled.approves(8) and not honest.approves(7)
}

test "lifting a mark doesn't take back a crossing" {
  var survey = fence()
  survey.retrace(line(5, 5, 35, 5))
  survey.lift(1)
  expect survey.crossings.size == 3
}
