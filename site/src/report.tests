import ./geometry { line }

// With ten strides both of her walks are 20 mm long, so her estimate is 254 mm² over her crossings.
pub fn survey_with(crossings: Int, strides: Int = 10) -> Survey {
  var survey = Survey()
  for k in 1..=strides { survey.lay(line(10 * k, 0, 10 * k, 10)) }
  survey.retrace(line(5, 5, 10 * crossings + 5, 5))
  for _ in 1..strides { survey.retrace(line(0, 20, 5, 20)) }
  survey
}

pub fn report_of(counts: [Int], need: Size) -> Report {
  var report = Report(need)
  for crossings in counts { report.add(survey_with(crossings)) }
  report
}

test "a household moves if most of its scouts believe, and not on a tie" {
  report = report_of([4, 1, 2], 127)
  expect report.estimates == [63, 254, 127] and report.median() == 127
  expect report.believers == 2 and report.is_in_favor()
  expect not report_of([4, 1, 2], 128).is_in_favor()
  expect not report_of([4, 1], 127).is_in_favor()
  expect not report_of([], 0).is_in_favor()
}

type FewCrossings = Int where 0 <= it <= 10

// The page shows the median, so it has to tell the same story as the vote.
test "the vote passes just when the median is enough" (counts: [FewCrossings], need: u8) {
  report = report_of(counts.map(count => Int(count)), need)
  expect report.is_in_favor() == (report.median() is some(median) and median >= need)
}
