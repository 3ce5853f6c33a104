import ../geometry { line }

test "a crossing is placed where the stride meets the mark" {
  var survey = Survey()
  survey.lay(line(64, 0, 64, 640))
  survey.retrace(line(0, 64, 256, 320))
  expect place_of(survey.crossings[0], survey) == shading.vec2(1, 2)
}
