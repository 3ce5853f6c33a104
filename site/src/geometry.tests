pub fn line(from_x: Coordinate, from_y: Coordinate, to_x: Coordinate, to_y: Coordinate) -> Segment {
  Segment { from: Point { x: from_x, y: from_y }, to: Point { x: to_x, y: to_y } }
}

fn count_crossings(strides: [Segment], marks: [Segment]) -> Int {
  strides.sum(stride => marks.count(mark => crosses(stride, mark)))
}

test "lines cross only if each reaches the other" {
  expect crosses(line(0, 0, 10, 10), line(0, 10, 10, 0))
  expect not crosses(line(0, 0, 4, 4), line(0, 10, 10, 0))
  expect not crosses(line(0, 0, 10, 10), line(0, 10, 4, 6))
  expect not crosses(line(0, 0, 10, 0), line(0, 1, 10, 1))
}

test "walking along a mark, or standing on it, doesn't cross it" {
  expect not crosses(line(2, 2, 8, 8), line(0, 0, 10, 10))
  expect not crosses(line(5, 5, 5, 5), line(0, 0, 10, 10))
}

test "a crossing counts once when both walks have a joint at the very same place" {
  strides = [line(0, 5, 5, 5), line(5, 5, 10, 5)]
  marks = [line(5, 0, 5, 5), line(5, 5, 5, 10)]
  expect count_crossings(strides, marks) == 1
}

// It's why a scout's two walks never touch. See Walk.
test "where both walks turn sharply at the very same place, the nudge can make three crossings" {
  strides = [line(82, 151, 200, 200), line(200, 200, 151, 82)]
  marks = [line(328, 200, 200, 200), line(200, 200, 109, 109)]
  expect count_crossings(strides, marks) == 3
}

// On so small a floor, most walks share a joint or run along each other.
type Near = Int where 0 <= it <= 3

fn closed_loop(corners: [(Near, Near)]) -> List<Segment> {
  List.filled_by(corners.size, k => {
    (from, to) = (corners[k], corners[(k + 1) % corners.size])
    line(from.0, from.1, to.0, to.1)
  })
}

// A loop that goes into another has to come out again, so one crossing that was missed or counted
// twice would make the total odd.
test "two loops cross an even number of times" (first: [(Near, Near)], second: [(Near, Near)]) {
  expect count_crossings(closed_loop(second), closed_loop(first)) % 2 == 0
}
