// Places on the floor, and what it means for one line to cross another. It's all in whole numbers,
// so no crossing is ever gained or lost by rounding.

pub const units_per_mm = 64

pub type Coordinate = Int where 0 <= it < 256 * units_per_mm

pub data Point { x: Coordinate, y: Coordinate }
pub data Segment { from: Point, to: Point }

pub fn Segment.middle(self) -> Point {
  Point { x: (@from.x + @to.x) / 2, y: (@from.y + @to.y) / 2 }
}

// This is positive on one side of the segment's line, negative on the other, and zero on the line.
fn Segment.side(self, point: Point) -> Int {
  (@to.x - @from.x) * (point.y - @from.y) - (@to.y - @from.y) * (point.x - @from.x)
}

// Whether the point is on the positive side, after a nudge that's too small to matter unless it's
// exactly on the line. A nudge of 1 is east and very slightly south, and -1 is the opposite.
fn Segment.is_beside(self, point: Point, nudge: Int) -> Bool {
  side = @side(point)
  if side != 0 { return side > 0 }
  if @from.y != @to.y { return (@from.y > @to.y) == (nudge > 0) }
  @from.x != @to.x and (@to.x > @from.x) == (nudge > 0)
}

// Whether a stride of the second walk crosses a mark that was left by the first.
//
// A stride may end exactly on a mark, or pass exactly through the joint between two. Counting every
// touch would count those crossings twice, and ignoring touches would miss them. So the whole
// second walk is nudged by a hair, after which nothing merely touches.
pub fn crosses(stride: Segment, mark: Segment) -> Bool {
  claim if are_astride(stride, mark.from, mark.to) and are_astride(mark, stride.from, stride.to) {
    result
  }

  claim if are_together(stride, mark.from, mark.to) { not result }
  claim if are_together(mark, stride.from, stride.to) { not result }

  mark.is_beside(stride.from, 1) != mark.is_beside(stride.to, 1)
    and stride.is_beside(mark.from, -1) != stride.is_beside(mark.to, -1)
}

// The points are on opposite sides of the line, and neither is on it.
spec fn are_astride(line: Segment, a: Point, b: Point) -> Bool {
  line.side(a) < 0 < line.side(b) or line.side(b) < 0 < line.side(a)
}

// The points are on the same side of the line, and neither is on it.
spec fn are_together(line: Segment, a: Point, b: Point) -> Bool {
  max(line.side(a), line.side(b)) < 0 or min(line.side(a), line.side(b)) > 0
}

// Where her trail goes from one side of a stride to the other by way of a joint, she crosses
// exactly one of the joint's two marks, even if the joint is right under her feet.
pub proof fn joint_counts_once(stride: Segment, before: Segment, after: Segment) {
  require before.to == after.from and are_astride(stride, before.from, after.to)
  require are_astride(before, stride.from, stride.to)
  require are_astride(after, stride.from, stride.to)
  claim crosses(stride, before) != crosses(stride, after)
}

// Where she gets over a mark in two strides, exactly one of them crosses it, even if she stops
// right on top of it.
pub proof fn pause_counts_once(before: Segment, after: Segment, mark: Segment) {
  require before.to == after.from and are_astride(mark, before.from, after.to)
  require are_astride(before, mark.from, mark.to)
  require are_astride(after, mark.from, mark.to)
  claim crosses(before, mark) != crosses(after, mark)
}
