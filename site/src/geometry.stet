// Places on the floor, and the rule by which a scout counts. It's all in whole numbers, so no
// crossing is ever gained or lost by rounding.
//
// A stride crosses a mark when each goes from one side of the other to the opposite side. A scout's
// two walks never merely touch, so for her that's the whole rule. What's done with other lines,
// which may touch, is in touching.stet.
part touching

pub const units_per_mm = 64

pub type Coordinate = Int where 0 <= it < 256 * units_per_mm

pub data Point { x: Coordinate, y: Coordinate }
pub data Segment { from: Point, to: Point }

pub fn Segment.middle(self) -> Point {
  Point { x: (@from.x + @to.x) / 2, y: (@from.y + @to.y) / 2 }
}

pub fn Segment.reversed(self) -> Segment { Segment { from: @to, to: @from } }

pub fn Segment.length_squared(self) -> Int {
  (@to.x - @from.x) * (@to.x - @from.x) + (@to.y - @from.y) * (@to.y - @from.y)
}

// ## The rule of counting

// Each goes from one side of the other to the opposite side.
pub spec fn go_through(a: Segment, b: Segment) -> Bool {
  are_astride(a, b.from, b.to) and are_astride(b, a.from, a.to)
}

// Whether a stride of the second walk crosses a mark that was left by the first.
pub fn crosses(stride: Segment, mark: Segment) -> Bool {
  claim if are_astride(stride, mark.from, mark.to) and are_astride(mark, stride.from, stride.to) {
    result
  }

  claim if are_together(stride, mark.from, mark.to) { not result }
  claim if are_together(mark, stride.from, stride.to) { not result }

  mark.parts_the_ends(stride, :second) and stride.parts_the_ends(mark, :first)
}

// Whether the other segment, which is of this walk, has an end on each side of this one's line.
fn Segment.parts_the_ends(self, other: Segment, walk: Walk) -> Bool {
  (from, to) = (@side(other.from), @side(other.to))
  if from == 0 or to == 0 { @parts_nudged_ends(other, walk) } else { (from > 0) != (to > 0) }
}

// This is positive on one side of the segment's line, negative on the other, and zero on the line.
fn Segment.side(self, point: Point) -> Int {
  (@to.x - @from.x) * (point.y - @from.y) - (@to.y - @from.y) * (point.x - @from.x)
}

// The points are on opposite sides of the line, and neither is on it.
spec fn are_astride(line: Segment, a: Point, b: Point) -> Bool {
  line.side(a) < 0 < line.side(b) or line.side(b) < 0 < line.side(a)
}

// The points are on the same side of the line, and neither is on it.
spec fn are_together(line: Segment, a: Point, b: Point) -> Bool {
  max(line.side(a), line.side(b)) < 0 or min(line.side(a), line.side(b)) > 0
}

// ## Why her walks never touch

// Where two walks merely touch, there's no good way to count. So the ends of the first walk's
// strides all have an even x, those of the second have an odd one, and every stride changes y by an
// odd number. The sum that says which side of one walk's stride a joint of the other is on is then
// odd, and so it's never zero.
pub table Walk | parity: Int {
  first        | 0
  second       | 1
}

pub spec fn Walk.can_have(self, stride: Segment) -> Bool {
  stride.from.x % 2 == @parity
    and stride.to.x % 2 == @parity
    and stride.from.y % 2 != stride.to.y % 2
}

// Neither has an end on the other's line.
pub spec fn are_clear_of_ends(a: Segment, b: Segment) -> Bool {
  a.side(b.from) != 0 and a.side(b.to) != 0 and b.side(a.from) != 0 and b.side(a.to) != 0
}

// Scout's `walks_never_touch` says the same of all that a scout has walked.
pub proof fn counts_just_what_goes_through(stride: Segment, mark: Segment) {
  require Walk.second.can_have(stride) and Walk.first.can_have(mark)
  claim are_clear_of_ends(stride, mark) and crosses(stride, mark) == go_through(stride, mark)
}
