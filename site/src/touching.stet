// What `crosses` answers when one line has an end exactly on the other's. No scout ever meets that
// case, so nothing here affects a count that's shown, and it can be skipped on a first reading.
//
// It's here because `crosses` and Survey take any lines at all, such as those that the tests draw
// by hand. Counting every touch would count some crossings twice, and ignoring touches would miss
// them. So the whole second walk is taken to be nudged by a hair, after which nothing merely
// touches. That can still turn a touch into two crossings, which is why scouts don't rely on it.
part of geometry

// To nudge the second walk one way is to nudge the first the other way.
fn Segment.parts_nudged_ends(self, other: Segment, walk: Walk) -> Bool {
  nudge = if walk == :second { 1 } else { -1 }
  @is_beside(other.from, nudge) != @is_beside(other.to, nudge)
}

// Whether the point is on the positive side, after a nudge that's too small to matter unless it's
// exactly on the line. A nudge of 1 is east and very slightly south, and -1 is the opposite.
fn Segment.is_beside(self, point: Point, nudge: Int) -> Bool {
  side = @side(point)
  if side != 0 { return side > 0 }
  if @from.y != @to.y { return (@from.y > @to.y) == (nudge > 0) }
  @from.x != @to.x and (@to.x > @from.x) == (nudge > 0)
}

// ## What the nudge gets right

// Where her trail goes from one side of a stride to the other by way of a joint, she crosses
// exactly one of the joint's two marks, even if the joint is right under her feet.
pub proof fn joint_counts_once(stride: Segment, before: Segment, after: Segment) {
  require before.to == after.from and are_astride(stride, before.from, after.to)
  require are_astride(before, stride.from, stride.to)
  require are_astride(after, stride.from, stride.to)
  claim crosses(stride, before) != crosses(stride, after)
}

// Where she gets over a mark in two strides, exactly one of them crosses it, even if she stops
// right on top of it.
pub proof fn pause_counts_once(before: Segment, after: Segment, mark: Segment) {
  require before.to == after.from and are_astride(mark, before.from, after.to)
  require are_astride(before, mark.from, mark.to)
  require are_astride(after, mark.from, mark.to)
  claim crosses(before, mark) != crosses(after, mark)
}

// A place under a magnifying glass, which is strong enough to show the nudge.
spec data Fine { x: Int, y: Int }
const hair = 1 << 16

spec fn magnified(point: Point, nudge: Int) -> Fine {
  Fine { x: (point.x * hair + nudge) * hair, y: point.y * hair * hair + nudge }
}

spec fn turn(a: Fine, b: Fine, c: Fine) -> Int {
  (b.x - a.x) * (c.y - a.y) - (b.y - a.y) * (c.x - a.x)
}

spec fn separates(a: Fine, b: Fine, c: Fine, d: Fine) -> Bool {
  turn(a, b, c) < 0 < turn(a, b, d) or turn(a, b, d) < 0 < turn(a, b, c)
}

// However the two walks touch, she counts just what a textbook would if the second were moved by a
// 65,536th of a unit. No end of a stride or a mark is then on the other's line.
pub proof fn counts_as_if_nudged(stride: Segment, mark: Segment) {
  spec a = magnified(stride.from, 1)
  spec b = magnified(stride.to, 1)
  spec c = magnified(mark.from, 0)
  spec d = magnified(mark.to, 0)
  claim crosses(stride, mark) == (separates(a, b, c, d) and separates(c, d, a, b))
  claim if stride.from != stride.to { turn(a, b, c) != 0 and turn(a, b, d) != 0 }
  claim if mark.from != mark.to { turn(c, d, a) != 0 and turn(c, d, b) != 0 }
}

// The whole segment lies on the line, which goes on for ever both ways.
spec fn runs_along(segment: Segment, line: Segment) -> Bool {
  line.from != line.to and line.side(segment.from) == 0 and line.side(segment.to) == 0
}

// While her two walks run along each other, she counts nothing.
pub proof fn running_along_counts_nothing(line: Segment, stride: Segment, mark: Segment) {
  require runs_along(stride, line) and runs_along(mark, line)
  claim not crosses(stride, mark)

  has_the_same_sides(mark, line, stride.from)
  has_the_same_sides(mark, line, stride.to)
}

// One end of the branch is partway along the trunk, and the other is off its line.
spec fn branches_from(branch: Segment, trunk: Segment) -> Bool {
  are_astride(branch, trunk.from, trunk.to)
    and (trunk.side(branch.from) == 0 or trunk.side(branch.to) == 0)
}

// Where walks that ran along a line come apart, either may be the one that turns off it. This is
// positive or negative by the side of her trail that her second walk is then on, and it's zero if
// the stride and the mark aren't such a fork.
spec fn side_at_fork(line: Segment, stride: Segment, mark: Segment) -> Int {
  if runs_along(mark, line) and branches_from(stride, mark) {
    line.side(stride.from) + line.side(stride.to)
  } else if runs_along(stride, line) and branches_from(mark, stride) {
    -line.side(mark.from) - line.side(mark.to)
  } else {
    0
  }
}

// Where she joins her trail from one side, runs along it for any distance and leaves by the other,
// she counts a crossing at exactly one of the two forks.
pub proof fn running_along_counts_once(
  line: Segment,
  stride: Segment,
  mark: Segment,
  other_stride: Segment,
  other_mark: Segment,
) {
  require side_at_fork(line, stride, mark) < 0 < side_at_fork(line, other_stride, other_mark)
  claim crosses(stride, mark) != crosses(other_stride, other_mark)

  fork_counts_on_one_side(line, stride, mark)
  fork_counts_on_one_side(line, other_stride, other_mark)
}

// A fork is counted just if she's on the side that the nudge takes her away from.
proof fn fork_counts_on_one_side(line: Segment, stride: Segment, mark: Segment) {
  require side_at_fork(line, stride, mark) != 0
  claim crosses(stride, mark)
    == ((side_at_fork(line, stride, mark) > 0) != line.is_beside(line.from, 1))

  if runs_along(mark, line) and branches_from(stride, mark) {
    has_the_same_sides(mark, line, stride.from)
    has_the_same_sides(mark, line, stride.to)
  } else {
    has_the_same_sides(stride, line, mark.from)
    has_the_same_sides(stride, line, mark.to)
  }
}

// A segment on a line has the line's sides, which are swapped if it runs the other way.
proof fn has_the_same_sides(segment: Segment, line: Segment, point: Point) {
  require runs_along(segment, line)

  spec is_swapped = segment.is_beside(segment.from, 1) != line.is_beside(line.from, 1)
  claim if segment.from != segment.to {
    (segment.side(point) == 0) == (line.side(point) == 0)
      and (segment.side(point) > 0)
        == (if is_swapped { line.side(point) < 0 } else { line.side(point) > 0 })
  }

  (across, down) = (segment.to.x - segment.from.x, segment.to.y - segment.from.y)
  (line_across, line_down) = (line.to.x - line.from.x, line.to.y - line.from.y)
  prove across * line_down == down * line_across
  prove segment.side(point) * line_across == line.side(point) * across
  prove segment.side(point) * line_down == line.side(point) * down
}
