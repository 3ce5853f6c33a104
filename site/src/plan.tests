import shading { vec2 }
import ./dice { Dice }

// Rock with one chamber, which reaches from (10, 10) to (40, 30).
pub fn one_box() -> Plan {
  var plan = Plan()
  plan.paint(:dig, at => 10 < at.x < 40 and 10 < at.y < 30)
  plan
}

fn areas(plan: Plan) -> List<Int> { plan.chambers().map(cells => cells.size) }

test "solid rock has no chambers, and a box has its width times its height" {
  expect areas(Plan()).is_empty()
  expect areas(one_box()) == [600]
}

test "a partition takes up floor, and makes two chambers only if it reaches both walls" {
  var plan = one_box()
  plan.apply(Stroke { brush: :partition, from: vec2(20, 0), to: vec2(20, 19) })
  expect areas(plan) == [580]
  expect plan.at(vec2(20, 5)) == :rock

  plan.apply(Stroke { brush: :partition, from: vec2(20, 19), to: vec2(20, 40) })
  expect areas(plan) == [180, 380]
}

test "a mat lies only on open floor, and digging clears it" {
  var plan = one_box()
  plan.apply(Stroke { brush: :lift, from: vec2(0, 20), to: vec2(20, 20) })
  expect (plan.at(vec2(5, 20)), plan.at(vec2(15, 20))) == (:rock, :mat)
  expect areas(plan) == [600]

  plan.apply(Stroke { brush: :dig, from: vec2(16, 20), to: vec2(16, 20) })
  expect plan.at(vec2(15, 20)) == :floor
}

test "the plaza and the edge of the board can't be dug" {
  var plan = Plan()
  plan.paint(:dig, _ => true)
  expect plan.at(board.center) == :rock and plan.at(vec2(0, 50)) == :rock
  expect areas(plan).size == 1
}

// A scribble with all of the brushes. It keeps to one corner of the board, so that its strokes run
// into each other and leave slivers, nooks and pinches.
pub fn scribbled(seed: u32) -> Plan {
  var plan = Plan(), dice = Dice(seed)
  for k in 0..14 {
    brush: Brush = if k < 4 { :dig } else { Brush.all[Int(dice.seed()) % Brush.all.size] }
    from = vec2(dice.between(0, 50), dice.between(0, 50))
    to = from + vec2(dice.between(-20, 20), dice.between(-20, 20))
    plan.apply(Stroke { brush, from, to })
  }

  plan
}
