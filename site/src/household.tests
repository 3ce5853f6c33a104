import shading
import ./helpers/worlds { count_jammed, run_until }
import ./plan { Stroke, one_box }

// Sends a household on a visit to the plan's first room, and runs it until a stage begins.
fn visit_until(family: Family, plan: Plan, stage: Stage) -> Household {
  var household = Household(family, 1)
  household.begin_visit(rooms.find(plan)[0], 100)
  run_until(edit household, it => it.stage() == stage, it => it.step(plan))
  household
}

// The box of 600 mm², with half of it under mats.
fn carpeted_box() -> Plan {
  var plan = one_box()
  plan.paint(:lift, at => shading.modulo(at.x, 10) < 5)
  plan
}

test "every scout reports, and their median is near the true area" {
  report = visit_until(:marigold, one_box(), :deciding).report()
  expect report.estimates.size == 321 and 550 < (report.median() else 0) < 650
  expect report.is_in_favor()
}

test "the mats are lifted between the walks, and the room seems twice as large" {
  plan = carpeted_box()
  var household = visit_until(:mint, plan, :lifting)
  expect 14_000 < household.wisps.size < 18_000 and household.report().estimates.is_empty()
  run_until(edit household, it => it.stage() == :deciding, it => it.step(plan))
  expect 1080 < (household.report().median() else 0) < 1320 and household.wisps.is_empty()
}

// Solves for where two lines meet, as a textbook would. A positive slack lets a mere touch count,
// and a negative one doesn't.
fn lines_meet(a: Segment, b: Segment, slack: F64) -> Bool {
  (ax, ay) = (F64(a.to.x - a.from.x), F64(a.to.y - a.from.y))
  (bx, by) = (F64(b.to.x - b.from.x), F64(b.to.y - b.from.y))
  (gap_x, gap_y) = (F64(b.from.x - a.from.x), F64(b.from.y - a.from.y))
  along_a = (gap_x * by - gap_y * bx) / (ax * by - ay * bx)
  along_b = (gap_x * ay - gap_y * ax) / (ax * by - ay * bx)
  -slack <= along_a <= 1.0 + slack and -slack <= along_b <= 1.0 + slack
}

fn count_by_textbook(scout: Scout, slack: F64) -> Int {
  scout.survey.second_walk.sum(stride => {
    scout.survey.trail.count(mark => mark.is_scented and lines_meet(stride, mark.line, slack))
  })
}

// The room is covered in 320 other scouts' trails, and she has to pay them no heed.
test "a scout in a crowd counts the crossings of her own scented trail, and no others" {
  household = visit_until(:flax, each(one_box(), carpeted_box()), :deciding)
  for scout in household.scouts {
    counted = scout.survey.crossings.size
    expect count_by_textbook(scout, -1e-9) == counted == count_by_textbook(scout, 1e-9)
  }

  // They do all walk differently.
  expect Set.of(household.scouts.map(scout => scout.survey.trail[99].line)).size == 321
}

test "a household that's called away gives up the room, and all come back to camp" {
  plan = one_box()
  var household =
    visit_until(:marigold, plan, each(Stage.first_walk, Stage.second_walk, Stage.moving_in))
  for _ in 0..50 { household.step(plan) }
  expect household.holds() == 0
  household.leave()
  expect household.holds() is none
  run_until(edit household, it => it.visit is none, it => it.step(plan))
  expect household.scouts.all(scout => (scout.ant.at - Family.marigold.camp()).length() < 6)
  expect household.members.all(member => (member.at - Family.marigold.camp()).length() < 6)
}

fn count_in_box(ants: [Ant]) -> Int { ants.count(ant => 10 < ant.at.x < 40 and 10 < ant.at.y < 30) }

test "a household that fits moves in, with a berth for each member" {
  household = visit_until(:marigold, one_box(), :at_home)
  expect household.members.size == 120 and count_jammed(household) == 0
  expect household.members.all(member => 9 < member.at.x < 41 and 9 < member.at.y < 31)
  expect household.members.all(a => household.members.count(b => (a.at - b.at).length() < 0.3) == 1)
}

test "a household that's fooled moves into a room that's too small, and some are left outside" {
  household = visit_until(:mint, carpeted_box(), :at_home)
  expect household.members.size == 230 and count_jammed(household) == 80
  expect count_in_box(household.members[..150]) > 140 and count_in_box(household.members[150..]) < 5
}

test "a household turns down a room that would have fitted, if it seems too small" {
  var plan = one_box()
  plan.apply(Stroke { brush: :partition, from: shading.vec2(31, 13), to: shading.vec2(31, 40) })
  var household = visit_until(:marigold, plan, :deciding)
  expect rooms.find(plan)[0].area() > Family.marigold.need
  for _ in 0..20 { household.step(plan) }
  expect household.stage() == :leaving and count_in_box(household.members) == 0
}

test "only the scouts who believe in the room lead the way" {
  plan = one_box()
  household = visit_until(:marigold, plan, :moving_in)
  leaders = household.scouts.filter(scout => not scout.is_idle())
  expect leaders.size == 120 and leaders.all(scout => scout.survey.estimate() >= 480)
  expect household.scouts[..120].any(scout => scout.survey.estimate() < 480)
}

expect Family.all.all(family => family.need % moving.berth_area == 0)
