import ../plan { one_box }
import ../rooms

fn count_drawn(ink: Ink) -> Int {
  threads = List.filled_by(ink.on_floor.count(), k => ink.on_floor.at(k))
  threads.count(thread => thread.from != thread.to)
}

test "every mark is drawn, before and after the walks are made longer or shorter" {
  set_time_limit(3m)
  plan = one_box()
  var household = Household(:clover, 1)
  household.begin_visit(rooms.find(plan)[0], 20)
  var ink = Ink(household)
  strides = each(15, 30)
  while household.stage() == :first_walk {
    if household.scouts[0].survey.trail.size >= 10 { household.heed_length(strides) }
    household.step(plan)
    ink.update(household, true)
    expect count_drawn(ink) == household.scouts.sum(scout => scout.survey.trail.size)
  }

  expect count_drawn(ink) == 321 * strides
}
