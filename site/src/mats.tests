// What becomes of a survey whose mats are changed. Each test begins with Poppy in room A of Magic
// carpets, which is 504 mm² and has no mats.
import shading { vec2 }
import ./helpers/worlds { finish_stroke, run_all_to, stage_of }
import ./household { Stage }
import ./notebook { Draft }
import ./plan { Stroke }
import ./readout
import ./scenes { Scene }
import ./world { World }

// It covers half of the room, and the shovel then clears most of that.
const the_lift = Stroke { brush: :lift, from: vec2(17, 27.2), to: vec2(49, 27.2) }
const the_dig = Stroke { brush: :dig, from: vec2(26, 27.2), to: vec2(40, 27.2) }

fn poppy_at(stage: Stage) -> World {
  var world = World(Scene.carpets.plan())
  world.send(:poppy, 0)
  run_all_to(edit world, :poppy, stage)
  world
}

fn lines_for_a(world: World) -> List<Draft> { world.new_lines.filter(line => line.room == "A") }

// Lets Poppy's survey finish, and returns its line.
fn only_line(edit world: World) -> Draft {
  run_all_to(edit world, :poppy, :deciding)
  [line] = lines_for_a(world) else panic("room A should have one line")
  expect (line.household, line.need) == ("Poppy", 760)
  line
}

fn expect_fooled_by_half(line: Draft) {
  expect line.mats == 50 and 880 <= line.seems <= 1150 and line.outcome == "Fooled into it"
  expect line.note == ""
}

test "a lift during the first walk doubles the room, and the survey goes on" {
  var world = poppy_at(:first_walk)
  world.advance(8.0)
  finish_stroke(edit world, the_lift)
  expect stage_of(world, :poppy) == :first_walk
  expect_fooled_by_half(only_line(edit world))
}

test "undoing a lift between the walks starts the survey over" {
  var world = poppy_at(:lifting)
  finish_stroke(edit world, the_lift)
  others = world.colony.households.filter(household => household.family != :poppy)
  world.undo()
  expect stage_of(world, :poppy) == :leaving
  expect others.all(was => world.colony.household(was.family).visit == was.visit)
  run_all_to(edit world, :poppy, :first_walk)
  line = only_line(edit world)
  expect line.mats == 0 and 429 <= line.seems <= 579 and line.outcome == "Rightly refused it"
}

test "digging a mat out between the walks starts the survey over" {
  var world = poppy_at(:lifting)
  finish_stroke(edit world, the_lift)
  finish_stroke(edit world, the_dig)
  expect stage_of(world, :poppy) == :leaving
  run_all_to(edit world, :poppy, :first_walk)
  line = only_line(edit world)
  expect line.mats == 9 and 480 <= line.seems <= 650 and line.outcome == "Rightly refused it"
}

test "a mat that Redo brings back takes its scent at once" {
  var world = poppy_at(:first_walk)
  world.advance(8.0)
  finish_stroke(edit world, the_lift)
  world.undo()
  run_all_to(edit world, :poppy, :lifting)
  expect world.colony.household(:poppy).wisps.is_empty()
  world.redo()
  expect stage_of(world, :poppy) == :lifting
  expect 14_000 < world.colony.household(:poppy).wisps.size < 18_000
  expect_fooled_by_half(only_line(edit world))
}

fn counts(world: World) -> List<Int> {
  world.colony.household(:poppy).scouts.map(scout => scout.survey.crossings.size)
}

fn does_card_say_late(world: World) -> Bool? { readout.latest_finding(world, 0)?.is_lifted_late }

test "a lift during the second walk is marked late, and the next survey isn't" {
  var world = poppy_at(:second_walk)
  world.advance(12.0)
  counted = counts(world)
  finish_stroke(edit world, the_lift)
  expect stage_of(world, :poppy) == :second_walk and counts(world) == counted
  late = only_line(edit world)
  expect (late.mats, late.outcome, late.note) == (50, "Rightly refused it", "Lifted late")
  expect late.seems < 760

  // The result stays on the card after the household has gone.
  run_all_to(edit world, :poppy, :leaving)
  expect does_card_say_late(world) == true
  world.send(:poppy, 0)
  run_all_to(edit world, :poppy, :deciding)
  expect_fooled_by_half(lines_for_a(world)[1])
  expect does_card_say_late(world) == false
}

test "going over the same mat again during the second walk changes nothing" {
  var world = poppy_at(:first_walk)
  world.advance(8.0)
  finish_stroke(edit world, the_lift)
  run_all_to(edit world, :poppy, :second_walk)
  world.advance(6.0)
  finish_stroke(edit world, the_lift)
  expect world.colony.household(:poppy).wisps.is_empty()
  expect_fooled_by_half(only_line(edit world))
}

test "a household acts on its vote, though a late lift's brush was held down until then" {
  var world = poppy_at(:second_walk)
  world.draw(the_lift)
  expect only_line(edit world).note == "Lifted late"
  world.end_drawing()
  world.advance(2.5)
  expect stage_of(world, :poppy) == :moving_in and does_card_say_late(world) == true
}

test "a lift after the vote leaves its line alone, and has the room surveyed afresh" {
  var world = poppy_at(:deciding)
  line = only_line(edit world)
  finish_stroke(edit world, the_lift)
  expect lines_for_a(world) == [line] and does_card_say_late(world) is none
  run_all_to(edit world, :poppy, :deciding)
  expect_fooled_by_half(lines_for_a(world)[1])
}
