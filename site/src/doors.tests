// A tunnel finds another way when something is dug across it, and may then end at another door.
// What a room seems to be depends on where its scouts come in, so a survey has to keep to one.
import shading { vec2 }
import ./board
import ./helpers/worlds { finish_stroke, run_alone_to }
import ./household { Household }
import ./plan { Stroke }
import ./readout
import ./rooms { Room }
import ./scenes { Scene }
import ./world { World }

// Room G is 1,066 mm², and has a round pen in its middle. Left alone, it seems to be about 770.
test "digging across a room's tunnel between the walks doesn't make the room seem larger" {
  set_time_limit(3m)
  var world = World(Scene.partitions.plan())
  door = world.rooms[6].door()
  world.send(:poppy, 6)
  run_alone_to(edit world, :poppy, :lifting)
  finish_stroke(edit world, Stroke { brush: :dig, from: vec2(68, 88), to: vec2(68, 88) })
  expect world.rooms[6].area() == 1066 and (world.rooms[6].door() - door).length() > 20
  run_alone_to(edit world, :poppy, :deciding)
  [line] = world.new_lines else panic("there should be one line")
  expect line.room == "G" and line.seems < 1066
}

fn do_walks_begin_at_door(household: Household, room: Room) -> Bool {
  household.scouts.all(scout => {
    firsts = [scout.survey.trail.first()?.line, copy scout.survey.second_walk.first()]
    firsts.filter_map(stride => stride?.from).all(start => {
      board.cell_at(board.place_of(start)) == room.cells_from_door[0]
    })
  })
}

// Whatever is shown of the room was measured from the door that it now has, and a survey is only
// dropped if it has to be.
fn expect_survey_follows_door(before: World, world: World, name: rooms.Name) {
  (was, room) = (before.rooms[name], world.rooms[name])
  if not was.has_same_floor(room) { return }
  if was.door() == room.door() {
    expect readout.latest_finding(world, name) == readout.latest_finding(before, name)
  } else {
    expect readout.latest_finding(world, name) is none
  }
}

type Site = Int where 0 <= it < 8
type Percent = Int where 0 <= it < 100

test "both walks begin at the room's door, wherever and whenever its tunnel is dug across" (
  name: Site,
  along: Percent,
  beats: u8,
  is_undone: Bool,
) {
  set_time_limit(3m)
  var world = World(Scene.partitions.plan())
  world.strides = 5
  world.send(:poppy, name)
  tunnel = copy world.rooms[name].tunnel
  place = tunnel[along * tunnel.size / 100]
  world.draw(Stroke { brush: :dig, from: place, to: place })

  // To be undone during the survey, the digging has to be over before it.
  if is_undone {
    world.end_drawing()
    world.send(:poppy, name)
  }

  for _ in 0..beats { world.step(:poppy) }
  before = copy world
  if is_undone { world.undo() } else { world.end_drawing() }
  expect_survey_follows_door(before, world, name)

  world.step(:poppy)
  run_alone_to(edit world, :poppy, :deciding)
  poppy = world.colony.household(:poppy)
  room = rooms.named(world.rooms, poppy.holds() else panic("it's voting")) else panic("it's drawn")
  expect do_walks_begin_at_door(poppy, room)
}
