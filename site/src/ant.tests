// Where ants put their feet when they aren't striding: on the way to a room, to a berth or to camp.
import shading { vec2 }
import ./helpers/worlds { count_jammed, finish_stroke, run_alone_to }
import ./household { Household, Stage }
import ./family { Family }
import ./plan { Plan, Stroke, scribbled }
import ./scenes { Scene }
import ./world { World }

// A tunnel is drawn 1.3 mm to each side of its middle.
fn is_in_the_open(place: Vec2, room: Room) -> Bool {
  (place - board.center).length() <= board.plaza_radius
    or room.has(board.cell_at(place))
    or any k in 1..room.tunnel.size {
      board.distance_to_line(place, room.tunnel[k - 1], room.tunnel[k]) <= 1.3
    }
}

fn step(edit household: Household, plan: Plan, room: Room) {
  household.step(plan)
  places = household.members.map(ant => ant.at) + household.scouts.map(scout => scout.ant.at)
  expect places.filter(place => not is_in_the_open(place, room)) == []
}

test "a household that's called away from a winding room doesn't run home through the rock" {
  set_time_limit(3m)
  plan = Scene.gallery.plan()
  room = rooms.find(plan)[3]
  var household = Household(:clover, 1)
  household.begin_visit(room, 100)
  while household.stage() != Stage.moving_in { household.step(plan) }
  for _ in 0..50 { household.step(plan) }
  household.leave()
  while household.visit is not none { step(edit household, plan, room) }
}

// The scribble is carpeted, so that the household moves in whether it fits or not. It's called away
// so many beats into one of these stages, or else it leaves by itself.
type Stop = first_walk | moving_in | at_home
type Beats = Int where 0 <= it < 100

fn expect_visit_in_the_open(seed: u32, stop: Stop, beats: Beats) {
  var plan = scribbled(seed)
  plan.paint(:lift, _ => true)
  room = rooms.find(plan).first() else return
  var household = Household(Family.all[seed % 7], seed)
  household.begin_visit(room, 15)
  while household.stage()?.name != stop.name { step(edit household, plan, room) }
  for _ in 0..beats { step(edit household, plan, room) }
  household.leave()
  while household.visit is not none { step(edit household, plan, room) }
}

test "in any room, no ant is ever in a wall, whenever she's called away" (
  seed: u32,
  stop: Stop,
  beats: Beats,
) {
  set_time_limit(3m)
  expect_visit_in_the_open(seed, stop, beats)
}

test "a member who was jammed in the tunnel doesn't cut its bend on her way home" {
  expect_visit_in_the_open(13, :moving_in, 94)
}

test "in any room, no scout is ever in a wall while the length of her walk goes up and down" (
  seed: u32,
  beats: [Beats; 3],
) {
  set_time_limit(3m)
  plan = scribbled(seed)
  room = rooms.find(plan).first() else return
  var household = Household(Family.all[seed % 7], seed)
  household.begin_visit(room, 5)
  for k, strides in [15, 5, 20] {
    for _ in 0..beats[k] {
      if household.stage() == Stage.first_walk { step(edit household, plan, room) }
    }

    household.heed_length(strides)
  }

  while household.stage() == Stage.first_walk { step(edit household, plan, room) }
  expect household.scouts.all(scout => scout.survey.trail.size == 20)
}

// Runs her for so many beats, or until she arrives. She has to keep to one of these rooms' ways.
fn run(edit ant: Ant, ways: [Room], beats: Int = 1000) {
  for _ in 0..beats {
    if ant.has_arrived() { return }
    ant.step()
    expect ways.any(room => is_in_the_open(ant.at, room))
  }
}

fn furthest_in(room: Room) -> Vec2 { board.middle_of(room.cells_from_door[room.area() - 1]) }

test "in any room, an ant who's running home can turn around, and is never in a wall" (
  seed: u32,
  cell: u16,
  beats: Beats,
) {
  set_time_limit(3m)
  room = rooms.find(scribbled(seed)).first() else return
  place = board.middle_of(room.cells_from_door[cell % room.area()]) + vec2(0.45, -0.45)
  var ant = Ant(Family.all[seed % 7].camp(), seed)
  ant.go_to(place, room, 0)
  run(edit ant, [room])
  ant.go_to_camp(room, 0)
  run(edit ant, [room], beats: beats / 3)
  ant.go_to(place, room, 0)
  run(edit ant, [room])
  expect ant.at == place
}

test "an ant who turns around is back about as soon as she left, and doesn't go by way of the door" {
  room = rooms.find(Scene.gallery.plan())[3]
  var ant = Ant(board.center, 1)
  ant.go_to(furthest_in(room), room, 0)
  run(edit ant, [room])
  ant.go_to_camp(room, 0)
  beats = each(0..15)
  run(edit ant, [room], beats: beats)
  ant.go_to(furthest_in(room), room, 0)

  // She keeps to another lane, and the nearest bend may be just behind her.
  run(edit ant, [room], beats: beats + 2)
  expect ant.at == furthest_in(room)
}

test "an ant who's turned around in a tunnel that has been moved doesn't run through the rock" {
  var plan = Scene.gallery.plan()
  room = rooms.find(plan)[5]
  plan.paint(:dig, at => (at - room.tunnel[room.tunnel.size / 2]).length() < 2)
  moved = rooms.find(plan)[5]
  expect moved.has_same_door(room) and room.tunnel.any(bend => not is_in_the_open(bend, moved))

  var ant = Ant(board.center, 1)
  ant.go_to(furthest_in(room), room, 0)
  is_going_in = each(true, false)
  if not is_going_in {
    run(edit ant, [room])
    ant.go_to_camp(room, 0)
  }

  run(edit ant, [room], beats: each(0..35))
  if is_going_in { ant.go_to_camp(moved, 0) } else { ant.go_to(furthest_in(room), moved, 0) }
  run(edit ant, [room, moved])
  expect ant.at == (if is_going_in { ant.camp } else { furthest_in(room) })
}

// ## Tunnels that move under a household

// Moves one household on by a beat. Each of its ants has to keep to one of these rooms' ways.
fn beat(edit world: World, family: Family, ways: [Room]) {
  world.step(family)
  household = world.colony.household(family)
  places = household.members.map(ant => ant.at) + household.scouts.map(scout => scout.ant.at)
  expect places.count(place => not ways.any(room => is_in_the_open(place, room))) == 0
}

type Ending = left_alone | sent_elsewhere | undone

test "ants who are jammed in a tunnel that's moved go home by that tunnel" {
  set_time_limit(3m)
  var world = World(Plan())
  finish_stroke(edit world, Stroke { brush: :dig, from: vec2(30.5, 20.5), to: vec2(30.5, 20.5) })
  for y in [F32(18.5), 23.5] {
    finish_stroke(edit world, Stroke { brush: :lift, from: vec2(20.5, y), to: vec2(40.5, y) })
  }

  world.send(:foxglove, 0)
  run_alone_to(edit world, :foxglove, :at_home)
  expect count_jammed(world.colony.household(:foxglove)) == 256

  was = copy world.rooms[0]
  finish_stroke(edit world, Stroke { brush: :dig, from: vec2(70.5, 35.5), to: vec2(70.5, 35.5) })
  ways: List<Room> = [was, world.rooms[0]]
  expect ways[1].has_same_door(was) and was.tunnel.any(bend => not is_in_the_open(bend, ways[1]))

  ending = each(Ending.all)
  if ending == :sent_elsewhere { world.send(:foxglove, 1) }
  while world.colony.household(:foxglove).visit is some(visit) {
    if ending == :undone and visit.stage == :leaving and visit.beats == 10 { world.undo() }
    beat(edit world, :foxglove, ways)
    jammed = world.colony.household(:foxglove).members.last_items(256)
    expect jammed.all(ant => is_in_the_open(ant.at, was))
  }
}

type Percent = Int where 0 <= it < 100
type Meddling = dig_across(Percent) | undo | send_again

// The room is small and carpeted, so that the household is left jammed. Each meddling comes so many
// beats after the last, beginning at this stage.
test "however and whenever its tunnel is moved, no ant goes where no way has been" (
  seed: u32,
  stop: Stop,
  meddlings: [(Beats, Meddling); 3],
) {
  set_time_limit(3m)
  (family, site) = (Family.all[seed % 7], vec2(F32(10 + seed % 170), 12))
  var plan = Plan()
  plan.paint(:dig, at => (at - site).length() < 5)
  plan.paint(:lift, _ => true)
  var world = World(plan)
  world.strides = 15
  while world.colony.household(family).stage()?.name != stop.name { world.step(family) }

  var ways = copy world.rooms
  for (beats, meddling) in meddlings {
    for _ in 0..beats / 2 { beat(edit world, family, ways) }
    match meddling {
      :dig_across(along) => {
        tunnel = copy world.rooms[0].tunnel
        place = tunnel[along * tunnel.size / 100]
        finish_stroke(edit world, Stroke { brush: :dig, from: place, to: place })
      }
      :undo => world.undo()
      :send_again => world.send(family, 0)
    }

    ways += world.rooms
  }

  world.send(family, 0)
  while world.colony.household(family).visit is not none { beat(edit world, family, ways) }
}
