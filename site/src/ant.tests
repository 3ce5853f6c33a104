// Where ants put their feet when they aren't striding: on the way to a room, to a berth or to camp.
import ./household { Household, Stage }
import ./family { Family }
import ./plan { Plan, scribbled }
import ./scenes { Scene }

// A tunnel is drawn 1.3 mm to each side of its middle.
fn is_in_the_open(place: Vec2, room: Room) -> Bool {
  (place - board.center).length() <= board.plaza_radius
    or room.has(board.cell_at(place))
    or any k in 1..room.tunnel.size {
      board.distance_to_line(place, room.tunnel[k - 1], room.tunnel[k]) <= 1.3
    }
}

fn step(edit household: Household, plan: Plan, room: Room) {
  household.step(plan)
  places = household.members.map(ant => ant.at) + household.scouts.map(scout => scout.ant.at)
  expect places.filter(place => not is_in_the_open(place, room)) == []
}

test "a household that's called away from a winding room doesn't run home through the rock" {
  set_time_limit(3m)
  plan = Scene.gallery.plan()
  room = rooms.find(plan)[3]
  var household = Household(:clover, 1)
  household.begin_visit(room, 100)
  while household.stage() != Stage.moving_in { household.step(plan) }
  for _ in 0..50 { household.step(plan) }
  household.leave()
  while household.visit is not none { step(edit household, plan, room) }
}

// The scribble is carpeted, so that the household moves in whether it fits or not. It's called away
// so many beats into one of these stages, or else it leaves by itself.
type Stop = first_walk | moving_in | at_home
type Beats = Int where 0 <= it < 100

fn expect_visit_in_the_open(seed: u32, stop: Stop, beats: Beats) {
  var plan = scribbled(seed)
  plan.paint(:lift, _ => true)
  room = rooms.find(plan).first() else return
  var household = Household(Family.all[seed % 7], seed)
  household.begin_visit(room, 15)
  while household.stage()?.name != stop.name { step(edit household, plan, room) }
  for _ in 0..beats { step(edit household, plan, room) }
  household.leave()
  while household.visit is not none { step(edit household, plan, room) }
}

test "in any room, no ant is ever in a wall, whenever she's called away" (
  seed: u32,
  stop: Stop,
  beats: Beats,
) {
  set_time_limit(3m)
  expect_visit_in_the_open(seed, stop, beats)
}

test "a member who was jammed in the tunnel doesn't cut its bend on her way home" {
  expect_visit_in_the_open(13, :moving_in, 94)
}
