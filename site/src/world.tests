import shading { vec2 }
import ./helpers/worlds { finish_stroke, stage_of }
import ./household { Stage }
import ./layout
import ./opening
import ./packing
import ./plan { Brush, one_box }
import ./scenes { Scene }

fn believed(world: World, name: Name) -> Int {
  finding = world.findings.get(name) else panic("the room hasn't been measured")
  finding.seems
}

test "every room gets its turn, and no two households ever hold the same one" {
  set_time_limit(3m)
  var world = World(Scene.gallery.plan())
  for _ in 0..1400 {
    world.advance(0.1)
    held = world.colony.households.filter_map(household => household.holds())
    expect Set.of(held).size == held.size
  }

  expect world.findings.size == 8
}

test "with one room, the other households wait in camp" {
  var world = World(one_box())
  world.advance(50.0)
  expect 550 < believed(world, 0) < 650
  expect world.colony.households.count(household => household.holds() is not none) == 1
}

test "with no rooms, nobody goes anywhere" {
  var world = World(Plan())
  world.advance(5.0)
  expect world.colony.households.all(household => household.visit is none)
}

test "the more of a floor is lifted, the larger its room seems" {
  set_time_limit(3m)
  var world = World(Scene.carpets.plan())
  world.advance(140.0)
  estimates = List.filled_by(8, name => believed(world, name))
  expect estimates == estimates.sorted() and estimates[0] < 520 and estimates[7] > 2000
}

test "a household's beat runs from 0 to 1, and then begins again" {
  var world = World(Plan())
  world.advance(1.0 / 70.0 + 0.001)
  expect world.progress_of(:clover) < 0.02 and world.progress_of(:iris) > 0.85
  world.advance(0.05)
  expect 0.5 < world.progress_of(:clover) < 0.52 and 0.35 < world.progress_of(:iris) < 0.38
}

test "a household goes on to the room that has stood empty for longest" {
  var world = opening.first_world()
  world.advance(34.0)
  expect (world.colony.holder_of(4), world.colony.holder_of(7)) == (some(:poppy), some(:mint))
}

fn stroke_of(brush: Brush, from: (u8, u8), to: (u8, u8)) -> Stroke {
  Stroke { brush, from: vec2(F32(from.0), F32(from.1)), to: vec2(F32(to.0), F32(to.1)) }
}

test "changing a room starts its survey over, and leaves the others alone" {
  var world = opening.first_world()
  finish_stroke(edit world, stroke_of(:partition, (20, 27), (45, 27)))
  expect (stage_of(world, :foxglove), stage_of(world, :mint)) == (:leaving, :second_walk)
  world.advance(6.0)
  expect world.colony.holder_of(0) == :foxglove and stage_of(world, :foxglove) == :first_walk
}

test "a new room has scouts within seconds, though every household was busy" {
  var world = opening.first_world()
  finish_stroke(edit world, stroke_of(:dig, (66, 134), (66, 134)))
  world.advance(7.0)
  expect world.rooms.size == 9 and world.colony.holder_of(8) is not none
}

test "lifting a patch takes its scent at once, and the survey goes on" {
  var world = opening.first_world()
  finish_stroke(edit world, stroke_of(:lift, (20, 27), (45, 27)))
  foxglove = world.colony.household(:foxglove)
  expect foxglove.stage() == :first_walk and 5000 < foxglove.wisps.size < 9000
  expect world.colony.household(:mint).wisps.is_empty() and world.rooms[0].area() == 1300
}

test "what was found of a room is forgotten when it changes, and undo brings back its floor" {
  var world = World(one_box())
  world.advance(45.0)
  finish_stroke(edit world, stroke_of(:dig, (150, 30), (150, 30)))
  expect world.findings.has(0)
  finish_stroke(edit world, stroke_of(each(Brush.lift, Brush.fill), (25, 20), (25, 20)))
  expect not world.findings.has(0) and world.colony.invited_to(0) == :clover
  world.undo()
  world.undo()
  expect world.plan == one_box() and not world.history.can_undo()
  world.redo()
  expect world.rooms.size == 2
}

test "a household that's sent to a room takes it from the one that was there" {
  var world = opening.first_world()
  world.send(:clover, 1)
  world.advance(7.0)
  expect world.colony.holder_of(1) == :clover and world.colony.household(:mint).holds() != 1
}

type Meddling =
  | draw(Brush, (u8, u8), (u8, u8))
  | send(Family, Name)
  | load(Scene)
  | undo
  | redo
  | wait(u8)

fn meddle(edit world: World, meddling: Meddling) {
  match meddling {
    :draw(brush, from, to) => finish_stroke(edit world, stroke_of(brush, from, to))
    :send(family, name) => world.send(family, name)
    :load(scene) => world.load(Sheet.ready_made(scene))
    :undo => world.undo()
    :redo => world.redo()
    :wait(beats) => world.advance(F64(beats) / 10.0)
  }
}

// Each household that holds a room has it to itself, and is measuring the floor that's drawn.
fn is_in_order(world: World) -> Bool {
  world.colony.households.all(household => {
    name = household.holds() else return true
    room = rooms.named(world.rooms, name) else return false
    world.colony.holder_of(name) == household.family
      and household.visit is some(visit)
      and visit.room.has_same_floor(room)
      and visit.room.cells_from_door.all(cell => world.plan.cells[cell].is_open())
  })
}

test "whatever the viewer does, each room has at most one household" (steps: [Meddling; 5]) {
  set_time_limit(3m)
  var world = World(Scene.gallery.plan())
  world.strides = 10
  for step in steps {
    world.advance(1.5)
    meddle(edit world, step)
    expect is_in_order(world)
  }
}

fn visits(world: World) -> List<(Name?, Stage?)> {
  world.colony.households.map(household => (household.holds(), household.stage()))
}

// Magic carpets, with two more rooms, and with every household beginning a survey.
fn busy_world() -> World {
  var plan = Scene.carpets.plan()
  plan.paint(:dig, at => 126 < at.y < 138 and (58 < at.x < 70 or 122 < at.x < 134))
  var world = World(plan)
  world.strides = 10
  world.advance(1.0)
  world
}

test "a mat in an empty room calls nobody from a survey, and the next who's free goes there" {
  var world = busy_world()
  before = visits(world)
  expect before.all(((_, stage)) => stage == :first_walk) and world.colony.holder_of(9) is none
  finish_stroke(edit world, stroke_of(:lift, (150, 120), (170, 120)))
  expect visits(world) == before

  // Rooms H and I have stood empty for just as long.
  while every name in 7..10 { world.colony.holder_of(name) is none } { world.advance(0.01) }
  expect world.colony.holder_of(9) is not none
}

type BusyRoom = Int where 0 <= it < 10
type MatChange = lay(BusyRoom) | clear(BusyRoom) | undo | redo

// No wall moves, since the shovel is narrower than the least of the rooms.
fn change_mats(edit world: World, change: MatChange) {
  match change {
    :lay(name) | :clear(name) => {
      middle = (world.rooms[name].bounds.low + world.rooms[name].bounds.high) / 2
      brush: Brush = if change is :lay(_) { :lift } else { :dig }
      finish_stroke(edit world, Stroke { brush, from: middle, to: middle })
    }
    :undo => world.undo()
    :redo => world.redo()
  }
}

test "a change to one room's mats leaves the others' surveys alone" (steps: [(u8, MatChange); 3]) {
  set_time_limit(3m)
  var world = busy_world()
  for (beats, change) in steps {
    world.advance(F64(beats) / 20.0)
    before = copy world
    change_mats(edit world, change)
    for was in before.colony.households {
      visit = was.visit else continue
      if visit.stage is :at_home | :leaving or change == :lay(visit.room.name) { continue }
      if visit.room.cells_from_door.any(cell => world.plan.cells[cell] != before.plan.cells[cell]) {
        continue
      }

      now = world.colony.household(was.family)
      expect now.stage() == visit.stage and now.scent_changes == was.scent_changes
      expect world.findings.get(visit.room.name) == before.findings.get(visit.room.name)
    }
  }
}

test "a stroke that was under way when a lesson was picked can be brought back" {
  var world = World(Plan())
  world.draw(Stroke { brush: :dig, from: vec2(20, 20), to: vec2(60, 20) })
  drawn = copy world.plan
  world.load(Sheet.ready_made(:carpets))
  world.undo()
  expect world.rooms.size == 1 and world.plan == drawn
}

type Edit = stroke(Brush, (u8, u8), (u8, u8)) | release | load(Scene) | undo | redo

// All that a step of Undo has to bring back.
fn shown(world: World) -> (Plan, List<Room>, Source) { (world.plan, world.rooms, world.source([])) }

test "whatever takes a plan off the board, one step brings it back" (edits: [Edit; 4]) {
  set_time_limit(3m)
  var world = World(one_box())
  for step in edits {
    var before = copy world
    before.end_drawing()
    match step {
      :stroke(brush, from, to) => world.draw(stroke_of(brush, from, to))
      :release => world.end_drawing()
      :load(scene) => world.load(Sheet.ready_made(scene))
      :undo => world.undo()
      :redo => world.redo()
    }

    if step is :stroke(_, _, _) or shown(world) == shown(before) { continue }
    var back = copy world
    if step == :undo { back.redo() } else { back.undo() }
    expect shown(back) == shown(before)
  }
}

test "Undo gives back the letters of rooms that were joined, and leaves another's survey alone" {
  var world = World(Plan())
  for x in [150, 60, 20] {
    finish_stroke(edit world, stroke_of(:dig, (u8(x), 20), (u8(x), 20)))
  }

  apart = copy world.rooms
  finish_stroke(edit world, stroke_of(:dig, (20, 20), (60, 20)))
  world.advance(3.0)
  survey = copy world.colony.household(:clover).visit
  expect world.rooms.size == 2 and world.colony.holder_of(0) == :clover
  world.undo()
  expect world.rooms == apart and world.colony.household(:clover).visit == survey
}

test "a resumed world has every step that Undo and Redo had, when there are more than they keep" {
  set_time_limit(3m)
  var world = World(Plan())
  for k in 0..110 {
    finish_stroke(edit world, stroke_of(:dig, (u8(10 + k), 20), (u8(10 + k), 20)))
  }

  for _ in 0..each(0, 3, 100) { world.undo() }
  steps = Steps.read(packing.pack(world.steps())) else panic("they should read back")
  resumed = World.resumed(steps)
  expect steps.sheets.size == 101 and resumed.steps() == steps and shown(resumed) == shown(world)
}

test "steps are refused whole if any one of them doesn't open" {
  good = Sheet.of(one_box(), :own)
  bad = Sheet { ..good, layout: layout.Layout { ..good.layout, letters: [] } }
  expect Steps.read(packing.pack(Steps { sheets: [good, good], at: 1 })) is not none
  expect Steps.read(packing.pack(Steps { sheets: [bad, good], at: 1 })) is none
}
