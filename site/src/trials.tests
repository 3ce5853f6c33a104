// Whatever the viewer does to a room, and whenever she does it, each survey is the trial that the
// notebook says it was. These tests watch from outside, and go by the plan alone.
import shading { Vec2, vec2 }
import ./family { Family }
import ./helpers/worlds { run_until }
import ./household { Household, Stage }
import ./plan { Brush, Plan, Stroke }
import ./readout
import ./rooms { Room }
import ./survey { Mark }
import ./world { World }
import ./board

// The room is near the plaza and the walks are short, to keep the surveys quick.
fn one_room() -> World {
  var plan = Plan()
  plan.paint(:dig, at => 80 < at.x < 112 and 22 < at.y < 46)
  plan.paint(:lift, at => 88 < at.x < 96)
  var world = World(plan)
  world.strides = 10
  world
}

// These are far enough from the walls that the shovel doesn't move them.
type Spot = Int where 0 <= it < 12

fn place_of(spot: Spot) -> Vec2 { vec2(86.2 + F32(spot % 4) * 6.4, 28.3 + F32(spot / 4) * 5.6) }

// A stroke leaves the pointer down, until it's released.
type Change = lift(Spot, Spot) | stroke(Brush, Spot, Spot) | release | undo | redo

fn make(edit world: World, change: Change) {
  match change {
    :lift(from, to) => make(edit world, :stroke(:lift, from, to))
    :stroke(brush, from, to) => world.draw(Stroke { brush, from: place_of(from), to: place_of(to) })
    :release => world.end_drawing()
    :undo => world.undo()
    :redo => world.redo()
  }
}

// The change is made so many beats after some household has reached this stage.
type Stop = first_walk | lifting | second_walk | deciding
type Beats = Int where 0 <= it < 60
data Step { stop: Stop, beats: Beats, change: Change }

fn is_surveying(household: Household) -> Bool {
  household.stage() is :first_walk | :lifting | :second_walk
}

fn has_more_mats(plan: Plan, than: Plan, room: Room) -> Bool {
  room.cells_from_door.any(cell => plan.cells[cell] == :mat and than.cells[cell] != :mat)
}

fn is_on_mat(mark: Mark, plan: Plan) -> Bool { plan.at(board.place_of(mark.line.middle())) == :mat }

fn is_scent_gone_from_just_the_mats(household: Household, plan: Plan) -> Bool {
  household.scouts.all(scout => {
    scout.survey.trail.all(mark => mark.is_scented != is_on_mat(mark, plan))
  })
}

// `late` has each household whose room has gained a mat since its second walk began.
type Watch { world: World, late: Set<Family> = Set() }

fn Watch.has_reached(self, stop: Stop) -> Bool {
  @world.colony.households.any(household => household.stage()?.name == stop.name)
}

fn Watch.beat(edit self) {
  for family in Family.all {
    written = @world.new_lines.size
    @world.step(family)
    household = @world.colony.household(family)
    if household.stage() == :first_walk { _ = @late.swap_remove(family) }
    if household.stage() is :lifting | :second_walk {
      expect is_scent_gone_from_just_the_mats(household, @world.plan)
    }

    if @world.new_lines.size > written { @check_line(household) }
  }

  @check_card()
}

// Any vote that the card reports is the room's latest line, and it reports one that's being held.
fn Watch.check_card(self) {
  for room in @world.rooms {
    finding = readout.latest_finding(@world, room.name) else continue
    if readout.verdict(finding, room.area()).starts_with("In the last vote") {
      line = @world.new_lines.last_where(line => line.room == rooms.letter(room.name))
      expect line is some(it) and (it.household, it.seems) == (finding.family.title, finding.seems)
    } else {
      expect @world.colony.households.any(household => {
        household.holds() == room.name and household.stage() == :second_walk
      })
    }
  }
}

fn Watch.check_line(self, household: Household) {
  visit = household.visit else panic("only a visit writes a line")
  line = @world.new_lines.last() else panic("it has just written one")
  mats = visit.room.cells_from_door.count(cell => @world.plan.cells[cell] == :mat)
  expect (F64(line.mats) - F64(mats * 100) / F64(line.area)).abs() <= 0.5
  expect line.note == (if @late.has(household.family) { "Lifted late" } else { "" })
  expect is_scent_gone_from_just_the_mats(household, @world.plan)

  // Both walks are 20 mm long, so 2SL / π is 254.6.
  counts = household.scouts.map(scout => scout.survey.crossings.size)
  estimates = counts.map(count => if count == 0 { 509 } else { 254 / count }).sorted()
  need = household.family.need
  expect (line.walk, line.seems, line.area) == (20, estimates[160], visit.room.area())

  // The household may yet be called away, so the outcome tells only of its choice.
  expect line.outcome == match (estimates[160] >= need, line.area >= need) {
    (true, true) => "Rightly chose it"
    (true, false) => "Fooled into it"
    (false, true) => "Fooled out of it"
    (false, false) => "Rightly refused it"
  }
}

fn Watch.change(edit self, change: Change) {
  // These end the drawing first, which is a change of its own.
  if change is :undo | :redo { @change(:release) }

  before = copy @world
  make(edit @world, change)
  expect @world.new_lines == before.new_lines
  @check_card()
  for was in before.colony.households.filter(is_surveying) {
    visit = was.visit else continue
    (name, now) = (visit.room.name, @world.colony.household(was.family))
    has_same_walls =
      rooms.named(@world.rooms, name) is some(room) and room.has_same_floor(visit.room)
    if not has_same_walls {
      expect now.stage() == :leaving
    } else if has_more_mats(before.plan, @world.plan, visit.room) {
      expect now.stage() == :leaving and @world.colony.invited_to(name) == was.family
      expect readout.latest_finding(@world, name) is none
    } else {
      if was.stage() == :second_walk and has_more_mats(@world.plan, before.plan, visit.room) {
        _ = @late.add(was.family)
      }

      expect now.stage() == was.stage()
      expect now.scouts.map(scout => scout.survey.crossings)
        == was.scouts.map(scout => scout.survey.crossings)
    }
  }
}

test "each survey is the trial that its line reports" (steps: [Step; 6]) {
  set_time_limit(3m)
  var watch = Watch { world: one_room() }
  for step in steps {
    run_until(edit watch, it => it.has_reached(step.stop), it => it.beat())
    for _ in 0..step.beats { watch.beat() }
    watch.change(step.change)
  }

  run_until(edit watch, it => it.has_reached(:deciding), it => it.beat())
}
