// Everything that's on the board, and what the viewer can do to it. It knows nothing of the page or
// the GPU.
import extra/undo { History }
import ./ant { beats_per_second }
import ./board
import ./colony { Colony }
import ./family { Family }
import ./finding { Finding }
import ./lesson { Heading, Lesson, WalkLength }
import ./notebook { Draft }
import ./plan { Plan, Stroke }
import ./rooms { Name, Room }
import ./scout { Strides }
import ./sheet { Sheet, Source, Steps, most_steps }
import ./survey { stride_mm }

pub const usual_strides = 100

// `plan` changes as the viewer draws, and `settled_plan` is the one that the rooms were found in.
// `sheet` has that same plan, with its letters and its source, and `edits` counts the changes to
// it. `revision` goes up whenever the plan or the tunnels change, so that they can be drawn afresh.
// `new_lines` have yet to be taken for the notebook, and the oldest comes first.
// The households step in turn, which spreads their work over the frames. `turn` counts those steps,
// and `part_turn` is how much of the time until the next has gone by.
pub type World {
  pub readonly plan: Plan,
  pub readonly rooms: List<Room>,
  pub readonly colony: Colony,
  pub readonly findings: Map<Name, Finding> = Map(),
  pub readonly new_lines: List<Draft> = [],
  pub readonly sheet: Sheet,
  pub readonly history: History<Sheet>,
  pub readonly edits: Int = 0,
  pub readonly revision: Int = 0,
  pub strides: Strides = usual_strides,
  settled_plan: Plan,
  turn: Int = 0,
  part_turn: F64 = 0.0,
}

pub fn World.new(plan: Plan, source: Source = :own) -> World {
  World {
    plan,
    rooms: rooms.find(plan),
    colony: Colony(),
    sheet: Sheet.of(plan, source),
    history: History<Sheet>.new(max_steps: most_steps),
    settled_plan: plan,
  }
}

// A world that goes on from an earlier visit's steps, with every household in camp.
pub fn World.resumed(steps: Steps) -> World {
  var history = History<Sheet>.new(max_steps: most_steps), sheet = steps.sheets[0]
  for next in steps.sheets[1..] { history.record(replace(edit sheet, next)) }
  for _ in steps.at + 1..steps.sheets.size { history.undo(edit sheet) }

  plan = plan_of(sheet)
  found = rooms.lettered(plan, sheet.layout.letters)
  World { plan, rooms: found, colony: Colony(), sheet, history, settled_plan: plan }
}

pub fn World.steps(self) -> Steps {
  var history = @history, sheet = @sheet, at = 0
  while history.undo(edit sheet) { at += 1 }
  var sheets: List<Sheet> = [sheet]
  while history.redo(edit sheet) { sheets.push(sheet) }
  Steps { sheets, at }
}

fn plan_of(step: Sheet) -> Plan {
  step.layout.open() else panic("a sheet from outside is tried before it gets here")
}

// A plan is the viewer's own from the moment that her brush changes it, or that its lesson is
// no longer among the saved ones.
pub fn World.source(self, saved: [Lesson]) -> Source {
  is_gone = @sheet.source is :saved(heading)
    and not saved.any(it => it.heading == heading and it.layout == @sheet.layout)
  if is_gone or @is_drawing() { :own } else { @sheet.source }
}

// A brush is down, and has changed the plan.
pub fn World.is_drawing(self) -> Bool { @plan != @settled_plan }

// ## Time

// Here and in `step`, the saved lessons tell what a new line should call the plan.
pub fn World.advance(edit self, seconds: F64, saved: [Lesson] = []) {
  @part_turn += seconds * F64(beats_per_second * Family.all.size)
  while @part_turn >= 1.0 {
    @step(Family.all[@turn % Family.all.size], saved: saved)
    @turn += 1
    @part_turn -= 1.0
  }
}

// Moves one household on by a beat.
pub fn World.step(edit self, family: Family, saved: [Lesson] = []) {
  // One line is written as each vote begins, and none at any other time.
  claim if old @colony.household(family).stage() != :deciding
      and @colony.household(family).stage() == :deciding {
    @new_lines.size == old @new_lines.size + 1
  } else {
    @new_lines == old @new_lines
  }

  // A new line gives the length that each of the scouts really walked, both times.
  claim if @new_lines != old @new_lines {
    every scout in @colony.household(family).scouts {
      @new_lines[@new_lines.size - 1].walk
        == 2 * scout.survey.trail.size
        == 2 * scout.survey.second_walk.size
    }
  }

  was_voting = @colony.household(family).stage() == :deciding
  @colony.step(family, @plan, @rooms, @strides)
  household = @colony.household(family)
  if household.visit is some(visit) and visit.stage == :deciding and not was_voting {
    finding = Finding.of(household) else panic("every scout has reported")
    @new_lines.push(Draft.of(visit, finding, @plan, @source(saved).title()))
    @findings[visit.room.name] = finding
  }
}

pub fn World.take_lines(edit self) -> List<Draft> { replace(edit @new_lines, []) }

// How far a household is through its latest beat, from 0 to 1.
pub fn World.progress_of(self, family: Family) -> F32 {
  turns_since = (@turn - 1 - Int(family)).floor_mod(Family.all.size)
  F32((F64(turns_since) + @part_turn) / F64(Family.all.size))
}

// ## What the viewer can do

pub fn World.send(edit self, family: Family, name: Name) {
  if rooms.named(@rooms, name) is not none { @colony.send(family, name) }
}

// Each household heeds it at its next beat, so of several settings in a pause only the last counts.
pub fn World.set_walk(edit self, walk: WalkLength) {
  claim identical(self, World { ..old self, strides: @strides }) and @strides * 2 == walk

  @strides = walk / stride_mm
}

// The ants heed the mats at once, since a survey may finish while the brush is still down. Walls
// matter to them when the drawing ends.
pub fn World.draw(edit self, stroke: Stroke) {
  before = copy @plan
  @plan.apply(stroke)
  @revision += 1
  for room in @rooms.filter(room => room.bounds.overlaps(stroke.bounds())) {
    // Going over an old mat lifts it early.
    if stroke.brush == :lift {
      @colony.lift_mats(room.name, before, cell => stroke.covers(board.middle_of(cell)))
    }

    @heed_mats(room, before)
  }
}

pub fn World.end_drawing(edit self) {
  if not @is_drawing() { return }
  @history.record(@sheet)
  @sheet = Sheet.of(@plan, :own, earlier: @rooms)
  @settle(@plan)
}

// Starts over with another plan, whose rooms owe nothing to the last one's.
pub fn World.load(edit self, sheet: Sheet) {
  plan = plan_of(sheet)
  @end_drawing()
  for room in @rooms { @colony.clear(room.name) }
  if sheet != @sheet { @history.record(@sheet) }
  (@sheet, @plan, @rooms, @findings) = (sheet, plan, [], Map())
  @settle(@plan)
}

// Calls the plan on the board by the name that it has just been saved under. That's no step of
// Undo.
pub fn World.name_as(edit self, heading: Heading) {
  claim identical(self, World { ..old self, sheet: @sheet, edits: @edits })
  claim @sheet == Sheet { layout: old @sheet.layout, source: :saved(heading) }

  @sheet.source = :saved(heading)
  @edits += 1
}

pub fn World.undo(edit self) {
  claim @strides == old @strides

  @end_drawing()
  if @history.undo(edit @sheet) { @bring_back_sheet() }
}

pub fn World.redo(edit self) {
  claim @strides == old @strides

  @end_drawing()
  if @history.redo(edit @sheet) { @bring_back_sheet() }
}

fn World.bring_back_sheet(edit self) {
  @plan = plan_of(@sheet)
  @settle(@settled_plan)
}

// Finds the rooms again. Surveys go on in those that haven't changed, and begin again in the rest.
// `heeded` is the plan whose mats the ants know of.
fn World.settle(edit self, take heeded: Plan) {
  found = rooms.lettered(@plan, @sheet.layout.letters)
  for room in @rooms {
    if rooms.named(found, room.name) is none {
      @colony.clear(room.name)
      _ = @findings.swap_remove(room.name)
    }
  }

  for room in found { @settle_room(room, heeded) }
  (@rooms, @settled_plan) = (found, @plan)
  @edits += 1
  @revision += 1
}

// What a room seems to be depends on where its scouts come in, so a new door needs a new survey.
fn World.settle_room(edit self, room: Room, heeded: Plan) {
  before = rooms.named(@rooms, room.name)
  has_same_floor = before is some(was) and was.has_same_floor(room)
  if has_same_floor and before is some(was) and was.has_same_door(room) {
    @colony.reroute(room)
    return @heed_mats(room, heeded)
  }

  _ = @findings.swap_remove(room.name)
  if has_same_floor { @colony.send_anyone_free(room.name) } else { @colony.send_anyone(room.name) }
}

// Scouts who are still walking can go on over new mats. But the scent that a mat has taken can't be
// put back, so if one is gone they have to start over.
fn World.heed_mats(edit self, room: Room, before: Plan) {
  has_gained = room.cells_from_door.any(cell => @plan.has_mat(cell) and not before.has_mat(cell))
  has_lost = room.cells_from_door.any(cell => before.has_mat(cell) and not @plan.has_mat(cell))
  if not has_gained and not has_lost { return }

  if has_gained { @colony.lift_new_mats(room.name, @plan, before) }
  _ = @findings.swap_remove(room.name)
  is_being_walked =
    @colony.holder_of(room.name) is some(family) and @colony.household(family).is_surveying()
  if has_lost or not is_being_walked { @colony.send_anyone_free(room.name) }
}
