// A household, and the stages of its visit to a room.
import ./ant { Ant, beats_per_second }
import ./board { Cell }
import ./dice { Dice }
import ./family { Family }
import ./geometry { Segment }
import ./moving
import ./plan { Plan }
import ./report { Report }
import ./rooms { Room }
import ./scout { Scout, Strides }
import ./wander { Walk }

// The number is odd, so that no vote is tied.
pub const scout_count = 321

pub type Stage = first_walk | lifting | second_walk | deciding | moving_in | at_home | leaving

// `beats` is how long the stage has lasted. The visit has its own copy of the room, so that the
// ants can still find their way out once the viewer has changed it. The floor is lifted late if a
// mat is laid once the second walk has begun.
pub data Visit {
  room: Room,
  strides: Strides,
  stage: Stage = :first_walk,
  beats: Int = 0,
  is_lifted_late: Bool = false,
}

// A mark that has just been lifted, and is floating away.
pub data Wisp { line: Segment, scout: Size, lifted_on: Int }

pub const wisp_beats = 2 * beats_per_second

// `beat` counts the household's steps. `scent_changes` goes up whenever marks are lifted or
// forgotten, so that the trails can be drawn afresh.
pub type Household {
  pub readonly family: Family,
  pub readonly scouts: List<Scout>,
  pub readonly members: List<Ant>,
  pub readonly visit: Visit? = none,
  pub readonly wisps: List<Wisp> = [],
  pub readonly beat: Int = 0,
  pub readonly scent_changes: Int = 0,
  dice: Dice,
}

pub fn Household.new(family: Family, seed: u32) -> Household {
  var dice = Dice(seed), scouts = List<Scout>(), members = List<Ant>()
  for _ in 0..scout_count { scouts.push(Scout(family.camp(), dice.seed())) }
  for _ in 0..moving.member_count(family.need) { members.push(Ant(family.camp(), dice.seed())) }
  Household { family, scouts, members, dice }
}

pub fn Household.stage(self) -> Stage? {
  if @visit is some(visit) { visit.stage } else { none }
}

// The room that it has to itself. It gives that up as soon as it begins to leave.
pub fn Household.holds(self) -> rooms.Name? {
  if @visit is some(visit) and visit.stage != :leaving { visit.room.name } else { none }
}

// The choices of the scouts who have finished both of their walks.
pub fn Household.report(self) -> Report {
  var report = Report(@family.need)
  visit = @visit else return report
  if visit.stage is :first_walk | :lifting { return report }
  for scout in @scouts {
    if scout.survey.second_walk.size == visit.strides { report.add(scout.survey) }
  }

  report
}

// How many of the members, counting from the last, have been led to a room with no berth for them.
pub fn Household.left_outside(self) -> Size {
  if @visit is some(visit) and visit.stage is :moving_in | :at_home {
    moving.left_outside(@family.need, visit.room.area())
  } else {
    0
  }
}

pub fn Household.begin_visit(edit self, room: Room, strides: Strides) {
  require @visit is none

  @visit = Visit { room, strides }
  @scent_changes += 1
  @send_scouts(:first)
}

pub fn Household.reroute(edit self, room: Room) {
  if edit @visit is some(visit) { visit.room = room }
}

// Lifts the scent from some of the room's mats, whatever stage the visit is at. Nothing else takes
// scent away.
pub fn Household.lift_mats(edit self, plan: Plan, is_chosen: fn(Cell) -> Bool) {
  visit = @visit else return
  for k in 0..@scouts.size {
    lifted = @scouts[k].lift_scent(place => {
      cell = board.cell_at(place)
      plan.has_mat(cell) and visit.room.has(cell) and is_chosen(cell)
    })

    for line in lifted {
      @wisps.push(Wisp { line, scout: k, lifted_on: @beat })
      @scent_changes += 1
    }
  }
}

// Call this when the room has mats that it didn't have before.
pub fn Household.lift_new_mats(edit self, plan: Plan, before: Plan) {
  @lift_mats(plan, cell => not before.has_mat(cell))
  if edit @visit is some(visit) and visit.stage == :second_walk { visit.is_lifted_late = true }
}

// Calls everyone back to camp.
pub fn Household.leave(edit self) {
  if @holds() is none { return }
  edit visit = @visit else return
  for edit scout in @scouts { scout.call_back(visit.room) }

  // The last to have come in are nearest to the door, so they go first.
  for k in 0..@members.size {
    @members[k].go_to_camp(visit.room, F32(@members.size - k) / 10)
  }

  (visit.stage, visit.beats) = (:leaving, 0)
}

// Moves on by one beat.
pub fn Household.step(edit self, plan: Plan) {
  @beat += 1
  beat = @beat
  @wisps.retain(wisp => beat - wisp.lifted_on < wisp_beats)
  for edit member in @members { member.step() }
  edit visit = @visit else {
    for edit scout in @scouts { scout.ant.step() }
    return
  }

  visit.beats += 1
  for edit scout in @scouts { scout.step(visit.room) }
  stage = visit.stage
  if visit.beats >= least_beats(stage) and @has_everyone_arrived() { @finish(stage, plan) }
}

fn Household.has_everyone_arrived(self) -> Bool {
  @scouts.all(scout => scout.is_idle()) and @members.all(member => member.has_arrived())
}

// A stage lasts until every ant has got where she's going, and for long enough to be seen.
table least_beats(stage: Stage) -> Int {
  :first_walk or :second_walk or :moving_in => 0
  :lifting                                  => wisp_beats
  :deciding or :leaving                     => 2 * beats_per_second
  :at_home                                  => 9 * beats_per_second
}

fn Household.finish(edit self, stage: Stage, plan: Plan) {
  match stage {
    :first_walk => {
      @begin(:lifting)
      @lift_mats(plan, _ => true)
    }
    :lifting => {
      @begin(:second_walk)
      @send_scouts(:second)
    }
    :second_walk => @begin(:deciding)
    :deciding => if @report().is_in_favor() { @move_in() } else { @leave() }
    :moving_in => @begin(:at_home)
    :at_home => @leave()
    :leaving => @visit = none
  }
}

fn Household.begin(edit self, stage: Stage) {
  if edit @visit is some(visit) { (visit.stage, visit.beats) = (stage, 0) }
}

fn Household.move_in(edit self) {
  @begin(:moving_in)
  visit = @visit else return
  moving.move_in(visit.room, @family.need, edit @scouts, edit @members)
}

// They leave in single file, which takes about four seconds.
fn Household.send_scouts(edit self, walk: Walk) {
  visit = @visit else return
  for k in 0..@scouts.size {
    @scouts[k].set_out(visit.room, walk, visit.strides, @dice.seed(), F32(k) / 8)
  }
}
