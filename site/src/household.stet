// A household, and the stages of its visit to a room.
import ./ant { Ant, beats_per_second }
import ./board { Cell }
import ./dice { Dice }
import ./family { Family }
import ./geometry { Segment, Walk }
import ./moving { Jam }
import ./plan { Plan }
import ./report { Report }
import ./rooms { Room }
import ./scout { Scout, Strides }

// The number is odd, so that no vote is tied.
pub const scout_count = 321

pub type Stage = first_walk | lifting | second_walk | deciding | moving_in | at_home | leaving

// `beats` is how long the stage has lasted. The visit has its own copy of the room, so that the
// ants can still find their way out once the viewer has changed it. The floor is lifted late if a
// mat is laid once the second walk has begun. `jam` is there from when the household moves in
// until it leaves.
pub data Visit {
  room: Room,
  strides: Strides,
  stage: Stage = :first_walk,
  beats: Int = 0,
  is_lifted_late: Bool = false,
  jam: Jam? = none,
}

// A mark that has just been lifted, and is floating away.
pub data Wisp { line: Segment, scout: Size, lifted_on: Int }

pub const wisp_beats = 2 * beats_per_second

// `beat` counts the household's steps. `scent_changes` goes up whenever marks are lifted or
// forgotten, so that the trails can be drawn afresh.
pub type Household {
  pub readonly family: Family,
  pub readonly scouts: List<Scout>,
  pub readonly members: List<Ant>,
  pub readonly visit: Visit? = none,
  pub readonly wisps: List<Wisp> = [],
  pub readonly beat: Int = 0,
  pub readonly scent_changes: Int = 0,
  dice: Dice,
}
  claim @scouts.size == scout_count
  // Every stride of a visit is 2 mm long, and is on the room's floor.
  claim if @visit is some(visit) {
    every scout in @scouts { scout.keeps_to(visit.room) }
  }
  claim if @visit is some(visit) {
    every scout in @scouts { visit.is_on_schedule(scout) }
  }
  // No member is sent anywhere before the vote is over.
  claim if @visit is not some(Visit { stage: :moving_in | :at_home | :leaving, .. }) {
    every member in @members { member.has_arrived() }
  }
  // It's never in a room, or on its way there, unless most of its scouts believe that it will fit.
  claim if @visit is some(visit) and visit.stage is :moving_in | :at_home {
    would_pass(@scouts, @family.need)
  }

// All of her walks are as long as the visit's, and she has finished both before the vote. Until she
// sets out on the second, the first can be made longer.
spec fn Visit.is_on_schedule(self, scout: Scout) -> Bool {
  (first, second) = (scout.survey.trail.size, scout.survey.second_walk.size)
  match @stage {
    :first_walk => first + scout.to_go(:first) == @strides and second == 0 and scout.can_lay_more()
    :lifting => first == @strides and second == 0 and scout.is_idle() and scout.can_lay_more()
    :second_walk =>
      first == @strides and scout.to_go(:first) == 0 and second + scout.to_go(:second) == @strides
    :deciding => first == @strides and second == @strides and scout.is_idle()
    :moving_in | :at_home =>
      first == @strides and second == @strides and scout.to_go(:first) + scout.to_go(:second) == 0
    :leaving => true
  }
}

// More than half of the scouts estimate that the room is at least this large. It isn't given the
// room.
spec fn would_pass(scouts: [Scout], need: Size) -> Bool {
  2 * estimates_of(scouts).count(estimate => estimate >= need) > scouts.size
}

spec fn estimates_of(scouts: [Scout]) -> [Size] { scouts.map(scout => scout.survey.estimate()) }

spec fn Household.has_same_walks(self, was: Household) -> Bool {
  @scouts.size == was.scouts.size
    and every k, scout in @scouts { scout.has_same_walks(was.scouts[k]) }
}

pub fn Household.new(family: Family, seed: u32) -> Household {
  claim result.family == family and result.visit is none

  var dice = Dice(seed), scouts = List<Scout>(), members = List<Ant>()
  for _ in 0..scout_count { scouts.push(Scout(family.camp(), dice.seed())) }
  for _ in 0..moving.member_count(family.need) { members.push(Ant(family.camp(), dice.seed())) }
  Household { family, scouts, members, dice }
}

pub fn Household.stage(self) -> Stage? {
  if @visit is some(visit) { visit.stage } else { none }
}

// ## Groups of stages
// The claims spell these out for themselves, so that a slip here can't change them too.

// Its scouts have yet to begin their second walk.
fn Household.is_laying_trails(self) -> Bool { @stage() is :first_walk | :lifting }

// Its scouts have yet to come back from their second walk.
pub fn Household.is_surveying(self) -> Bool { @stage() is :first_walk | :lifting | :second_walk }

// Its vote has begun, and it hasn't left.
pub fn Household.has_voted(self) -> Bool { @stage() is :deciding | :moving_in | :at_home }

// It has chosen the room, and is in it or on its way there.
pub fn Household.has_taken_room(self) -> Bool { @stage() is :moving_in | :at_home }

// It can be called away without spoiling a survey, or a move.
pub fn Household.is_free(self) -> Bool { @stage() is none | :leaving | :at_home }

// ## A visit

// The room that it has to itself. It gives that up as soon as it begins to leave.
pub fn Household.holds(self) -> rooms.Name? {
  if @visit is some(visit) and visit.stage != :leaving { visit.room.name } else { none }
}

// The choices of the scouts who have finished both of their walks.
pub fn Household.report(self) -> Report {
  claim result.need == @family.need
  claim if @stage() is :deciding | :moving_in | :at_home {
    result.estimates == estimates_of(@scouts)
      and result.is_in_favor() == would_pass(@scouts, @family.need)
  }

  var report = Report(@family.need)
  visit = @visit else return report
  if @is_laying_trails() { return report }
  for scout in @scouts {
    if scout.survey.second_walk.size == visit.strides { report.add(scout.survey) }
  }

  report
}

// She has been led to a room with no berth for her.
pub fn Household.is_jammed(self, member: Size) -> Bool {
  @visit is some(visit) and visit.jam is some(jam) and jam.has(member)
}

pub fn Household.begin_visit(edit self, room: Room, strides: Strides) {
  require @visit is none
  claim @family == old @family and @holds() == room.name and @stage() == :first_walk
  claim every scout in @scouts {
    scout.survey.trail.is_empty() and scout.survey.second_walk.is_empty()
  }

  visit = Visit { room, strides }
  send_scouts(edit @scouts, edit @dice, visit, :first)
  @visit = visit
  @scent_changes += 1
}

// Brings the survey as near to this length as it can come. A scout's two walks have to be equally
// long, and so have all the scouts'. So it can't end short of the longest trail, or change at all
// once they've set out on the second walk.
pub fn Household.heed_length(edit self, wanted: Strides) {
  claim @family == old @family and @holds() == old @holds()

  // Nobody jumps or starts over, and nothing that's been drawn, lifted or counted is lost.
  claim every k, scout in @scouts {
    scout.survey == old @scouts[k].survey and identical(scout.ant.at, old @scouts[k].ant.at)
  }

  claim if old @stage() is not :first_walk | :lifting { identical(self, old self) }
  claim if old @visit is some(was) and was.stage is :first_walk | :lifting {
    @visit is some(now)
      and now.strides >= wanted
      and (now.strides == wanted or any scout in @scouts { scout.survey.trail.size == now.strides })
      and now.stage == if now.strides == was.strides { was.stage } else { Stage.first_walk }
  }

  if not @is_laying_trails() { return }
  edit visit = @visit else return
  var strides = wanted
  for scout in @scouts { strides = max(strides, scout.survey.trail.size) }
  if strides == visit.strides { return }

  visit.strides = strides
  if visit.stage == :lifting { visit.begin(:first_walk) }
  for k in 0..@scouts.size {
    @scouts[k].end_trail_at(visit.room, strides, delay_in_file(k))
  }
}

// Only the tunnel may differ, or the scouts' two walks wouldn't be of the same room.
pub fn Household.reroute(edit self, room: Room) {
  require if @visit is some(visit) {
    visit.room.name == room.name
      and visit.room.has_same_floor(room)
      and visit.room.has_same_door(room)
  }

  claim @family == old @family and @holds() == old @holds() and @stage() == old @stage()
  claim identical(@scouts, old @scouts)

  if edit @visit is some(visit) { visit.room = room }
}

// Lifts the scent from some of the room's mats, whatever stage the visit is at. Nothing else takes
// scent away.
pub fn Household.lift_mats(edit self, plan: Plan, is_chosen: fn(Cell) -> Bool) {
  claim @family == old @family and identical(@visit, old @visit) and @has_same_walks(old self)
  claim if @visit is some(visit) {
    every k, scout in @scouts {
      every j, was in old @scouts[k].survey.trail {
        cell = board.cell_at(board.place_of(was.line.middle()))
        scout.survey.trail[j].is_scented
          == (was.is_scented
            and not (plan.has_mat(cell) and visit.room.has(cell) and is_chosen(cell)))
      }
    }
  }

  visit = @visit else return
  for k in 0..@scouts.size {
    lifted = @scouts[k].lift_scent(place => {
      cell = board.cell_at(place)
      plan.has_mat(cell) and visit.room.has(cell) and is_chosen(cell)
    })

    for line in lifted {
      @wisps.push(Wisp { line, scout: k, lifted_on: @beat })
      @scent_changes += 1
    }
  }
}

// Call this when the room has mats that it didn't have before.
pub fn Household.lift_new_mats(edit self, plan: Plan, before: Plan) {
  claim @family == old @family and @holds() == old @holds() and @stage() == old @stage()
  claim @has_same_walks(old self)

  @lift_mats(plan, cell => not before.has_mat(cell))
  if edit @visit is some(visit) and visit.stage == :second_walk { visit.is_lifted_late = true }
}

// Calls everyone back to camp.
pub fn Household.leave(edit self) {
  claim @family == old @family and @holds() is none and @has_same_walks(old self)

  if @holds() is none { return }
  edit visit = @visit else return
  for edit scout in @scouts { scout.call_back(visit.room) }

  moving.go_home(visit.room, visit.jam.take(), edit @members)
  visit.begin(:leaving)
}

// Moves on by one beat.
pub fn Household.step(edit self, plan: Plan) {
  claim @family == old @family and (@holds() is none or @holds() == old @holds())
  claim every k, scout in @scouts { scout.has_walked_on_from(old @scouts[k]) }
  claim @stage() == old @stage() or may_follow(old @stage(), @stage())

  // After two seconds of voting it moves in if the vote passes, and leaves if it doesn't.
  claim if old @visit is some(visit) and visit.stage == :deciding {
    if visit.beats + 1 < 20 {
      @stage() == :deciding
    } else if would_pass(old @scouts, @family.need) {
      @stage() == :moving_in
    } else {
      @stage() == :leaving
    }
  }

  @beat += 1
  beat = @beat
  @wisps.retain(wisp => beat - wisp.lifted_on < wisp_beats)
  for edit member in @members { member.step() }
  edit visit = @visit else {
    for edit scout in @scouts { scout.ant.step() }
    return
  }

  visit.beats += 1
  for edit scout in @scouts { scout.step(visit.room) }
  if visit.beats >= least_beats(visit.stage) and @has_everyone_arrived() { @finish(plan) }
}

// Unless it's called away, a household skips no stage, so it can't leave without voting.
spec fn may_follow(stage: Stage?, next: Stage?) -> Bool {
  (stage, next) is (:first_walk, :lifting)
    | (:lifting, :second_walk)
    | (:second_walk, :deciding)
    | (:deciding, :moving_in | :leaving)
    | (:moving_in, :at_home)
    | (:at_home, :leaving)
    | (:leaving, none)
}

fn Household.has_everyone_arrived(self) -> Bool {
  @scouts.all(scout => scout.is_idle()) and @members.all(member => member.has_arrived())
}

// A stage lasts until every ant has got where she's going, and for long enough to be seen.
table least_beats(stage: Stage) -> Int {
  :first_walk or :second_walk or :moving_in => 0
  :lifting                                  => wisp_beats
  :deciding or :leaving                     => 2 * beats_per_second
  :at_home                                  => 9 * beats_per_second
}

fn Household.finish(edit self, plan: Plan) {
  proved require @has_everyone_arrived()
  claim @family == old @family and (@holds() is none or @holds() == old @holds())
  claim @has_same_walks(old self)
  claim @stage() == old @stage() or may_follow(old @stage(), @stage())
  claim if old @stage() == :deciding {
    @stage() == if would_pass(old @scouts, @family.need) { Stage.moving_in } else { Stage.leaving }
  }

  is_moving_in = @stage() == :deciding and @report().is_in_favor()
  edit visit = @visit else return
  match visit.stage {
    :first_walk => {
      visit.begin(:lifting)
      @lift_mats(plan, _ => true)
    }
    :lifting => {
      visit.begin(:second_walk)
      send_scouts(edit @scouts, edit @dice, visit, :second)
    }
    :second_walk => visit.begin(:deciding)
    :deciding if is_moving_in => {
      visit.begin(:moving_in)
      visit.jam = moving.move_in(visit.room, @family.need, edit @scouts, edit @members)
    }
    :moving_in => visit.begin(:at_home)
    :deciding | :at_home => @leave()
    :leaving => @visit = none
  }
}

fn Visit.begin(edit self, stage: Stage) { (@stage, @beats) = (stage, 0) }

fn send_scouts(edit scouts: [Scout], edit dice: Dice, visit: Visit, walk: Walk) {
  for k in 0..scouts.size {
    scouts[k].set_out(visit.room, walk, visit.strides, dice.seed(), delay_in_file(k))
  }
}

// The scouts leave camp in single file, which takes about four seconds.
fn delay_in_file(number: Size) -> F32 { F32(number) / 8 }
