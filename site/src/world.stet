// Everything that's on the board. It knows nothing of the page or the GPU.
import ./ant { beats_per_second }
import ./family { Family }
import ./household { Household }
import ./plan { Plan }
import ./report { Report }
import ./rooms { Name, Room }
import ./scenes { Scene }
import ./scout { Strides }

pub const usual_strides = 100

// The latest report on a room.
pub data Finding { family: Family, report: Report }

// `revision` goes up whenever the plan or the tunnels change, so that they can be drawn afresh.
// The households step in turn, which spreads their work over the frames. `turn` counts those steps,
// and `part_turn` is how much of the time until the next has gone by.
pub type World {
  pub readonly plan: Plan,
  pub readonly rooms: List<Room>,
  pub readonly households: List<Household>,
  pub readonly findings: Map<Name, Finding> = Map(),
  pub readonly revision: Int = 0,
  pub strides: Strides = usual_strides,
  last_visited: Map<Name, Int> = Map(),
  turn: Int = 0,
  part_turn: F64 = 0.0,
}

pub fn World.new(plan: Plan) -> World {
  households = Family.all.map(family => Household(family, u32(Int(family))))
  World { plan, rooms: rooms.find(plan), households }
}

// How many seconds ahead each household is when the page opens, and the room that it's in. The
// first screen then has every stage of a survey, and the first verdicts are of rooms that lie.
table head_start(family: Family) -> (Int, Name) {
  :clover   => (9, 6)
  :iris     => (12, 3)
  :marigold => (11, 2)
  :flax     => (17, 5)
  :poppy    => (27, 7)
  :mint     => (32, 1)
  :foxglove => (14, 0)
}

pub fn World.opening() -> World {
  var world = World(Scene.gallery.plan())
  for family in Family.all {
    (seconds, name) = head_start(family)
    world.begin_visit(family, name)
    for _ in 0..seconds * beats_per_second { world.step(family) }
  }

  world
}

pub fn World.room(self, name: Name) -> read Room? { @rooms.first_where(room => room.name == name) }

pub fn World.holder_of(self, name: Name) -> Family? {
  Family.all.first_where(family => @households[Int(family)].holds() == name)
}

// How far a household is through its latest beat, from 0 to 1.
pub fn World.progress_of(self, family: Family) -> F32 {
  turns_since = (@turn - 1 - Int(family)).floor_mod(Family.all.size)
  F32((F64(turns_since) + @part_turn) / F64(Family.all.size))
}

pub fn World.advance(edit self, seconds: F64) {
  @part_turn += seconds * F64(beats_per_second * Family.all.size)
  while @part_turn >= 1.0 {
    @step(Family.all[@turn % Family.all.size])
    @turn += 1
    @part_turn -= 1.0
  }
}

fn World.step(edit self, family: Family) {
  if @households[Int(family)].visit is none and @next_room() is some(name) {
    @begin_visit(family, name)
  }

  edit household = @households[Int(family)]
  household.step(@plan)
  if household.visit is some(visit) and visit.stage == :deciding and visit.beats == 0 {
    @findings[visit.room.name] = Finding { family, report: household.report() }
  }
}

fn World.begin_visit(edit self, family: Family, name: Name) {
  room = copy @room(name) else panic("a household is only sent to a room that exists")
  @households[Int(family)].begin_visit(room, @strides)
  @last_visited[name] = @turn
}

// The free room that has gone longest without a visit. Its size plays no part.
fn World.next_room(self) -> Name? {
  free = @rooms.map(room => room.name).filter(name => @holder_of(name) is none)
  free.min_by(name => @last_visited.get(name) else -1)
}
