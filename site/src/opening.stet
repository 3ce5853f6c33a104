// The world as it is when the page opens.
import ./ant { beats_per_second }
import ./family { Family }
import ./lesson { WalkLength }
import ./rooms { Name }
import ./scenes { Scene }
import ./sheet { Sheet, Steps }
import ./world { World }

// Each household's room, and how many seconds ahead it is. The first screen then has every part of
// a survey, and the first verdicts are of rooms that lie.
table head_start(family: Family) -> (Name, Int) {
  :clover   => (6, 9)
  :iris     => (3, 12)
  :marigold => (2, 11)
  :flax     => (5, 17)
  :poppy    => (7, 27)
  :mint     => (1, 32)
  :foxglove => (0, 14)
}

pub fn first_world() -> World {
  var world = World(Scene.gallery.plan(), source: :ready_made(:gallery))
  for family in Family.all {
    (name, seconds) = head_start(family)
    world.send(family, name)
    for _ in 0..seconds * beats_per_second { world.step(family) }
  }

  world
}

// What earlier visits have left.
pub data Leftovers { steps: Steps?, walk: WalkLength?, has_notebook: Bool, has_lessons: Bool }

pub fn world_from(leftovers: Leftovers) -> World {
  if leftovers is Leftovers { steps: none, walk: none, has_notebook: false, has_lessons: false } {
    return first_world()
  }

  steps = leftovers.steps else Steps { sheets: [Sheet.ready_made(:gallery)], at: 0 }
  var world = World.resumed(steps)
  if leftovers.walk is some(walk) { world.set_walk(walk) }
  world
}
