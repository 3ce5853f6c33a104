// Running a world and drawing on it, with no page.
import ../family { Family }
import ../household { Household, Stage }
import ../plan { Stroke }
import ../world { World }

// Draws one stroke, and lifts the brush.
pub fn finish_stroke(edit world: World, stroke: Stroke) {
  world.draw(stroke)
  world.end_drawing()
}

pub fn stage_of(world: World, family: Family) -> Stage? { world.colony.household(family).stage() }

pub fn count_jammed(household: Household) -> Int {
  List.filled_by(household.members.size, k => household.is_jammed(k)).count(is_jammed => is_jammed)
}

// Moves anything on, a beat at a time, until it's there.
pub fn run_until<T>(edit subject: T, is_there: fn(T) -> Bool, beat: fn(edit T)) {
  for _ in 0..1000 {
    if is_there(subject) { return }
    beat(edit subject)
  }

  panic("it never got there")
}

// The other households stand still, which is quicker.
pub fn run_alone_to(edit world: World, family: Family, stage: Stage) {
  run_until(edit world, it => stage_of(it, family) == stage, it => it.step(family))
}

// The other households move too.
pub fn run_all_to(edit world: World, family: Family, stage: Stage) {
  run_until(edit world, it => stage_of(it, family) == stage, it => it.advance(0.1))
}
