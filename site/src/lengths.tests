// What the slider does to a survey that's under way. Each is Clover's, of the same room.
import ./family { Family }
import ./helpers/worlds { run_alone_to, run_until }
import ./household { Household, Stage }
import ./lesson { WalkLength }
import ./plan { Plan }
import ./survey { Survey }
import ./world { World }

// The room is near the plaza, to keep the surveys quick. A quarter of it is under a mat.
fn begun_with(walk: Int) -> World {
  var plan = Plan()
  plan.paint(:dig, at => 80 < at.x < 112 and 22 < at.y < 46)
  plan.paint(:lift, at => 88 < at.x < 96)
  var world = World(plan)
  world.strides = walk / 2
  world.step(:clover)
  world
}

fn clover(world: World) -> read Household { world.colony.household(:clover) }

fn surveys(world: World) -> List<Survey> { clover(world).scouts.map(scout => copy scout.survey) }

// The longest trail, in millimeters.
fn furthest(world: World) -> Int {
  2 * (clover(world).scouts.map(scout => scout.survey.trail.size).max() else panic("it has scouts"))
}

// Lets the survey finish. Every stride, scent and count has to be that of a survey that had this
// length all along, so nobody has started over, and the mat has been lifted from all of each trail.
fn expect_walks_of(walk: Int, edit world: World) {
  var steady = begun_with(walk)
  run_alone_to(edit steady, :clover, :deciding)
  run_alone_to(edit world, :clover, :deciding)
  expect world.new_lines.map(line => (line.walk, line.note)) == [(walk, "")]
  expect surveys(world).all(hers => 2 * hers.trail.size == walk == 2 * hers.second_walk.size)
  expect surveys(world) == surveys(steady) and world.new_lines == steady.new_lines
}

test "the scouts stop at a longer or a shorter length, even one that the first has just reached" {
  var world = begun_with(100)
  run_until(edit world, it => furthest(it) == 60, it => it.step(:clover))
  walk: WalkLength = each(60, 80, 300)
  world.set_walk(walk)
  expect_walks_of(walk, edit world)
}

test "scouts who have finished their first walk go back to the ends of their trails" {
  var world = begun_with(60)
  if each(true, false) {
    run_until(edit world, it => clover(it).scouts[0].is_idle(), it => it.step(:clover))
    expect clover(world).scouts[320].survey.trail.size < 30
  } else {
    run_alone_to(edit world, :clover, :lifting)
    for _ in 0..each(0, 19) { world.step(:clover) }
  }

  world.set_walk(100)
  expect_walks_of(100, edit world)
}

test "walks that are cut to less than a scout has walked all stop where the furthest is" {
  var world = begun_with(200)
  run_until(edit world, it => furthest(it) == 146, it => it.step(:clover))
  world.set_walk(60)
  expect_walks_of(146, edit world)
}

test "a survey keeps its length if it's too late to change both walks, and the next doesn't" {
  var world = begun_with(60)
  (stage, walk) = each((Stage.lifting, 40), (Stage.second_walk, 40), (Stage.second_walk, 80))
  run_alone_to(edit world, :clover, stage)
  world.set_walk(walk)
  expect_walks_of(60, edit world)
  run_until(edit world, it => it.new_lines.size == 2, it => it.step(:clover))
  expect world.new_lines.map(line => line.walk) == [60, walk]
}

test "settings that the slider only passes through between two beats leave no trace" {
  var world = begun_with(60)
  run_alone_to(edit world, :clover, each(Stage.first_walk, Stage.lifting))
  var untouched = copy world
  for walk in [300, 40, 60] { world.set_walk(walk) }
  world.step(:clover)
  untouched.step(:clover)
  expect world.colony == untouched.colony
}

// The slider is moved to 40, 60, 80 or 100 mm, this many beats after its last move.
type Notch = Int where 2 <= it <= 5
type Beats = Int where 0 <= it < 70

test "however the slider is moved, the line gives the length that every scout walked twice" (
  moves: [(Beats, Notch); 4],
) {
  set_time_limit(3m)
  var world = begun_with(60), expected = 60
  for (beats, notch) in moves {
    for _ in 0..beats {
      if world.new_lines.size == 0 { world.step(:clover) }
    }

    if world.new_lines.size > 0 { break }
    if clover(world).stage() != :second_walk { expected = max(notch * 20, furthest(world)) }
    world.set_walk(notch * 20)
  }

  expect_walks_of(expected, edit world)
}
