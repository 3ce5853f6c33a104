// A tunnel finds another way when something is dug across it, and may then end at another door.
// What a room seems to be depends on where its scouts come in, so a survey has to keep to one.
import shading { vec2 }
import ./household { Stage }
import ./plan { Stroke }
import ./scenes { Scene }
import ./world { World }

fn run_until(edit world: World, stage: Stage) {
  for _ in 0..1000 {
    if world.colony.household(:poppy).stage() == stage { return }
    world.step(:poppy)
  }

  panic("the stage never came")
}

// Room G is 1,066 mm², and has a round pen in its middle. Left alone, it seems to be about 770.
test "digging across a room's tunnel between the walks doesn't make the room seem larger" {
  set_time_limit(3m)
  var world = World(Scene.partitions.plan())
  door = world.rooms[6].door()
  world.send(:poppy, 6)
  run_until(edit world, :lifting)
  world.draw(Stroke { brush: :dig, from: vec2(68, 88), to: vec2(68, 88) })
  world.end_drawing()
  expect world.rooms[6].area() == 1066 and (world.rooms[6].door() - door).length() > 20
  run_until(edit world, :deciding)
  [line] = world.notebook.lines else panic("there should be one line")
  expect line.room == "G" and line.seems < 1066
}
