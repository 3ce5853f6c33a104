// How a scout wanders through a dark room: in loose curls, turning away when she meets a wall.
import math { pi }
import shading { Vec2, direction }
import ./board
import ./dice { Dice }
import ./geometry { Segment }
import ./rooms { Room }
import ./survey { stride_mm }

// `curl` is how much she turns at each stride. It changes slowly, which makes her loop.
pub type Wanderer { at: Vec2, came_from: Vec2, heading: F32, curl: F32 = 0, dice: Dice }

// She starts somewhere in the doorway. If both of her walks began at the very same point, that
// might count as a crossing.
pub fn Wanderer.new(room: Room, seed: u32) -> Wanderer {
  var dice = Dice(seed)
  at = room.door() + shading.vec2(dice.between(-0.4, 0.4), dice.between(-0.4, 0.4))
  Wanderer { at, came_from: at, heading: dice.between(-pi, pi), dice }
}

pub fn Wanderer.stride(edit self, room: Room) -> Segment {
  @curl = @curl * 0.75 + @dice.between(-0.3, 0.3)
  @heading += @curl
  ahead = @find_way(room)
  (@came_from, @at) = (@at, ahead)
  Segment { from: board.point_at(@came_from), to: board.point_at(@at) }
}

// Where her next stride ends. In a crack too tight to turn in, she backs out the way that she came.
fn Wanderer.find_way(edit self, room: Room) -> Vec2 {
  for _ in 0..64 {
    ahead = @at + direction(@heading) * stride_mm
    if is_clear(room, @at, ahead) { return ahead }

    // If she slid along the wall instead, her walks would crowd together there, and every room
    // would seem too small.
    @heading = @dice.between(-pi, pi)
  }

  @came_from
}

// She feels her way half a cell at a time, so she can't step over a partition.
fn is_clear(room: Room, from: Vec2, to: Vec2) -> Bool {
  [0.25, 0.5, 0.75, 1].all(part => room.has(board.cell_at(from.mix(to, F32(part)))))
}
