// How a scout wanders through a dark room: in loose curls, turning away when she meets a wall.
import math { pi }
import shading { Vec2, direction }
import ./board
import ./dice { Dice }
import ./geometry { Segment }
import ./rooms { Room }
import ./survey { stride_mm }

// `curl` is how much she turns at each stride. It changes slowly, which makes her loop.
pub type Wanderer { at: Vec2, heading: F32, curl: F32 = 0, dice: Dice }

// She starts at the door.
pub fn Wanderer.new(room: Room, seed: u32) -> Wanderer {
  var dice = Dice(seed)
  Wanderer { at: room.door(), heading: dice.between(-pi, pi), dice }
}

pub fn Wanderer.stride(edit self, room: Room) -> Segment {
  @curl = @curl * 0.75 + @dice.between(-0.3, 0.3)
  @heading += @curl
  from = @at
  for _ in 0..64 {
    ahead = from + direction(@heading) * stride_mm
    if is_clear(room, from, ahead) {
      @at = ahead
      break
    }

    // If she slid along the wall instead, her walks would crowd together there, and every room
    // would seem too small.
    @heading = @dice.between(-pi, pi)
  }

  Segment { from: board.point_at(from), to: board.point_at(@at) }
}

// She feels her way half a cell at a time, so she can't step over a partition.
fn is_clear(room: Room, from: Vec2, to: Vec2) -> Bool {
  [0.25, 0.5, 0.75, 1].all(part => room.has(board.cell_at(from.mix(to, F32(part)))))
}
