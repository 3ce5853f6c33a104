// How a scout wanders through a dark room: in loose curls, turning away when she meets a wall.
import math { pi }
import shading { Vec2, direction, vec2 }
import ./board
import ./dice { Dice }
import ./footing { can_take, is_sound }
import ./geometry { Coordinate, Point, Segment, Walk, units_per_mm }
import ./rooms { Room }
import ./survey { stride_mm }

// She stands at the start of `way_back`, which is a stride that she knows she can take. `curl` is
// how much she turns at each stride. It changes slowly, which makes her loop.
pub type Wanderer {
  pub readonly walk: Walk,
  way_back: Segment,
  heading: F32,
  curl: F32 = 0,
  dice: Dice,
}
  claim @walk.can_have(@way_back)

// She starts somewhere in the doorway from which she can stride. If both of her walks began side by
// side, that might count as a crossing.
pub fn Wanderer.new(room: Room, walk: Walk, seed: u32) -> Wanderer {
  claim result.is_at_home_in(room) and result.walk == walk

  var dice = Dice(seed)
  for _ in 0..4096 {
    place = room.door() + vec2(dice.between(-0.4, 0.4), dice.between(-0.4, 0.4))
    at = Point { x: nearest(place.x, walk.parity), y: nearest(place.y, 0) }
    heading = dice.between(-pi, pi)
    way_back = stride_toward(walk, at, heading)
    if can_take(way_back, room) { return Wanderer { walk, way_back, heading, dice } }
  }

  panic("even in the tightest doorway, about one try in 60 works")
}

pub fn Wanderer.at(self) -> Point { @way_back.from }

// She can't be stuck in this room, since she can always go to and fro.
pub spec fn Wanderer.is_at_home_in(self, room: Room) -> Bool {
  is_sound(@way_back, room) and is_sound(@way_back.reversed(), room)
}

pub fn Wanderer.stride(edit self, room: Room) -> Segment {
  claim result.from == old @at() and result.to == @at()
  claim @walk == old @walk and @walk.can_have(result)
  claim if (old self).is_at_home_in(room) { is_sound(result, room) and @is_at_home_in(room) }

  @curl = @curl * 0.75 + @dice.between(-0.3, 0.3)
  @heading += @curl
  stride = @find_way(room)
  @way_back = stride.reversed()
  stride
}

// Her next stride. In a crack too tight to turn in, she backs out the way that she came.
fn Wanderer.find_way(edit self, room: Room) -> Segment {
  claim @walk == old @walk and @way_back == old @way_back
  claim result.from == @at() and @walk.can_have(result)
  claim result == @way_back or is_sound(result, room) and is_sound(result.reversed(), room)

  for _ in 0..64 {
    ahead = stride_toward(@walk, @at(), @heading)
    if can_take(ahead, room) { return ahead }

    // If she slid along the wall instead, her walks would crowd together there, and every room
    // would seem too small.
    @heading = @dice.between(-pi, pi)
  }

  @way_back
}

// Its end is rounded to a place that this walk can have, which keeps her two walks from touching.
fn stride_toward(walk: Walk, from: Point, heading: F32) -> Segment {
  place = board.place_of(from) + direction(heading) * stride_mm
  Segment {
    from,
    to: Point { x: nearest(place.x, walk.parity), y: nearest(place.y, 1 - from.y % 2) },
  }
}

// The nearest coordinate that's even for a parity of 0, or odd for 1.
fn nearest(millimeters: F32, parity: Int) -> Coordinate {
  below = (millimeters * units_per_mm).to_int_clamped(0, board.width * units_per_mm)
  if below % 2 == parity { below } else { below + 1 }
}
