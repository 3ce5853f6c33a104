// An ant's body, and how it gets about. Ants move in beats, and the picture fills in between them.
import math { pi }
import shading { Vec2, direction }
import ./board
import ./dice { Dice }
import ./rooms { Room }

pub const beats_per_second = 10
const run_mm: F32 = 3.6
const fidget_mm: F32 = 0.1

// In the latest beat she moved from `from` to `at`. `ahead` is the rest of her way with its end
// first, and she sets off along it after `delay` beats. Until then she fidgets near `spot`.
pub type Ant {
  pub readonly from: Vec2,
  pub readonly at: Vec2,
  pub readonly camp: Vec2,
  pub readonly spot: Vec2,
  ahead: List<Vec2> = [],
  delay: F32 = 0,
  heading: F32,
  dice: Dice,
}

// An ant who lives in the heap around `camp`.
pub fn Ant.new(camp: Vec2, seed: u32) -> Ant {
  var dice = Dice(seed)
  at = camp + direction(dice.between(-pi, pi)) * (dice.between(0, 1).pow(0.6) * 4.8)
  Ant { from: at, at, camp: at, spot: at, heading: dice.between(-pi, pi), dice }
}

pub fn Ant.has_arrived(self) -> Bool { @ahead.is_empty() }

// Sends her back to camp, whether she's in the room, in its tunnel or still in the plaza.
pub fn Ant.go_to_camp(edit self, room: Room, delay: F32) {
  var way = room.way_to_door(@at)
  if (@at - board.center).length() > board.plaza_radius {
    exit = way.last() else @at
    nearest = room.tunnel.min_by(place => (place - exit).length())
    bend = room.tunnel.find_where(place => place == nearest) else panic("every room has a tunnel")
    way.extend(room.tunnel[..bend + 1].reversed())
  }

  way.push(@camp)
  @travel(way, room, delay)
}

// She keeps to her own side of the way, so that a column of ants fills the width of a tunnel. In
// the room that's less than half a cell, which keeps her out of its walls.
pub fn Ant.travel(edit self, way: [Vec2], room: Room, delay: F32) {
  // If she's on the move, there may be no room to fidget where she is.
  @delay = if @has_arrived() { delay } else { 0 }
  lane = direction(@dice.between(-pi, pi)) * @dice.between(0, 0.9)
  @ahead = way.reversed()
    .map(place => place + if room.has(board.cell_at(place)) { lane / 2 } else { lane })
  if way.last() is some(end) { @ahead[0] = end }
}

pub fn Ant.stride_to(edit self, place: Vec2) { (@from, @at) = (@at, place) }

pub fn Ant.step(edit self) {
  @from = @at
  if @has_arrived() or @delay >= 1 { @fidget() } else { @run(run_mm * (1 - @delay)) }
  @delay = max(@delay - 1, 0)
}

fn Ant.run(edit self, distance: F32) {
  var left = distance
  while @ahead.last() is some(next) {
    gap = (next - @at).length()
    if gap > left {
      @at = @at.mix(next, left / gap)
      return
    }

    left -= gap
    (@at, @spot) = (next, next)
    @ahead.truncate(@ahead.size - 1)
  }
}

fn Ant.fidget(edit self) {
  @heading += @dice.between(-0.5, 0.5)
  @at += direction(@heading) * fidget_mm + (@spot - @at) * 0.2
}
