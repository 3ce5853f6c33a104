// An ant's body, and how it gets about. Ants move in beats, and the picture fills in between them.
import math { pi }
import shading { Vec2, direction }
import ./board
import ./dice { Dice }
import ./rooms { Room }
import ./tunnels

pub const beats_per_second = 10
const run_mm: F32 = 3.6
const fidget_mm: F32 = 0.1

// In the latest beat she moved from `from` to `at`. `ahead` is the rest of her way with its end
// first, and she sets off along it after `delay` beats. Until then she fidgets near `spot`.
pub type Ant {
  pub readonly from: Vec2,
  pub readonly at: Vec2,
  pub readonly camp: Vec2,
  pub readonly spot: Vec2,
  ahead: List<Vec2> = [],
  delay: F32 = 0,
  heading: F32,
  dice: Dice,
}

// An ant who lives in the heap around `camp`.
pub fn Ant.new(camp: Vec2, seed: u32) -> Ant {
  var dice = Dice(seed)
  at = camp + direction(dice.between(-pi, pi)) * (dice.between(0, 1).pow(0.6) * 4.8)
  Ant { from: at, at, camp: at, spot: at, heading: dice.between(-pi, pi), dice }
}

pub fn Ant.has_arrived(self) -> Bool { @ahead.is_empty() }

// Sends her back to camp, whether she's in the room, in its tunnel or still in the plaza.
pub fn Ant.go_to_camp(edit self, room: Room, delay: F32) {
  camp = @camp
  @turn(room, delay, start => way_out(room, start) + [camp])
}

// Sends her to a place in the room, from wherever she is.
pub fn Ant.go_to(edit self, place: Vec2, room: Room, delay: F32) {
  @turn(room, delay, start => way_in(room, start, place) + [place])
}

// She turns where she is, unless her tunnel has been moved. Then she first finishes her run by the
// old one.
fn Ant.turn(edit self, room: Room, delay: F32, way_from: fn(Vec2) -> List<Vec2>) {
  unfinished: List<Vec2> = if is_on_the_way(@at, room) { [] } else { copy @ahead }
  @travel(way_from(unfinished.first() else @at), room, delay)
  @ahead.extend(unfinished)
}

fn is_on_the_way(place: Vec2, room: Room) -> Bool {
  is_in_plaza(place) or room.has(board.cell_at(place)) or any k in 1..room.tunnel.size {
    board.distance_to_line(place, room.tunnel[k - 1], room.tunnel[k]) <= tunnels.radius
  }
}

fn is_in_plaza(place: Vec2) -> Bool { (place - board.center).length() <= board.plaza_radius }

fn nearest_bend(room: Room, place: Vec2) -> Size {
  nearest = room.tunnel.min_by(bend => (bend - place).length())
  room.tunnel.find_where(bend => bend == nearest) else panic("every room has a tunnel")
}

// The way to the plaza.
fn way_out(room: Room, start: Vec2) -> List<Vec2> {
  way = room.way_to_door(start)
  if is_in_plaza(start) { return way }
  way + room.tunnel[..nearest_bend(room, way.last() else start) + 1].reversed()
}

// The way to the cell of the room that `end` is in.
fn way_in(room: Room, start: Vec2, end: Vec2) -> List<Vec2> {
  from_door = cells_to_door(room, end).reversed()
  if not room.has(board.cell_at(start)) {
    bend = if is_in_plaza(start) { 0 } else { nearest_bend(room, start) }
    return room.tunnel[bend..] + from_door[1..]
  }

  // She heads for the door only until she meets the way from it.
  var way = List<Vec2>()
  for place in cells_to_door(room, start) {
    if from_door.find(place) is some(meeting) { return way + from_door[meeting..] }
    way.push(place)
  }

  panic("the two ways meet at the door")
}

// The middles of the cells on the way, beginning with the one that this place is in.
fn cells_to_door(room: Room, place: Vec2) -> List<Vec2> {
  [board.middle_of(board.cell_at(place))] + room.way_to_door(place)
}

// She keeps to her own side of the way, so that a column of ants fills the width of a tunnel. In
// the room that's less than half a cell, which keeps her out of its walls.
pub fn Ant.travel(edit self, way: [Vec2], room: Room, delay: F32) {
  // If she's on the move, there may be no room to fidget where she is.
  @delay = if @has_arrived() { delay } else { 0 }
  lane = direction(@dice.between(-pi, pi)) * @dice.between(0, 0.9)
  @ahead = way.reversed()
    .map(place => place + if room.has(board.cell_at(place)) { lane / 2 } else { lane })
  if way.last() is some(end) { @ahead[0] = end }
}

pub fn Ant.stride_to(edit self, place: Vec2) { (@from, @at) = (@at, place) }

pub fn Ant.step(edit self) {
  @from = @at
  if @has_arrived() or @delay >= 1 { @fidget() } else { @run(run_mm * (1 - @delay)) }
  @delay = max(@delay - 1, 0)
}

fn Ant.run(edit self, distance: F32) {
  var left = distance
  while @ahead.last() is some(next) {
    gap = (next - @at).length()
    if gap > left {
      @at = @at.mix(next, left / gap)
      return
    }

    left -= gap
    (@at, @spot) = (next, next)
    @ahead.truncate(@ahead.size - 1)
  }
}

fn Ant.fidget(edit self) {
  @heading += @dice.between(-0.5, 0.5)
  @at += direction(@heading) * fidget_mm + (@spot - @at) * 0.2
}
