// Moving house. The scouts who believe in a room lead the way, and each member of the household
// looks for a berth in it. Only now does the room's true area count.
import shading { Vec2 }
import ./ant { Ant }
import ./board { Cell }
import ./estimate { SquareMillimeters }
import ./rooms { Room }
import ./scout { Scout }

// The floor that one member and her larva take up.
pub const berth_area = 4

pub fn member_count(need: SquareMillimeters) -> Size { need.ceil_div(berth_area) }

// How many members of a household find no berth in a room.
pub fn left_outside(need: SquareMillimeters, area: SquareMillimeters) -> Size {
  claim if need % berth_area == 0 { (result > 0) == (area < need) }
  claim result <= member_count(need)

  max(member_count(need) - area / berth_area, 0)
}

// The members who found no berth, who are the last in the file. They wait in the tunnel that they
// came by, even if the room is later given another.
pub type Jam { first_member: Size, tunnel: List<Vec2> }

pub fn Jam.has(self, member: Size) -> Bool { member >= @first_member }

// The file takes this many beats to leave the camp.
const file_beats: F32 = 50

// Sends each member to her berth, or to her place in the jam, which may have nobody in it.
pub fn move_in(
  room: Room,
  need: SquareMillimeters,
  edit scouts: [Scout],
  edit members: [Ant],
) -> Jam {
  believers = List.filled_by(scouts.size, k => k).filter(k => scouts[k].survey.approves(need))
  (berths, outside) = (berths_in(room), left_outside(need, room.area()))
  jam = Jam { first_member: members.size - outside, tunnel: room.tunnel }
  for k in 0..members.size {
    way = if jam.has(k) {
      way_to_queue(room, k - jam.first_member, outside)
    } else {
      way_to(room, berths[k])
    }

    delay = F32(k) / F32(members.size) * file_beats
    members[k].travel(way, room, delay + 0.5)

    // Her leader shows her all but the last step of the way, and goes back to camp.
    if believers.get(k) is some(leader) {
      edit ant = scouts[leader].ant
      shown = way[..way.size - 1]
      ant.travel(shown + shown.reversed() + [ant.camp], room, delay)
    }
  }

  jam
}

// Sends the members back to camp. There's no jam unless they've moved in.
pub fn go_home(room: Room, jam: Jam?, edit members: [Ant]) {
  by_old_tunnel = room.with_tunnel(jam?.tunnel else room.tunnel)
  for k in 0..members.size {
    is_jammed = jam is some(it) and it.has(k)

    // The last to have come in are nearest to the door, so they go first.
    members[k].go_to_camp(if is_jammed { by_old_tunnel } else { room }, F32(members.size - k) / 10)
  }
}

// The berths are on a lattice wherever the room's shape allows, and those at the back come first.
fn berths_in(room: Room) -> List<Vec2> {
  cells = room.cells_from_door.reversed().sorted_by(cell => not is_on_lattice(cell))
  cells[..room.area() / berth_area].map(board.middle_of)
}

fn is_on_lattice(cell: Cell) -> Bool {
  (column, row) = (cell % board.width, cell / board.width)
  row % 2 == 0 and (column + row / 2) % 2 == 0
}

fn way_to(room: Room, berth: Vec2) -> List<Vec2> {
  room.tunnel + room.way_to_door(berth).reversed() + [berth]
}

// Those who don't fit are jammed in the tunnel, ten to each of its bends if it's long enough.
fn way_to_queue(room: Room, position: Int, queue_size: Int) -> List<Vec2> {
  last = room.tunnel.size - 1
  along = F32(last) - F32(position + 1) * min(0.1, F32(last) / F32(queue_size))
  bend = along.to_int_clamped(0, last - 1)
  jostle = shading.direction(F32(position) * 2.4) * 0.8
  room.tunnel[..bend + 1]
    + [room.tunnel[bend].mix(room.tunnel[bend + 1], along - F32(bend)) + jostle]
}
