// A room is a chamber that the ants can visit, since it has a door and a tunnel to it.
import shading { Vec2 }
import ./board { Cell, Rectangle }
import ./estimate { SquareMillimeters }
import ./plan { Plan }
import ./tunnels { Network }

// A smaller chamber is only a crack, and gets no tunnel.
pub const least_area = 24

// Rooms are named by letters. If there are more chambers than that, the largest get the tunnels.
const letters = 26
pub type Name = Int where 0 <= it < letters

pub fn letter(name: Name) -> Text { "{Char(u8(name) + 'A')}" }

const outside = u16.max_value()

// `steps` covers the whole board, and says how far each of the room's cells is from its door.
pub type Room {
  pub readonly name: Name,
  pub readonly tunnel: List<Vec2>,
  pub readonly cells_from_door: List<Cell>,
  pub readonly bounds: Rectangle,
  steps: List<u16>,
} where cells_from_door.size > 0 and steps.size == board.cell_count

// Finds the rooms in a plan, sorted by name. One that overlaps an earlier room inherits its name.
pub fn find(plan: Plan, earlier: [Room] = []) -> List<Room> {
  lettered(plan, letters_after(plan, earlier))
}

// The same, given their names in reading order.
pub fn lettered(plan: Plan, names: [Name]) -> List<Room> {
  network = Network(plan)
  var found = List<Room>()
  for k, cells in floors_in(plan) {
    door = network.door_of(cells)
    found.push(Room(names[k], cells, door, network.way_to(door)))
  }

  found.sorted_by(room => room.name)
}

pub fn can_be_lettered(plan: Plan, names: [Name]) -> Bool {
  names.size == floors_in(plan).size and Set.of(names).size == names.size
}

// The chambers that are rooms, in reading order.
fn floors_in(plan: Plan) -> List<List<Cell>> {
  var chambers = plan.chambers().filter(cells => cells.size >= least_area)
  chambers.sort_by(cells => -cells.size)
  chambers.truncate(letters)
  chambers.sort_by(cells => reading_order(cells[0]))
  chambers
}

pub fn named(rooms: [Room], name: Name) -> read Room? {
  rooms.first_where(room => room.name == name)
}

// The top, middle and bottom of the board are each read from left to right.
fn reading_order(cell: Cell) -> (Int, Int) { (cell / (board.cell_count / 3), cell % board.width) }

// The names of a plan's rooms, in reading order, when it's drawn over these earlier ones.
pub fn letters_after(plan: Plan, earlier: [Room]) -> List<Name> {
  var unused: List<Name> = List.filled_by(letters, name => name), inherited = List<Name?>()
  for cells in floors_in(plan) {
    overlapped =
      earlier.filter_map(room => if cells.any(cell => room.has(cell)) { room.name } else { none })
    old_name = overlapped.first_where(name => unused.has(name))
    inherited.push(old_name)
    unused.retain(name => name != old_name)
  }

  // A new chamber takes the first letter that's left.
  var names = List<Name>()
  for name in inherited { names.push(name else unused.remove(0)) }
  names
}

fn Room.new(name: Name, cells: [Cell], door: Cell, tunnel: List<Vec2>) -> Room {
  var is_left = List.filled(board.cell_count, false)
  for cell in cells { is_left[cell] = true }
  cells_from_door = plan.flood(door, edit is_left)

  var steps = List.filled(board.cell_count, outside)
  steps[door] = 0
  for cell in cells_from_door[1..] { steps[cell] = steps[nearest(steps, cell, board.sides)] + 1 }
  Room { name, tunnel, cells_from_door, bounds: bounds_of(cells), steps }
}

// Of a cell and its neighbors in these directions, the one that's nearest to the door. A step
// on the slant needs floor to both sides, or it would cut a corner.
fn nearest(steps: [u16], cell: Cell, directions: [(i8, i8)]) -> Cell {
  var best = cell
  for (right, down) in directions {
    next = board.neighbor(cell, right, down) else continue
    is_slanted = right != 0 and down != 0
    if is_slanted and (steps[cell + right] == outside or steps[next - right] == outside) {
      continue
    }

    if steps[next] < steps[best] { best = next }
  }

  best
}

// The true area, which the viewer is shown and no ant ever asks for.
pub fn Room.area(self) -> SquareMillimeters { @cells_from_door.size }

pub fn Room.has(self, cell: Cell) -> Bool { @steps[cell] != outside }

pub fn Room.door(self) -> Vec2 { board.middle_of(@cells_from_door[0]) }

pub fn Room.has_same_floor(self, other: Room) -> Bool {
  every cell in 0..board.cell_count { @has(cell) == other.has(cell) }
}

pub fn Room.has_same_door(self, other: Room) -> Bool {
  @cells_from_door[0] == other.cells_from_door[0]
}

// The same room, as it would be with another way to its door.
pub fn Room.with_tunnel(self, tunnel: [Vec2]) -> Room { Room { ..self, tunnel } }

fn bounds_of(cells: [Cell]) -> Rectangle {
  first = board.middle_of(cells[0])
  var bounds = Rectangle { low: first, high: first }
  for cell in cells { bounds = bounds.reaching(board.middle_of(cell)) }
  bounds.widened(0.5)
}

// The way from a place in the room to its door, around any partitions.
pub fn Room.way_to_door(self, from: Vec2) -> List<Vec2> {
  var way = List<Vec2>(), cell = board.cell_at(from)
  while 0 < @steps[cell] < outside {
    cell = nearest(@steps, cell, board.sides_and_corners)
    way.push(board.middle_of(cell))
  }

  way
}
