// The floor plan, which says what each cell of the board is, and the brushes that change it.
import shading { Vec2 }
import ./board { Cell, Rectangle }

// A mat is a loose patch of floor, which is lifted away between a scout's two walks.
pub type Ground = rock | floor | mat | partition

pub fn Ground.is_open(self) -> Bool { self is :floor | :mat }

pub table Brush | radius: F32 {
  dig           | 5.5
  partition     | 1.15
  lift          | 4.5
  fill          | 4
}

table painted(brush: Brush, ground: Ground) -> Ground {
  :dig       | _              => :floor
  :fill      | _              => :rock
  :partition | :floor or :mat => :partition
  :lift      | :floor         => :mat
  _          | _              => ground
}

// Lifting the floor never changes a room's true area.
claim every ground: Ground { painted(:lift, ground).is_open() == ground.is_open() }

// One movement of a brush.
pub data Stroke { brush: Brush, from: Vec2, to: Vec2 }

pub fn Stroke.covers(self, place: Vec2) -> Bool {
  board.distance_to_line(place, @from, @to) <= @brush.radius
}

pub fn Stroke.bounds(self) -> Rectangle {
  Rectangle { low: @from, high: @from }.reaching(@to).widened(@brush.radius)
}

pub type Plan { pub readonly cells: List<Ground> } where cells.size == board.cell_count

// A plan of solid rock.
pub fn Plan.new() -> Plan { Plan { cells: List.filled(board.cell_count, :rock) } }

// There's none if no brush could have left some cell as it is.
pub fn Plan.of(take cells: List<Ground>) -> Plan? {
  claim if result is some(plan) { plan.cells == cells }
  claim (result is not none) == (cells.size == board.cell_count and have_rims(cells))

  if cells.size != board.cell_count { return none }
  for cell, ground in cells {
    if ground != :rock and not can_be_dug(board.middle_of(cell)) { return none }
  }

  Plan { cells }
}

pub spec fn have_rims(cells: [Ground]) -> Bool {
  every cell in 0..board.cell_count { cells[cell] == :rock or can_be_dug(board.middle_of(cell)) }
}

pub fn Plan.at(self, place: Vec2) -> Ground { @cells[board.cell_at(place)] }

pub fn Plan.has_mat(self, cell: Cell) -> Bool { @cells[cell] == :mat }

spec fn Plan.is_open_like(self, other: Plan) -> Bool {
  every cell, ground in @cells { ground.is_open() == other.cells[cell].is_open() }
}

// Uses a brush on each cell whose middle is inside a shape.
pub fn Plan.paint(
  edit self,
  brush: Brush,
  is_inside: fn(Vec2) -> Bool,
  within: Rectangle = board.whole,
) {
  claim if brush == :lift { @is_open_like(old self) }

  (first, last) = (board.cell_at(within.low), board.cell_at(within.high))
  for row in first / board.width..=last / board.width {
    for column in first % board.width..=last % board.width {
      cell = row * board.width + column
      place = board.middle_of(cell)
      if is_inside(place) and can_be_dug(place) { @cells[cell] = painted(brush, @cells[cell]) }
    }
  }
}

pub fn Plan.apply(edit self, stroke: Stroke) {
  claim if stroke.brush == :lift { @is_open_like(old self) }

  @paint(stroke.brush, place => stroke.covers(place), within: stroke.bounds())
}

// A rim of rock is left around the board and around the plaza, for the tunnels.
fn can_be_dug(place: Vec2) -> Bool {
  2 < place.x < board.size.x - 2
    and 2 < place.y < board.size.y - 2
    and (place - board.center).length() > board.plaza_radius + 4
}

// The stretches of open floor that are joined side to side, each as a list of its cells.
pub fn Plan.chambers(self) -> List<List<Cell>> {
  var is_left = @cells.map(ground => ground.is_open()), found = List<List<Cell>>()
  for cell in 0..board.cell_count {
    if is_left[cell] { found.push(flood(cell, edit is_left)) }
  }

  found
}

// Takes all the cells that can be reached from `start` out of `is_left`, and returns them with the
// nearest first.
pub fn flood(start: Cell, edit is_left: List<Bool>) -> List<Cell> {
  var reached: List<Cell> = [start], done = 0
  is_left[start] = false
  while done < reached.size {
    for (right, down) in board.sides {
      if board.neighbor(reached[done], right, down) is some(next) and is_left[next] {
        is_left[next] = false
        reached.push(next)
      }
    }

    done += 1
  }

  reached
}
