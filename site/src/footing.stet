// Where a scout may put her feet. It's worked out exactly, in the whole numbers that her survey is
// kept in, so that no stride can clip a corner or slip between two.
import ./board
import ./geometry { Coordinate, Segment, units_per_mm }
import ./rooms { Room }
import ./survey { stride_mm }

// The stride is 2 mm long, to within 1/32 mm, and touches nothing but the room's own floor.
pub spec fn is_sound(stride: Segment, room: Room) -> Bool {
  opaque

  (across, down) = (stride.to.x - stride.from.x, stride.to.y - stride.from.y)
  126 * 126 < across * across + down * down < 130 * 130 and keeps_to_floor(stride, room)
}

spec fn keeps_to_floor(stride: Segment, room: Room) -> Bool {
  every place: Place {
    if place.is_reached_by(stride) { is_floor(room, place.column, place.row) }
  }
}

// A place along a stride, which is the average of its ends with these weights, and a cell.
spec data Place { from_weight: Int, to_weight: Int, column: Int, row: Int }

// The place is in the cell, or on its very edge.
spec fn Place.is_reached_by(self, stride: Segment) -> Bool {
  (x, y) = (
    @from_weight * stride.from.x + @to_weight * stride.to.x,
    @from_weight * stride.from.y + @to_weight * stride.to.y,
  )
  side = (@from_weight + @to_weight) * 64
  @from_weight >= 0
    and @to_weight >= 0
    and side > 0
    and @column * side <= x <= (@column + 1) * side
    and @row * side <= y <= (@row + 1) * side
}

pub fn can_take(stride: Segment, room: Room) -> Bool {
  claim if result { is_sound(stride, room) and is_sound(stride.reversed(), room) }

  proof clear_strides_keep_to_floor(stride, room)
  has_stride_length(stride) and is_clear(stride, room)
}

// Rounding its ends makes a stride a little longer or shorter.
fn has_stride_length(stride: Segment) -> Bool {
  (least, most) = (stride_mm * units_per_mm - 2, stride_mm * units_per_mm + 2)
  least * least < stride.length_squared() < most * most
}

fn is_clear(stride: Segment, room: Room) -> Bool {
  (left, right) = cells_spanned(stride.from.x, stride.to.x)
  (top, bottom) = cells_spanned(stride.from.y, stride.to.y)
  every row in top..bottom + 1 {
    every column in left..right + 1 {
      is_floor(room, column, row) or passes_by(stride, column, row)
    }
  }
}

// The first and last of the columns or rows that are touched between these coordinates.
fn cells_spanned(from: Coordinate, to: Coordinate) -> (Int, Int) {
  (min(from, to).ceil_div(units_per_mm) - 1, max(from, to) / units_per_mm)
}

fn is_floor(room: Room, column: Int, row: Int) -> Bool {
  0 <= column < board.width and 0 <= row < board.height and room.has(row * board.width + column)
}

// Whether the whole cell is to one side of the stride's line, since its middle is far enough off.
fn passes_by(stride: Segment, column: Int, row: Int) -> Bool {
  half = units_per_mm / 2
  (across, down) = (stride.to.x - stride.from.x, stride.to.y - stride.from.y)
  (x, y) = (column * units_per_mm + half - stride.from.x, row * units_per_mm + half - stride.from.y)
  (across * y - down * x).abs() > (across.abs() + down.abs()) * half
}

// ## Why the check is enough

proof fn clear_strides_keep_to_floor(stride: Segment, room: Room) {
  claim if is_clear(stride, room) {
    keeps_to_floor(stride, room) and keeps_to_floor(stride.reversed(), room)
  }

  if is_clear(stride, room) {
    prove every place: Place {
      if place.is_reached_by(stride) { is_floor(room, place.column, place.row) }
    } by {
      misses_no_cell(stride, room, place)
    }
  }

  // Going back, she reaches the same places with the weights swapped.
  prove every place: Place {
    swapped = Place { ..place, from_weight: place.to_weight, to_weight: place.from_weight }
    place.is_reached_by(stride.reversed()) == swapped.is_reached_by(stride)
  }
}

// A cell that the stride reaches is among those that are looked at, and isn't passed by.
proof fn misses_no_cell(stride: Segment, room: Room, place: Place) {
  require is_clear(stride, room) and place.is_reached_by(stride)
  claim is_floor(room, place.column, place.row)

  is_within_span(stride.from.x, stride.to.x, place.from_weight, place.to_weight, place.column)
  is_within_span(stride.from.y, stride.to.y, place.from_weight, place.to_weight, place.row)
  is_not_passed_by(stride, place)
}

proof fn is_within_span(from: Coordinate, to: Coordinate, a: Int, b: Int, cell: Int) {
  require a >= 0 and b >= 0 and a + b > 0
  require cell * (a + b) * 64 <= a * from + b * to <= (cell + 1) * (a + b) * 64
  claim cell * 64 <= max(from, to) and min(from, to) <= (cell + 1) * 64
}

// The place is on the stride's line, and within half a cell of the cell's middle each way.
proof fn is_not_passed_by(stride: Segment, place: Place) {
  require place.is_reached_by(stride)
  require -1 <= place.column <= 256 and -1 <= place.row <= 256
  claim not passes_by(stride, place.column, place.row)

  (a, b) = (place.from_weight, place.to_weight)
  (across, down) = (stride.to.x - stride.from.x, stride.to.y - stride.from.y)
  (x, y) = (place.column * 64 + 32 - stride.from.x, place.row * 64 + 32 - stride.from.y)
  (off_x, off_y) = ((a + b) * x - b * across, (a + b) * y - b * down)
  is_bounded(across * y - down * x, a + b, across, down, off_x, off_y)
}

proof fn is_bounded(side: Int, weight: Int, across: Int, down: Int, x: Int, y: Int) {
  require weight > 0 and x.abs() <= 32 * weight and y.abs() <= 32 * weight
  require weight * side == across * y - down * x
  claim side.abs() <= (across.abs() + down.abs()) * 32
}
