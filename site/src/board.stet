// The slab of rock that everything happens in. Places on it are Vec2s in millimeters, with y
// running down, and it's divided into cells of one square millimeter.
import shading { Vec2, saturate, vec2 }
import ./geometry { Point, units_per_mm }

pub const width = 192
pub const height = 144
pub const cell_count = width * height
pub const size = vec2(width, height)

// The households camp in a round plaza in the middle.
pub const center = vec2(width / 2, height / 2)
pub const plaza_radius: F32 = 20

pub data Rectangle { low: Vec2, high: Vec2 }

pub const whole = Rectangle { low: Vec2.zero(), high: size }

// The smallest rectangle that has both this one and a place in it.
pub fn Rectangle.reaching(self, place: Vec2) -> Rectangle {
  Rectangle {
    low: vec2(min(@low.x, place.x), min(@low.y, place.y)),
    high: vec2(max(@high.x, place.x), max(@high.y, place.y)),
  }
}

pub fn Rectangle.middle(self) -> Vec2 { (@low + @high) / 2 }

pub fn Rectangle.widened(self, margin: F32) -> Rectangle {
  Rectangle { low: @low - margin, high: @high + margin }
}

pub fn Rectangle.overlaps(self, other: Rectangle) -> Bool {
  // The tags' claims go by this, so it must notice any place that the two share.
  claim every place: Vec2 {
    if @has(place) and other.has(place) { result }
  }

  @low.x <= other.high.x
    and other.low.x <= @high.x
    and @low.y <= other.high.y
    and other.low.y <= @high.y
}

spec fn Rectangle.has(self, place: Vec2) -> Bool {
  @low.x <= place.x <= @high.x and @low.y <= place.y <= @high.y
}

// Cells are numbered in rows from the top.
pub type Cell = Int where 0 <= it < cell_count

// The cell that a place is in, or the nearest one if it's off the board.
pub fn cell_at(place: Vec2) -> Cell {
  place.y.to_int_clamped(0, height - 1) * width + place.x.to_int_clamped(0, width - 1)
}

pub fn middle_of(cell: Cell) -> Vec2 { vec2(F32(cell % width) + 0.5, F32(cell / width) + 0.5) }

// The cell that's so many columns and rows away, unless that's off the board.
pub fn neighbor(cell: Cell, right: i8, down: i8) -> Cell? {
  (x, y) = (cell % width + right, cell / width + down)
  if 0 <= x < width and 0 <= y < height { y * width + x } else { none }
}

pub const sides: [(i8, i8); 4] = [(1, 0), (0, 1), (-1, 0), (0, -1)]

pub const sides_and_corners: [(i8, i8); 8] = [
  (1, 0), (0, 1), (-1, 0), (0, -1), (1, 1), (-1, 1), (-1, -1), (1, -1),
]

pub fn place_of(point: Point) -> Vec2 { vec2(F32(point.x), F32(point.y)) / units_per_mm }

pub fn distance_to_line(place: Vec2, from: Vec2, to: Vec2) -> F32 {
  along = saturate((place - from).dot(to - from) / max((to - from).length_squared(), 1e-6))
  (place - from.mix(to, along)).length()
}

expect middle_of(cell_at(vec2(3.9, 7.1))) == vec2(3.5, 7.5)
expect cell_at(vec2(-5, 1000)) == cell_count - width
expect neighbor(width - 1, 1, 0) is none and neighbor(0, 1, 1) == width + 1
expect place_of(Point { x: 208, y: 480 }) == vec2(3.25, 7.5)
expect distance_to_line(vec2(3, 4), vec2(0, 0), vec2(0, 0)) == 5
