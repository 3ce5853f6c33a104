// Buffon's needle, as an ant uses it. Two lines of lengths S and L that wander over an area A cross
// about N = 2SL / πA times. So from N crossings, a scout takes the area to be 2SL / πN.

pub type SquareMillimeters = Size

// The area that these walks suggest, rounded down, with 355/113 for π. A scout who never crossed
// her trail counts half a crossing, so that she believes in a very large room and not an endless
// one.
pub fn area(first_walk: u16, second_walk: u16, crossings: Size) -> SquareMillimeters {
  spec lengths = 2 * first_walk * second_walk
  claim if crossings > 0 {
    result * 355 * crossings <= lengths * 113 < (result + 1) * 355 * crossings
  }

  claim if crossings == 0 { result * 355 <= 2 * lengths * 113 < (result + 1) * 355 }

  half_crossings = max(2 * crossings, 1)
  4 * 113 * Int(first_walk) * Int(second_walk) / 355 / half_crossings
}

// For equal walks, more crossings never give a larger estimate.
pub proof fn more_crossings_never_mean_more_room(
  first_walk: u16,
  second_walk: u16,
  fewer: Size,
  more: Size,
) {
  require fewer <= more
  claim area(first_walk, second_walk, more) <= area(first_walk, second_walk, fewer)
}

expect area(180, 180, 30) == 687
expect area(180, 90, 30) == 343
expect area(180, 180, 1) == 20_626
expect area(180, 180, 0) == 41_252
expect area(0, 0, 0) == 0
