// Sorts the scouts' estimates into bars. The scale is logarithmic, so that twice too large is as
// far from the truth as twice too small.
import ./estimate { SquareMillimeters }
import ./report { Report }

pub const bar_count = 42
const least = 75.0
const doublings = 7.0

// How many scouts' estimates are in one bar, by their choice.
pub data Bar { believers: Int = 0, doubters: Int = 0 }

// Where an area is on the scale, from 0 to 1. Those that are off the scale are at its ends.
pub fn position_of(area: SquareMillimeters) -> F64 {
  ((F64(max(area, 1)) / least).log2() / doublings).clamp(0.0, 1.0)
}

pub fn bars_of(report: Report) -> List<Bar> {
  var bars = List.filled(bar_count, Bar {})
  for estimate in report.estimates {
    edit bar = bars[(position_of(estimate) * F64(bar_count)).to_int_clamped(0, bar_count - 1)]
    if estimate >= report.need { bar.believers += 1 } else { bar.doubters += 1 }
  }

  bars
}

expect position_of(0) == 0.0 and position_of(1_000_000) == 1.0
expect (position_of(600) - 3.0 / 7.0).abs() < 1e-9
