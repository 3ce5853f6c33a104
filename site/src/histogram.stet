// Sorts the scouts' estimates into bars. The scale is logarithmic, so that twice too large is as
// far from the truth as twice too small.
import ./estimate { SquareMillimeters }
import ./report { Report }

const bars_per_doubling = 6

// Ordinary rooms share one scale, from 75 to 9,600 mm², so that they can be compared. `down` and
// `up` are how many doublings its ends have been moved out by.
pub type Scale { down: Size, up: Size }

// The ends move no farther than it takes to have both of these a doubling inside them.
pub fn Scale.new(area: SquareMillimeters, median: SquareMillimeters) -> Scale {
  require area > 0 and median > 0
  spec least = min(area, median) * 2.power(result.down)
  spec most = max(area, median)
  spec high = 9600 * 2.power(result.up)
  claim least >= 2 * 75 and (result.down == 0 or least < 4 * 75)
  claim 2 * most <= high and (result.up == 0 or 4 * most > high)

  var scale = Scale { down: 0, up: 0 }
  while min(area, median) * 2.pow(scale.down) < 2 * 75 { scale.down += 1 }
  while 2 * max(area, median) > scale.high() { scale.up += 1 }
  scale
}

pub fn Scale.low(self) -> F64 { 75.0 / F64(2.pow(@down)) }

pub fn Scale.high(self) -> Int { 9600 * 2.pow(@up) }

spec fn Scale.is_under(self, area: SquareMillimeters) -> Bool { area * 2.power(@down) < 75 }

spec fn Scale.is_over(self, area: SquareMillimeters) -> Bool { area > 9600 * 2.power(@up) }

pub fn Scale.doublings(self) -> Int { @down + 7 + @up }

// Where an area is, from 0 at the low end to 1 at the high end.
pub fn Scale.position_of(self, area: F64) -> F64 { (area / @low()).log2() / F64(@doublings()) }

// How many scouts' estimates are in one bar, by their choice.
pub data Bar { believers: Size = 0, doubters: Size = 0 }

pub fn Bar.total(self) -> Int { @believers + @doubters }

fn Bar.add(edit self, is_believer: Bool) {
  if is_believer { @believers += 1 } else { @doubters += 1 }
}

// The bars that are `along` the scale divide it evenly. The other two are for what's beyond it.
pub data Bars { under: Bar, along: List<Bar>, over: Bar }

spec fn Bars.total(self) -> Int {
  @under.total() + @along.sum(bar => bar.total()) + @over.total()
}

pub fn bars_of(report: Report, scale: Scale) -> Bars {
  // No estimate is lost or counted twice, and those that are beyond an end are in that end's bar.
  claim result.total() == report.estimates.size
  claim result.under.total() == report.estimates.count(estimate => scale.is_under(estimate))
  claim result.over.total() == report.estimates.count(estimate => scale.is_over(estimate))

  count = scale.doublings() * bars_per_doubling
  var bars = Bars { under: Bar {}, along: List.filled(count, Bar {}), over: Bar {} }
  for k, estimate in report.estimates {
    invariant bars.total() == k
    invariant bars.under.total() == report.estimates[..k].count(area => scale.is_under(area))
    invariant bars.over.total() == report.estimates[..k].count(area => scale.is_over(area))

    is_believer = estimate >= report.need
    if estimate * 2.pow(scale.down) < 75 {
      bars.under.add(is_believer)
    } else if estimate > scale.high() {
      bars.over.add(is_believer)
    } else {
      // The high end itself belongs to the last bar.
      place = (F64(estimate) / scale.low()).log2() * bars_per_doubling
      at = place.to_int_clamped(0, count - 1)
      spec before = bars.along
      bars.along[at].add(is_believer)
      proof sum_with(before, at, bars.along[at], bar => bar.total())
    }
  }

  bars
}
