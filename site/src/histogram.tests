import ./family { Family }
import ./report { report_of, survey_with }
import ./scout { Strides }

// Such scouts make estimates of 2 to 114,591 mm², which is the whole range that walks can give.
data Count { strides: Strides, crossings: u8 } where crossings <= strides

fn report_from(counts: [Count], family: Family) -> Report {
  var report = Report(family.need)
  for count in counts {
    report.add(survey_with(count.crossings, strides: count.strides))
  }

  report
}

fn bar_for(report: Report, is_in_it: fn(F64) -> Bool) -> Bar {
  estimates = report.estimates.filter(estimate => is_in_it(F64(estimate)))
  believers = estimates.count(estimate => estimate >= report.need)
  Bar { believers, doubters: estimates.size - believers }
}

type Area = Int where 1 <= it <= 114_591

test "each bar holds just the estimates that belong at its place" (
  counts: [Count],
  family: Family,
  area: Area,
  median: Area,
) {
  (report, scale) = (report_from(counts, family), Scale(area, median))
  (bars, low, high) = (bars_of(report, scale), scale.low(), F64(scale.high()))
  expect bars.under == bar_for(report, estimate => estimate < low)
  expect bars.over == bar_for(report, estimate => estimate > high)
  expect low * 2.0.pow(F64(bars.along.size) / 6.0) == high
  for k, bar in bars.along {
    (from, to) = (low * 2.0.pow(F64(k) / 6.0), low * 2.0.pow(F64(k + 1) / 6.0))
    expect bar == bar_for(report, estimate => from <= estimate < to or estimate == to == high)
    expect (scale.position_of(from) - F64(k) / F64(bars.along.size)).abs() < 1e-9
  }
}

test "the histogram has each scout in the bar for her estimate" {
  // Their estimates are 254, 254, 127 and 25, and there are six bars to each doubling from 75.
  bars = bars_of(report_of([1, 1, 2, 10], 254), Scale(600, 600))
  expect bars.along[10] == Bar { believers: 2 } and bars.along[4] == Bar { doubters: 1 }
  expect bars.under == Bar { doubters: 1 } and bars.along.sum(bar => bar.total()) == 3
}

fn ends_for(area: Area, median: Area) -> (F64, Int) {
  scale = Scale(area, median)
  (scale.low(), scale.high())
}

test "an end moves out only when the area or the median is within a doubling of it" {
  expect ends_for(150, 4800) == (75.0, 9600) and ends_for(4800, 150) == (75.0, 9600)
  expect ends_for(149, 4800) == (37.5, 9600) and ends_for(150, 4801) == (75.0, 19_200)
  expect ends_for(9600, 75) == (37.5, 19_200) and ends_for(9601, 74) == (18.75, 38_400)
  expect ends_for(24, 114_591) == (9.375, 307_200)
}
