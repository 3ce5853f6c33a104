import ./family { Family }
import ./report { survey_with }
import ./scout { Strides }

// Such scouts make estimates of 2 to 114,591 mm², which is the whole range that walks can give.
data Count { strides: Strides, crossings: u8 } where crossings <= strides

fn report_from(counts: [Count], family: Family) -> Report {
  var report = Report(family.need)
  for count in counts {
    report.add(survey_with(count.crossings, strides: count.strides))
  }

  report
}

fn bar_for(report: Report, is_in_it: fn(F64) -> Bool) -> Bar {
  estimates = report.estimates.filter(estimate => is_in_it(F64(estimate)))
  believers = estimates.count(estimate => estimate >= report.need)
  Bar { believers, doubters: estimates.size - believers }
}

test "each bar holds just the estimates that belong at its place" (
  counts: [Count],
  family: Family,
) {
  report = report_from(counts, family)
  for k, bar in bars_of(report) {
    (from, to) = (75.0 * 2.0.pow(F64(k) / 6.0), 75.0 * 2.0.pow(F64(k + 1) / 6.0))
    expect bar == bar_for(report, estimate => from <= estimate < to)
  }
}
