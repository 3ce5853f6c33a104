import ./histogram { Bar }
import ./report { report_of }

// Every scout of Clover's counts this many crossings, and so believes in 254 mm² over that.
fn unanimous(crossings: Int) -> Finding {
  report = report_of(List.filled(321, crossings), 240)
  Finding { family: :clover, seems: report.estimates[0], report, is_lifted_late: false }
}

test "the verdict says whether the scouts were right" {
  for_it = "In the last vote, 321 of 321 believed that Clover would fit."
  expect verdict(unanimous(1), 240) == "{for_it} They were right."
  expect verdict(unanimous(1), 239) == "{for_it} They were wrong, and 1 ant had no room."
  against = "In the last vote, 0 of 321 believed that Clover would fit."
  expect verdict(unanimous(2), 240) == "{against} The rest were wrong: it would have."
  expect verdict(unanimous(2), 239) == "{against} The rest were right."
}

test "an estimate is fair from four fifths of the truth to five fourths" {
  expect [79, 80, 125, 126].map(seems => error_of(seems, 100))
    == [:too_small, :fair, :fair, :too_large]
}

test "the histogram has each scout in the bar for her estimate" {
  // Their estimates are 254, 254, 127 and 25, and there are six bars to each doubling from 75.
  bars = histogram.bars_of(report_of([1, 1, 2, 10], 254))
  expect bars[10] == Bar { believers: 2 } and bars[4] == Bar { doubters: 1 }
  expect bars[0] == Bar { doubters: 1 } and bars.sum(bar => bar.believers + bar.doubters) == 4
}
