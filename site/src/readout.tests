import ./report { report_of }

// Clover needs 240 mm². Her believers count one crossing, for 254 mm², and her doubters count two.
fn vote(believers: Size, doubters: Size) -> Finding {
  report = report_of(List.filled(believers, 1) + List.filled(doubters, 2), 240)
  seems = report.median() else panic("nobody has voted")
  Finding { family: :clover, seems, report, is_lifted_late: false, has_voted: true }
}

test "the verdict of every vote says who believed, and whether they were right" {
  believers = each(0..=321)
  finding = vote(believers, 321 - believers)
  (if_it_fits, if_it_does_not) = match believers {
    0 => ("They were wrong: it would have.", "They were right.")
    1..=160 => ("The rest were wrong: it would have.", "The rest were right.")
    else => ("They were right.", "They were wrong, and 1 ant had no room.")
  }

  tally = if believers == 0 { "none of the 321" } else { "{believers} of 321" }
  opening = "In the last vote, {tally} believed that Clover would fit."
  expect verdict(finding, 240) == "{opening} {if_it_fits}"
  expect verdict(finding, 239) == "{opening} {if_it_does_not}"
}

test "there's no verdict until the vote, even once the last estimate is in" {
  count = each(320, 321)
  finding = Finding { ..vote(0, count), has_voted: false }
  expect verdict(finding, 240) == "So far, 0 of {count} believe that Clover will fit."
}

test "an estimate is fair from four fifths of the truth to five fourths" {
  expect [79, 80, 125, 126].map(seems => error_of(seems, 100))
    == [:too_small, :fair, :fair, :too_large]
}
