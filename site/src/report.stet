// What a household's scouts bring back from a room, and what they decide. The room's true area is
// never passed in here.
import ./estimate { SquareMillimeters }
import ./survey { Survey }

// There's one estimate for each scout, in the scouts' order.
pub type Report {
  pub readonly estimates: List<SquareMillimeters>,
  pub readonly need: SquareMillimeters,
  pub readonly believers: Size,
}
  claim @believers == @estimates.count(estimate => estimate >= @need)

pub fn Report.new(need: SquareMillimeters) -> Report {
  claim result.estimates.is_empty() and result.need == need

  Report { estimates: [], need, believers: 0 }
}

// Hears one scout's choice.
pub fn Report.add(edit self, survey: Survey) {
  claim @estimates == old @estimates + [survey.estimate()] and @need == old @need

  @estimates.push(survey.estimate())
  if survey.approves(@need) { @believers += 1 }
}

// A household moves if more than half of its scouts believe that it will fit.
pub fn Report.is_in_favor(self) -> Bool {
  claim result == (@believers > @estimates.count(estimate => estimate < @need))

  // It's never led into a room that no scout believes in, or kept from one that they all do.
  claim if result {
    any estimate in @estimates { estimate >= @need }
  }

  claim if @estimates.size > 0 and @estimates.all(estimate => estimate >= @need) { result }

  2 * @believers > @estimates.size
}

// The middle estimate, or the lower of two. An average would be dragged up by the few scouts who
// hardly crossed their trails.
pub fn Report.median(self) -> SquareMillimeters? {
  claim (result is none) == @estimates.is_empty()

  // It's some scout's estimate. Fewer than half are below it, and no more than half are above.
  claim if result is some(middle) {
    @estimates.has(middle)
      and 2 * @estimates.count(estimate => estimate < middle) < @estimates.size
      and 2 * @estimates.count(estimate => estimate > middle) <= @estimates.size
  }

  // The page shows the median, so it must never tell another story than the vote.
  claim @is_in_favor() == (result is some(middle) and middle >= @need)

  if @estimates.is_empty() { none } else { @estimates.sorted()[(@estimates.size - 1) / 2] }
}
