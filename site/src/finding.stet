// What a household has found out about a room, which its card, its tag and the notebook all show.
import ./estimate { SquareMillimeters }
import ./family { Family }
import ./household { Household }
import ./report { Report }

// A household's report on a room. `seems` is the median of its estimates. They're all in a while
// before it has voted, since its scouts have to run back to camp.
pub data Finding {
  family: Family,
  report: Report,
  seems: SquareMillimeters,
  is_lifted_late: Bool,
  has_voted: Bool,
}

// There's none until a scout has finished both of her walks.
pub fn Finding.of(household: Household) -> Finding? {
  claim if result is some(finding) {
    finding.report == household.report() and finding.report.median() == finding.seems
  }

  (report, is_lifted_late) = (household.report(), try household.visit?.is_lifted_late)
  Finding {
    family: household.family,
    seems: try report.median(),
    report,
    is_lifted_late,
    has_voted: household.has_voted(),
  }
}
