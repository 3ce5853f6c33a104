// A line for each survey that has been finished, so that a class can compare them.
import bytes { Bytes }
import fields
import ./household { Visit }
import ./plan { Plan }
import ./rooms
import ./survey { stride_mm }
import ./world { Finding }

// `plan` is what the list of floor plans showed. `mats` is the percentage of the floor that's under
// them, and `walk` is one walk's length.
pub data Line {
  number: Int,
  plan: Text,
  room: Text,
  area: Int,
  mats: Int,
  walk: Int,
  seems: Int,
  household: Text,
  need: Int,
  outcome: Text,
  note: Text,
}

pub Line is fields.Fields, Bytes

// It has no number until it's in the ledger.
pub fn Line.of(visit: Visit, finding: Finding, plan: Plan, title: Str) -> Line {
  (area, need) = (visit.room.area(), finding.report.need)
  mats = visit.room.cells_from_door.count(cell => plan.cells[cell] == :mat)
  Line {
    number: 0,
    plan: title,
    room: rooms.letter(visit.room.name),
    area,
    mats: (mats * 100 + area / 2) / area,
    walk: visit.strides * stride_mm,
    seems: finding.seems,
    household: finding.family.title,
    need,
    outcome: outcome(finding.report.is_in_favor(), area >= need),
    note: if finding.is_lifted_late { "Lifted late" } else { "" },
  }
}

// A line is written as the vote begins, and the household may be called away before it can move.
table outcome(is_chosen: Bool, fits: Bool) -> Str {
  true  | true  => "Rightly chose it"
  true  | false => "Fooled into it"
  false | true  => "Fooled out of it"
  false | false => "Rightly refused it"
}
