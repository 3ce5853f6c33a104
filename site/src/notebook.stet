// A line for each survey that has been finished, so that a class can compare them.
//
// As a vote begins, `World.step` writes a Draft. The page hands that to the Ledger, which numbers
// it and stores it as a Line, and spreadsheet.stet makes the file from those. All along the way,
// the oldest comes first. Only the table in page/dialogs.stet has the newest first.
import bytes { Bytes }
import fields
import ./finding { Finding }
import ./household { Visit }
import ./plan { Plan }
import ./rooms
import ./survey { stride_mm }

// `plan` is what the list of floor plans showed. `mats` is the percentage of the floor that's under
// them, and `walk` is one walk's length. Stored notebooks have just these fields, in this order.
pub data Line {
  number: Int,
  plan: Text,
  room: Text,
  area: Int,
  mats: Int,
  walk: Int,
  seems: Int,
  household: Text,
  need: Int,
  outcome: Text,
  note: Text,
}

pub Line is fields.Fields, Bytes

// A line that has yet to be given its number, which depends on what other tabs have written.
pub data Draft {
  plan: Text,
  room: Text,
  area: Int,
  mats: Int,
  walk: Int,
  seems: Int,
  household: Text,
  need: Int,
  outcome: Text,
  note: Text,
}

pub fn Draft.of(visit: Visit, finding: Finding, plan: Plan, title: Str) -> Draft {
  (area, need) = (visit.room.area(), finding.report.need)
  mats = visit.room.cells_from_door.count(cell => plan.cells[cell] == :mat)
  Draft {
    plan: title,
    room: rooms.letter(visit.room.name),
    area,
    mats: (mats * 100 + area / 2) / area,
    walk: visit.strides * stride_mm,
    seems: finding.seems,
    household: finding.family.title,
    need,
    outcome: outcome(finding.report.is_in_favor(), area >= need),
    note: if finding.is_lifted_late { "Lifted late" } else { "" },
  }
}

pub fn Draft.numbered(self, number: Int) -> Line {
  claim result.number == number and result.walk == @walk

  Draft { plan, room, area, mats, walk, seems, household, need, outcome, note } = self
  Line { number, plan, room, area, mats, walk, seems, household, need, outcome, note }
}

// A line is written as the vote begins, and the household may be called away before it can move.
table outcome(is_chosen: Bool, fits: Bool) -> Str {
  true  | true  => "Rightly chose it"
  true  | false => "Fooled into it"
  false | true  => "Fooled out of it"
  false | false => "Rightly refused it"
}
