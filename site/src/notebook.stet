// A line for each survey that has been finished, so that a class can compare them.
import bytes { Bytes }
import fields
import ./household { Visit }
import ./packing
import ./plan { Plan }
import ./rooms
import ./survey { stride_mm }
import ./world { Finding }

// Older lines are torn out.
const most_lines = 500

// `plan` is what the list of floor plans showed. `mats` is the percentage of the floor that's under
// them, and `walk` is one walk's length.
pub data Line {
  number: Int,
  plan: Text,
  room: Text,
  area: Int,
  mats: Int,
  walk: Int,
  seems: Int,
  household: Text,
  need: Int,
  outcome: Text,
  note: Text,
}

pub Line is fields.Fields, Bytes

// The newest line comes first.
pub type Notebook { pub readonly lines: List<Line> = [], pub readonly written: Int = 0 }

pub fn Notebook.new() -> Notebook { Notebook {} }

// Reads its packed lines. There's none unless they're numbered as it would have numbered them.
pub fn Notebook.read(text: Str) -> Notebook? {
  lines = try packing.unpack<List<Line>>(text)
  written = Int(try u32.of(lines.first()?.number else 0))
  is_in_order = every k, line in lines { line.number == written - k }
  if is_in_order and lines.size == min(written, most_lines) {
    Notebook { lines, written }
  } else {
    none
  }
}

pub fn Notebook.write(edit self, visit: Visit, finding: Finding, plan: Plan, title: Str) {
  (area, need) = (visit.room.area(), finding.report.need)
  mats = visit.room.cells_from_door.count(cell => plan.cells[cell] == :mat)
  @written += 1
  @lines.insert(0, Line {
    number: @written,
    plan: title,
    room: rooms.letter(visit.room.name),
    area,
    mats: (mats * 100 + area / 2) / area,
    walk: visit.strides * stride_mm,
    seems: finding.seems,
    household: finding.family.title,
    need,
    outcome: outcome(finding.report.is_in_favor(), area >= need),
    note: if finding.is_lifted_late { "Lifted late" } else { "" },
  })

  @lines.truncate(most_lines)
}

// A line is written as the vote begins, and the household may be called away before it can move.
table outcome(is_chosen: Bool, fits: Bool) -> Str {
  true  | true  => "Rightly chose it"
  true  | false => "Fooled into it"
  false | true  => "Fooled out of it"
  false | false => "Rightly refused it"
}
