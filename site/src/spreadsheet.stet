// The notebook as a CSV file.
import csv
import ./notebook { Line }

const headings: List<Text> = [
  "No.", "Plan", "Room", "True mm2", "Median mm2", "Mats %", "Walk mm", "Household", "Need mm2",
  "Outcome", "Note",
]

pub fn text_of(lines: [Line]) -> Text {
  // The writer that's meant for spreadsheets would let "-5" by, and would change "a,-b".
  var writer = csv.Writer.for_programs(',')
  writer.write_row(headings)
  for line in lines { writer.write_row(cells_of(line)) }
  writer.take_text()
}

fn cells_of(line: Line) -> List<Text> {
  // A spreadsheet finds no formula to run.
  claim every cell in result { cell.is_empty() or cell[0] is not '=' | '+' | '-' | '@' }

  cells: List<Text> = [
    "{line.number}", line.plan, line.room, "{line.area}", "{line.seems}", "{line.mats}",
    "{line.walk}", line.household, "{line.need}", line.outcome, line.note,
  ]

  cells.map(cell => defused(cell))
}

fn defused(cell: Str) -> Text {
  if cell.bytes.first() is '=' | '+' | '-' | '@' { "'{cell}" } else { cell }
}

expect ["=1+1", "+1", "-5", "@home"].map(defused) == ["'=1+1", "'+1", "'-5", "'@home"]
expect ["", "1+1", "a,-b", "'Tis"].map(defused) == ["", "1+1", "a,-b", "'Tis"]
