// The notebook as it was stored before tabs shared it: one list of lines, with the newest first.
// It's only ever read.
import ./notebook { Line }
import ./packing

pub const key = "notebook"

// Those releases kept this many, whatever the ledger keeps now.
const most_lines = 500

// There are none unless they're numbered as those releases would have numbered them.
pub fn lines_in(text: Str) -> List<Line>? {
  lines = try packing.unpack<List<Line>>(text)
  written = Int(try u32.of(lines.first()?.number else 0))
  is_in_order = every k, line in lines { line.number == written - k }
  if is_in_order and lines.size == min(written, most_lines) { lines } else { none }
}
