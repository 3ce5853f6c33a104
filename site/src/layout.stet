// A floor plan and its rooms' letters, in a form that's small enough for a link. The doors aren't
// in it, since the plan alone decides them.
import ./board
import ./plan { Ground, Plan, have_rims }
import ./rooms { Name }

// `letters` are in the rooms' reading order. A layout may have come from anywhere, so it's good
// only if it opens.
pub data Layout { runs: List<u8>, letters: List<Name> }

pub fn Layout.of(plan: Plan, letters: [Name]) -> Layout {
  claim result.letters == letters

  Layout { runs: runs_of(changes_in(plan.cells)), letters }
}

// There's none unless it has every cell, leaves the rims of rock alone, and has a letter of its own
// for each room.
pub fn Layout.open(self) -> Plan? {
  plan = try Plan.of(cells_from(try changes_from(@runs)))
  if rooms.can_be_lettered(plan, @letters) { plan } else { none }
}

// A plan opens with every cell as it was. It's refused only for its rims or its letters.
pub proof fn opens_as_it_was(plan: Plan, letters: List<Name>) {
  claim if Layout.of(plan, letters).open() is some(opened) { opened == plan }
  claim if have_rims(plan.cells) and rooms.can_be_lettered(plan, letters) {
    Layout.of(plan, letters).open() is not none
  }
}

// ## Changes
// Most cells are like the one above them. So each is written as how many kinds of ground it's on
// from that one, which is nearly always 0.

type Change = Int where 0 <= it < 4

fn above(cells: [Ground], cell: Size) -> Ground {
  if cell < board.width { :rock } else { cells[cell - board.width] }
}

spec fn are_changes_in(changes: [Change], cells: [Ground]) -> Bool {
  changes.size == cells.size
    and every cell, change in changes { Int(cells[cell]) == (Int(above(cells, cell)) + change) % 4 }
}

fn changes_in(cells: [Ground]) -> List<Change> {
  claim are_changes_in(result, cells)

  List.filled_by(cells.size, cell => (Int(cells[cell]) + 4 - Int(above(cells, cell))) % 4)
}

fn cells_from(changes: [Change]) -> List<Ground> {
  claim every was: List<Ground> {
    if are_changes_in(changes, was) { result == was }
  }

  var cells = List<Ground>()
  for cell, change in changes {
    invariant every was: List<Ground> {
      if are_changes_in(changes, was) { cells == was[..cell] }
    }

    cells.push(Ground.all[(Int(above(cells, cell)) + change) % 4])
  }

  cells
}

// ## Runs
// One byte stands for a run of equal changes. Each change has a range of bytes, whose first is for
// a run of one cell.

table first_byte(change: Change) -> u8 {
  0 => 0
  1 => 208
  2 => 224
  3 => 240
}

fn change_of(run: u8) -> Change {
  if run < 208 { 0 } else { (Int(run) - 192) / 16 }
}

fn length_of(run: u8) -> Size { Int(run) - first_byte(change_of(run)) + 1 }

spec fn spelled_out(runs: [u8]) -> [Change] {
  runs.flat_map(run => List.filled(length_of(run), change_of(run)))
}

fn runs_of(changes: [Change]) -> List<u8> {
  claim spelled_out(result) == changes

  var runs = List<u8>()
  for change in changes {
    if runs.last() is some(run)
        and run < 255
        and change_of(run) == change
        and change_of(run + 1) == change {
      runs[runs.size - 1] = run + 1
    } else {
      runs.push(first_byte(change))
    }
  }

  runs
}

// There are none if the runs go on past the board's last cell.
fn changes_from(runs: [u8]) -> List<Change>? {
  claim (result is none) == (spelled_out(runs).size > board.cell_count)
  claim if result is some(changes) { changes == spelled_out(runs) }

  var changes = List<Change>()
  for run in runs {
    changes.grow_by(length_of(run), change_of(run))
    if changes.size > board.cell_count { return none }
  }

  changes
}
