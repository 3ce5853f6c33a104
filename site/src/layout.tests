import shading { vec2 }
import ./dice { Dice }
import ./plan { Brush, one_box, scribbled }
import ./scenes { Scene }

pub fn layout_of(plan: Plan) -> Layout { Layout.of(plan, rooms.letters_after(plan, [])) }

// Every cell that can be dug is of any kind, which is as hard to pack as a plan can be.
pub fn speckled(seed: u32) -> Plan {
  var plan = Plan(), dice = Dice(seed)
  kinds = List.filled_by(board.cell_count, _ => Int(dice.seed() >> 8) % 5)
  plan.paint(:dig, at => kinds[board.cell_at(at)] > 0)
  plan.paint(:partition, at => kinds[board.cell_at(at)] == 1)
  plan.paint(:lift, at => kinds[board.cell_at(at)] == 2)
  plan
}

test "each ready-made plan opens as it was, from under 800 bytes" {
  plan = each(Scene.all).plan()
  expect layout_of(plan).open() == plan and layout_of(plan).runs.size < 800
}

test "a scribble, or a plan of mere speckles, opens as it was" (seed: u32) {
  set_time_limit(3m)
  for plan in [scribbled(seed), speckled(seed)] { expect layout_of(plan).open() == plan }
}

test "a layout with a cell too many or too few doesn't open" {
  layout = layout_of(one_box())
  expect Layout { ..layout, runs: layout.runs + [0] }.open() is none
  expect Layout { ..layout, runs: layout.runs[..layout.runs.size - 1] }.open() is none
  expect Layout { runs: [], letters: [] }.open() is none
}

test "a layout with anything but rock on a rim or in the plaza doesn't open" {
  var cells = copy Plan().cells
  place = each(vec2(0, 0), vec2(1, 70), vec2(190, 70), vec2(90, 143), board.center, vec2(119, 72))
  cells[board.cell_at(place)] = each(Ground.floor, Ground.mat, Ground.partition)
  expect Layout { runs: runs_of(changes_in(cells)), letters: [] }.open() is none
}

test "a layout opens only with a letter of its own for each room, and its rooms then have those" {
  var plan = one_box()
  plan.paint(:dig, at => 130 < at.x < 180 and 10 < at.y < 50)
  wrong: List<List<Name>> = [[], [3], [3, 3], [3, 4, 5]]
  expect wrong.all(letters => Layout.of(plan, letters).open() is none)

  expect Layout.of(plan, [25, 1]).open() == plan
  found = rooms.lettered(plan, [25, 1])
  expect found.map(room => (rooms.letter(room.name), room.area())) == [("B", 2000), ("Z", 600)]
}
