// The picture shows every partition and mat, however thin, and every gap between them.
import shading { Vec2, vec2 }
import test_tabs { BrowserTab, TestColor, css, open_blank_tab, wait }
import ./board { Rectangle }
import ./dice { Dice }
import ./helpers/browsers { open_on_one_room, open_paused }
import ./helpers/canvas { Lens, close_lens_on, drag, lens_on }
import ./helpers/controls { areas_in, pause, pick_and_reload, wait_until_doing }
import ./helpers/looking { colors_at, is_chalk, is_dark, is_felt, look_after }
import ./helpers/notebook_rows { notebook_in }
import ./packing
import ./plan { Ground, Plan }
import ./sheet { Sheet, Steps }

with test_tabs

// These are the corners of room A.
fn look_closer(tab: BrowserTab, low: Vec2, high: Vec2) -> Lens {
  tab.click(css(".tag", showing: "A "))
  tab.click("Look closer")
  look_after(tab, 3s)
  close_lens_on(tab, Rectangle { low, high })
}

test "a partition that's shaved to 1 mm is seen all along" {
  set_time_limit(6m)
  tab = open_paused()
  pick_and_reload(tab, "Bare rock")
  pause(tab)
  corners = [(20.5, 20.5), (60.5, 20.5), (60.5, 29.5), (20.5, 29.5)]
  for k in 1..4 { drag(tab, corners[k - 1], corners[k]) }
  tab.click("Partition")
  drag(tab, (40.0, 10.0), (40.0, 40.0))
  tab.click("Dig")
  drag(tab, (34.5, 20.5), (34.5, 29.5))
  expect areas_in(tab) == ["A 476", "B 488"]

  wall = List.filled_by(33, k => vec2(40.5, 17 + F32(k) / 2))
  look_after(tab, 500ms)
  expect colors_at(tab, lens_on(tab), wall).all(is_chalk)
  expect colors_at(tab, look_closer(tab, vec2(15, 15), vec2(40, 35)), wall).all(is_chalk)
}

test "a gap of 1 mm in a partition looks open" {
  set_time_limit(6m)
  tab = open_on_one_room()
  pause(tab)
  tab.click("Partition")
  drag(tab, (40.0, 10.0), (40.0, 18.6))
  drag(tab, (40.0, 22.4), (40.0, 30.0))
  expect areas_in(tab) == ["A 517"]
  lens = look_closer(tab, vec2(15, 15), vec2(66, 26))
  expect colors_at(tab, lens, [vec2(39.5, 20.5), vec2(40, 20.5), vec2(40.5, 20.5)]).all(is_dark)
  expect colors_at(tab, lens, [vec2(40, 19.5), vec2(40, 21.5)]).all(is_chalk)
}

test "mats that are 1 mm wide are seen, with bare floor between them" {
  set_time_limit(6m)
  tab = open_on_one_room()
  wait(500ms)
  pause(tab)
  tab.click("Lift floor")
  for y in [11.3, 29.7] { drag(tab, (20.5, y), (60.5, y)) }
  places = [vec2(40.5, 15.5), vec2(40.5, 25.5), vec2(40.5, 20.5)]
  look_after(tab, 500ms)
  whole = colors_at(tab, lens_on(tab), places)
  expect is_felt(whole[0]) and is_felt(whole[1]) and is_dark(whole[2])

  // A closer look dims the floor, so that the followed scout stands out.
  close = colors_at(tab, look_closer(tab, vec2(15, 15), vec2(66, 26)), places)
  expect close[..2].all(color => color.b > 2 * close[2].b and color.b > color.r + 8)

  tab.set_gpu_drawing(false)
  tab.click("Play")
  wait_until_doing(tab, "voting")
  expect notebook_in(tab).map(row => (row.area, row.mats)) == [(537, 16)]
}

// ## Any plan at all

// Room A is a box, with speckles all over it but for a rim. They're sparse at its left, and take
// every shape at its right.
const speckled = Rectangle { low: vec2(20, 20), high: vec2(44, 34) }

fn speckle(seed: u32, under: Ground, speckles: [Ground]) -> Plan {
  var cells = List.filled(board.cell_count, Ground.rock), dice = Dice(seed)
  for place in places_in(speckled.widened(2)) { cells[board.cell_at(place)] = :floor }
  for place in places_in(speckled) {
    is_speckle = dice.between(20, 60) < place.x
    cells[board.cell_at(place)] = if is_speckle {
      speckles[dice.seed() % speckles.size]
    } else {
      under
    }
  }

  Plan.of(cells) else panic("it's clear of the rims")
}

fn places_in(box: Rectangle) -> List<Vec2> {
  List.filled_by(board.cell_count, cell => board.middle_of(cell)).filter(place => {
    box.low.x < place.x < box.high.x and box.low.y < place.y < box.high.y
  })
}

// Any of them but a partition may be in the shadow of a wall.
fn looks_like(ground: Ground, color: TestColor) -> Bool {
  match ground {
    :floor => is_dark(color)
    :mat => color.b > 34 and color.b > color.r + 8
    :partition => is_chalk(color)
    :rock => color.r > color.b + 20
  }
}

// Corners are rounded off, so a cell that's in a square of four like it is seen by that square's
// middle. Any other has to be seen at its own.
fn place_to_look(plan: Plan, middle: Vec2) -> Vec2 {
  halves = [vec2(0.5, 0.5), vec2(-0.5, 0.5), vec2(-0.5, -0.5), vec2(0.5, -0.5)]
  corners = halves.map(half => middle + half)
  corners.first_where(corner => halves.all(half => plan.at(corner + half) == plan.at(middle)))
    else middle
}

fn is_joint(plan: Plan, corner: Vec2) -> Bool {
  [vec2(0.5, 0.5), vec2(0.5, -0.5)].any(half => {
    (one, across) = (plan.at(corner + half), half.perpendicular())
    not one.is_open()
      and plan.at(corner - half) == one
      and plan.at(corner + across) == :floor
      and plan.at(corner - across) == :floor
  })
}

fn expect_each_cell_seen(tab: BrowserTab, lens: Lens, plan: Plan) {
  places = places_in(speckled).map(middle => place_to_look(plan, middle))
  colors = colors_at(tab, lens, places)
  wrong = List
    .filled_by(places.size, k => (places[k], plan.at(places[k]), colors[k]))
    .filter(((_, ground, color)) => not looks_like(ground, color))
  expect wrong == []

  // No scout can get between two cells of wall that meet at a corner.
  joints = places_in(speckled).map(middle => middle + 0.5).filter(corner => is_joint(plan, corner))
  expect colors_at(tab, lens, joints).filter(is_dark) == []
}

test "in any plan, each cell looks like what it is" {
  set_time_limit(15m)
  plan = match each(0..6) {
    0 => speckle(1, :floor, [:partition])
    1 => speckle(2, :partition, [:floor])
    2 => speckle(3, :floor, [:mat, :mat, :partition])
    3 => speckle(4, :mat, [:floor])
    4 => speckle(5, :rock, [:floor, :mat, :partition])
    else => speckle(6, :floor, [:rock])
  }

  tab = open_blank_tab()
  tab.add_gpu()
  tab.resize(1280, 720)
  tab.set_frame_rate(4)
  tab.store(:local, "board", packing.pack(Steps { sheets: [Sheet.of(plan, :own)], at: 0 }))
  tab.visit("/")
  tab.click("Pause")
  look_after(tab, 500ms)
  expect_each_cell_seen(tab, lens_on(tab), plan)
  room = speckled.widened(2)
  expect_each_cell_seen(tab, look_closer(tab, room.low, room.high), plan)
}
