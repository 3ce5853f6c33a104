// Where a place on the board is on the canvas, and drawing there.
import test_tabs { BrowserTab, css }

// Where a place on the board is on the canvas, while the whole board is in view.
pub fn on_canvas(tab: BrowserTab, x: F64, y: F64) -> (F64, F64) {
  box = tab.bounding_box(css("canvas"))
  scale = min(box.width / 192.0, box.height / 144.0)
  (box.width / 2.0 + (x - 96.0) * scale, box.height / 2.0 + (y - 72.0) * scale)
}

// Drags the pointer across the board, and over any tags.
pub fn drag(tab: BrowserTab, from: (F64, F64), to: (F64, F64)) {
  (start, end) = (on_canvas(tab, from.0, from.1), on_canvas(tab, to.0, to.1))
  tab.point_at(css(".slab"), start.0, start.1)
  tab.pointer_down()
  tab.point_at(css(".slab"), end.0, end.1)
  tab.pointer_up()
}

pub fn click_at(tab: BrowserTab, x: F64, y: F64) { drag(tab, (x, y), (x, y)) }

// Digs a room with the keyboard, whose brush begins at (66, 72).
pub fn dig_with_keys(tab: BrowserTab) {
  for key in ["shift+left", "space", "space"] { tab.press_in(css("canvas"), key) }
}

// ## Drawings that several tests use

// Their letters aren't in reading order. B has 40% mats, A has a partition, and walks are 120 mm.
pub const three_rooms: List<Text> = ["A 408", "B 537", "C 97"]

pub fn draw_three_rooms(tab: BrowserTab) {
  tab.type("Floor plan", "Bare rock")
  tab.type("Length of a walk", "120")
  drag(tab, (140.5, 120.5), (170.5, 120.5))
  drag(tab, (20.5, 20.5), (60.5, 20.5))
  click_at(tab, 160.5, 30.5)
  tab.click("Lift floor")
  drag(tab, (10.5, 20.5), (35.5, 20.5))
  tab.click("Partition")
  drag(tab, (155.5, 110.5), (155.5, 120.5))
  tab.click("Dig")
}

// Covers the whole floor of Magic carpets' room A.
pub fn lift_all_of_a(tab: BrowserTab) {
  tab.click("Lift floor")
  for y in [20.0, 27.0, 34.0] { drag(tab, (17.0, y), (49.0, y)) }
}

// Clicks twelve times along each row, 15 mm apart.
pub fn dig_rows(tab: BrowserTab, rows: [F64]) {
  for y in rows {
    for k in 0..12 { click_at(tab, 10.0 + F64(k) * 15.0, y) }
  }
}
