// Where a place on the board is on the canvas, and drawing there.
import shading { Vec2, vec2 }
import test_tabs { BrowserTab, css }
import ../board { Rectangle }

// How the canvas shows the board. The place `subject` is at the pixel `middle`, and `scale` is in
// pixels to a millimeter. It's worked out apart from framing.stet, which it checks.
pub data Lens { subject: Vec2, middle: (F64, F64), scale: F64 }

// The canvas is fitted to this part of the board.
pub fn lens_on(tab: BrowserTab, part: Rectangle = board.whole) -> Lens {
  (box, extent) = (tab.bounding_box(css("canvas")), (part.high - part.low).to_f64())
  Lens {
    subject: part.middle(),
    middle: (box.width / 2.0, box.height / 2.0),
    scale: min(box.width / extent.x, box.height / extent.y),
  }
}

// A closer look has 4 mm around the room.
pub fn close_lens_on(tab: BrowserTab, room: Rectangle) -> Lens {
  lens_on(tab, part: room.widened(4))
}

// Pixels are counted from the canvas's top left.
pub fn Lens.pixel_at(self, x: F64, y: F64) -> (F64, F64) {
  (@middle.0 + (x - F64(@subject.x)) * @scale, @middle.1 + (y - F64(@subject.y)) * @scale)
}

pub fn Lens.pixel_of(self, place: Vec2) -> Vec2 {
  (left, top) = @pixel_at(F64(place.x), F64(place.y))
  vec2(F32(left), F32(top))
}

pub fn point_at(tab: BrowserTab, place: (F64, F64)) {
  (left, top) = lens_on(tab).pixel_at(place.0, place.1)
  tab.point_at(css(".slab"), left, top)
}

// Drags the pointer across the board, and over any tags.
pub fn drag(tab: BrowserTab, from: (F64, F64), to: (F64, F64)) {
  point_at(tab, from)
  tab.pointer_down()
  point_at(tab, to)
  tab.pointer_up()
}

pub fn click_at(tab: BrowserTab, x: F64, y: F64) { drag(tab, (x, y), (x, y)) }

// Digs a room with the keyboard, whose brush begins at (66, 72).
pub fn dig_with_keys(tab: BrowserTab) {
  for key in ["shift+left", "space", "space"] { tab.press_in(css("canvas"), key) }
}

// ## Drawings that several tests use

// Their letters aren't in reading order. B has 40% mats, A has a partition, and walks are 120 mm.
pub const three_rooms: List<Text> = ["A 408", "B 537", "C 97"]

pub fn draw_three_rooms(tab: BrowserTab) {
  tab.type("Floor plan", "Bare rock")
  tab.type("Length of a walk", "120")
  drag(tab, (140.5, 120.5), (170.5, 120.5))
  drag(tab, (20.5, 20.5), (60.5, 20.5))
  click_at(tab, 160.5, 30.5)
  tab.click("Lift floor")
  drag(tab, (10.5, 20.5), (35.5, 20.5))
  tab.click("Partition")
  drag(tab, (155.5, 110.5), (155.5, 120.5))
  tab.click("Dig")
}

// Covers the whole floor of Magic carpets' room A.
pub fn lift_all_of_a(tab: BrowserTab) {
  tab.click("Lift floor")
  for y in [20.0, 27.0, 34.0] { drag(tab, (17.0, y), (49.0, y)) }
}

// Clicks twelve times along each row, 15 mm apart.
pub fn dig_rows(tab: BrowserTab, rows: [F64]) {
  for y in rows {
    for k in 0..12 { click_at(tab, 10.0 + F64(k) * 15.0, y) }
  }
}
