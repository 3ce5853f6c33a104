// Helpers for tests that look at the picture.
import shading
import test_tabs { BrowserTab, TestColor, becomes_true, css, open_blank_tab, wait }
import ./family { Family }

// Drawing in software is slow, so the tab has few frames, and draws only when it's looked at.
pub fn open_with_gpu(has_touch_screen: Bool = false) -> BrowserTab {
  tab = open_blank_tab()
  if has_touch_screen { tab.add_touch_screen() }
  tab.add_gpu()
  tab.resize(1140, 670)
  tab.set_frame_rate(4)
  tab.set_gpu_drawing(false)
  tab.visit("/")
  tab
}

// It can't be drawn on with the pointer, but it's much quicker.
pub fn open_without_gpu(address: Str = "/", browser: Str = "tab") -> BrowserTab {
  tab = open_blank_tab(browser: browser)
  tab.set_frame_rate(4)
  tab.visit(address)
  tab
}

// It waits until the last plan's ants are out of the way.
pub fn open_on_bare_rock(width: Int = 1280, height: Int = 720) -> BrowserTab {
  tab = open_with_gpu()
  tab.resize(width, height)
  tab.type("Floor plan", "Bare rock")
  wait(6s)
  tab
}

// Room A of Magic carpets is 504 mm², and has no mats.
pub fn open_on_carpets(family_in_a: Family) -> BrowserTab {
  tab = open_with_gpu()
  tab.resize(1280, 720)
  tab.type("Floor plan", "Magic carpets")
  tab.click("A 504 mm²")
  tab.click("Send {family_in_a.title}")
  tab
}

// Nothing moves in it, so that it's quick.
pub fn open_paused(address: Str = "/", browser: Str = "tab") -> BrowserTab {
  tab = open_blank_tab(browser: browser)
  tab.add_gpu()
  tab.resize(1280, 720)
  tab.set_frame_rate(4)
  tab.set_gpu_drawing(false)
  tab.visit(address)
  pause(tab)
  tab
}

// After the reload, Clover sets out for A.
pub fn open_on_one_room() -> BrowserTab {
  tab = open_paused()
  tab.type("Floor plan", "Bare rock")
  drag(tab, (20.5, 20.5), (60.5, 20.5))
  tab.reload()
  expect tab.is_visible("A 537 mm²")
  tab
}

// The view of the board is fitted to the window at the first frame.
pub fn pause(tab: BrowserTab) {
  tab.click("Pause")
  wait(500ms)
}

// Their letters aren't in reading order. B has 40% mats, A has a partition, and walks are 120 mm.
pub const three_rooms: List<Text> = ["A 408", "B 537", "C 97"]

pub fn draw_three_rooms(tab: BrowserTab) {
  tab.type("Floor plan", "Bare rock")
  tab.type("Length of a walk", "120")
  drag(tab, (140.5, 120.5), (170.5, 120.5))
  drag(tab, (20.5, 20.5), (60.5, 20.5))
  click_at(tab, 160.5, 30.5)
  tab.click("Lift floor")
  drag(tab, (10.5, 20.5), (35.5, 20.5))
  tab.click("Partition")
  drag(tab, (155.5, 110.5), (155.5, 120.5))
  tab.click("Dig")
}

// Digs a room with the keyboard, whose brush begins at (66, 72).
pub fn dig_with_keys(tab: BrowserTab) {
  for key in ["shift+left", "space", "space"] { tab.press_in(css("canvas"), key) }
}

// Each room's letter and true area, from its tag.
pub fn areas_in(tab: BrowserTab) -> List<Text> {
  tab.texts(css(".tag")).map(text => text.cut_text(" mm²").0)
}

// What the Floor plan list shows while it's shut.
pub fn listed(tab: BrowserTab) -> Text { tab.texts(css(".scene option:checked")).join("|") }

pub fn question_in(tab: BrowserTab) -> Text { tab.texts(css(".scene small")).join("|") }

// It leaves open any question or complaint.
pub fn save_as(tab: BrowserTab, name: Str, question: Str = "") {
  tab.click("Save lesson")
  tab.type("Name", name)
  if not question.is_empty() { tab.type("Question (optional)", question) }
  tab.click("Save")
}

// What the Floor plan list has after the ready-made lessons.
pub fn saved_names(tab: BrowserTab) -> List<Text> {
  titles = tab.texts(css(".scene option"))
  titles[(titles.find("Bare rock") else panic("it's always listed")) + 1..]
}

// The address that Copy link gives, without its site.
pub fn copied_link(tab: BrowserTab) -> Text {
  tab.click("Copy link")
  whole = tab.copied() else panic("nothing was copied")
  expect whole.starts_with("http") and whole.size <= 2000 and tab.is_visible("The link is copied.")
  "/#" + (whole.cut_text("/#").1 else panic("it has no lesson"))
}

// Waits until the selected room's card says this of its household.
pub fn wait_until_doing(tab: BrowserTab, words: Str) {
  expect becomes_true(60s, () => tab.has_text(css(".doing"), words))
}

// Lets this much time pass, and then draws a frame.
pub fn look_after(tab: BrowserTab, time: Duration) {
  tab.set_gpu_drawing(false)
  wait(time - 250ms)
  tab.set_gpu_drawing(true)
  wait(250ms)
}

// Where a place on the board is on the canvas, while the whole board is in view.
pub fn on_canvas(tab: BrowserTab, x: F64, y: F64) -> (F64, F64) {
  box = tab.bounding_box(css("canvas"))
  scale = min(box.width / 192.0, box.height / 144.0)
  (box.width / 2.0 + (x - 96.0) * scale, box.height / 2.0 + (y - 72.0) * scale)
}

// Drags the pointer across the board, and over any tags.
pub fn drag(tab: BrowserTab, from: (F64, F64), to: (F64, F64)) {
  (start, end) = (on_canvas(tab, from.0, from.1), on_canvas(tab, to.0, to.1))
  tab.point_at(css(".slab"), start.0, start.1)
  tab.pointer_down()
  tab.point_at(css(".slab"), end.0, end.1)
  tab.pointer_up()
}

pub fn click_at(tab: BrowserTab, x: F64, y: F64) { drag(tab, (x, y), (x, y)) }

// Covers the whole floor of Magic carpets' room A.
pub fn lift_all_of_a(tab: BrowserTab) {
  tab.click("Lift floor")
  for y in [20.0, 27.0, 34.0] { drag(tab, (17.0, y), (49.0, y)) }
}

// Clicks twelve times along each row, 15 mm apart.
pub fn dig_rows(tab: BrowserTab, rows: [F64]) {
  for y in rows {
    for k in 0..12 { click_at(tab, 10.0 + F64(k) * 15.0, y) }
  }
}

pub fn color_at(tab: BrowserTab, x: F64, y: F64) -> TestColor {
  (left, top) = on_canvas(tab, x, y)
  tab.color_at(css("canvas"), left, top)
}

// The colors of 25 places in a square of 4 mm.
pub fn colors_near(tab: BrowserTab, x: F64, y: F64) -> List<TestColor> {
  (left, top) = on_canvas(tab, x - 2.0, y - 2.0)
  step = on_canvas(tab, x - 1.0, y).0 - left
  List.filled_by(
    25,
    k => tab.color_at(css("canvas"), left + F64(k % 5) * step, top + F64(k / 5) * step),
  )
}

// The color is far from any gray, and on the same side of the grays as the household's.
pub fn is_color_of(family: Family, color: TestColor) -> Bool {
  own = hue(Int(family.color >> 16), Int((family.color >> 8) & 255), Int(family.color & 255))
  seen = hue(color.r, color.g, color.b)
  seen.length() > 30 and seen.dot(own) > 0.85 * seen.length() * own.length()
}

fn hue(r: Int, g: Int, b: Int) -> shading.Vec2 {
  shading.vec2(F32(r) - F32(g + b) / 2, F32(g - b) * 0.866)
}

pub fn is_dark(color: TestColor) -> Bool { max(color.r, max(color.g, color.b)) < 45 }
pub fn is_sandstone(color: TestColor) -> Bool { 190 > color.r > color.g > color.b > 45 }

pub fn is_felt(color: TestColor) -> Bool {
  130 > color.b > color.g + 12 and color.g > color.r and color.b > 60
}

pub fn is_chalk(color: TestColor) -> Bool { color.r > color.b > 160 }
pub fn is_pink(color: TestColor) -> Bool { color.r > color.g + 20 and color.b > color.g }
pub fn is_green(color: TestColor) -> Bool { color.g > color.r + 10 and color.g > color.b + 15 }
pub fn is_blue(color: TestColor) -> Bool { color.b > 130 and color.b > color.r + 30 }
pub fn is_glint(color: TestColor) -> Bool { color.r > 245 and color.g > 200 and color.b > 170 }
pub fn is_larva(color: TestColor) -> Bool { color.r > 200 and color.g > 200 }

pub fn is_alarm(color: TestColor) -> Bool {
  color.r > 2 * color.g and color.r > 110 and color.b < color.g + 10
}

pub fn is_white(color: TestColor) -> Bool { min(color.r, min(color.g, color.b)) > 235 }
pub fn is_gold(color: TestColor) -> Bool { color.r > 220 and color.g > 170 and color.b < 100 }
pub fn is_ring(color: TestColor) -> Bool { color.r > 220 and color.g < 100 }
pub fn is_orange(color: TestColor) -> Bool { color.r > color.g + 20 and color.r > color.b + 15 }
