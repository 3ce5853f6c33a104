// The rooms' tags, and what the pointer does on them.
import shading { Vec2, vec2 }
import test_tabs { BrowserTab, css, wait }
import ../helpers/browsers { open_on, open_on_bare_rock, open_with_gpu }
import ../helpers/canvas { click_at, dig_rows, drag, lens_on, point_at }
import ../helpers/controls { pause }
import ../plan { Brush, Stroke }
import ../scenes { Scene }

with test_tabs

fn is_on_tag(tab: BrowserTab, text: Str, x: F64, y: F64) -> Bool {
  (tag, canvas) = (tab.bounding_box(css(".tag", text: text)), tab.bounding_box(css("canvas")))
  (left, top) = lens_on(tab).pixel_at(x, y)
  0.0 < canvas.x + left - tag.x < tag.width and 0.0 < canvas.y + top - tag.y < tag.height
}

test "a partition can begin on a room's tag" {
  set_time_limit(6m)
  tab = open_on("Magic carpets")
  pause(tab)
  tab.click("Partition")
  expect is_on_tag(tab, "A 504 mm²", 33.0, 15.0)
  drag(tab, (33.0, 15.0), (33.0, 39.0))
  expect tab.texts(css(".tag")).filter(text => not text.contains("504"))
    == ["A 234 mm²", "I 234 mm²"]
}

// Puts a finger or the pointer down at the first of these places, and lifts it at the last.
fn touch(tab: BrowserTab, is_finger: Bool, way: [(F64, F64)]) {
  for k, (x, y) in way.map(((x, y)) => lens_on(tab).pixel_at(x, y)) {
    if not is_finger {
      tab.point_at(css(".slab"), x, y)
      if k == 0 { tab.pointer_down() }
    } else if k == 0 {
      tab.finger_down(css(".slab"), x, y)
    } else {
      tab.finger_move(css(".slab"), x, y)
    }
  }

  if is_finger { tab.finger_up() } else { tab.pointer_up() }
}

// A millimeter is two pixels here, and the shovel would reach the partitions on either side.
test "on a phone, a tap in the maze selects it and digs nothing, though the finger slips a pixel" {
  set_time_limit(6m)
  tab = open_with_gpu(has_touch_screen: true)
  tab.resize(390, 800)
  wait(500ms)
  touch(tab, true, [(157.0, 120.0), (157.5, 120.5)])
  expect tab.is_visible("Room H") and tab.texts(css(".areas dd"))[0] == "1,188 mm²"
}

// A second click in the same place has nothing left to change, so it mustn't add a step to undo.
// Room B has both mats and bare floor there.
test "with any tool, a click that slips four pixels does just what a steady one does" {
  set_time_limit(10m)
  (is_finger, width, height) = each((true, 390, 800), (false, 1280, 720))
  tab = open_with_gpu(has_touch_screen: is_finger)
  tab.resize(width, height)
  tab.click("Pause")
  wait(500ms)
  slip = 4.0 / lens_on(tab).scale
  (x, y) = snapped(tab, 99.0, 25.0)
  for tool in ["Dig", "Partition", "Lift floor", "Fill"] {
    tab.click(tool)
    touch(tab, is_finger, [(x, y)])
    expect tab.is_disabled("Undo") == (tool == "Dig")
    touch(tab, is_finger, [(x, y), (x + slip, y), (x, y - slip)])
    if tool != "Dig" { tab.click("Undo") }
    expect tab.is_disabled("Undo")
  }
}

// The place on the board of the nearest whole pixel, which is all that a test's pointer can reach.
fn snapped(tab: BrowserTab, x: F64, y: F64) -> (F64, F64) {
  (canvas, lens) = (tab.bounding_box(css("canvas")), lens_on(tab))
  (left, top) = lens.pixel_at(x, y)
  (in_x, in_y) = (canvas.x + left, canvas.y + top)
  (x + (in_x.round() - in_x) / lens.scale, y + (in_y.round() - in_y) / lens.scale)
}

fn to_place(pair: (F64, F64)) -> Vec2 { vec2(F32(pair.0), F32(pair.1)) }

// Each is tried above room B and below room G, which are selected by turns.
test "with any tool, a click on a tag only selects, and a drag from it draws from its very start" {
  set_time_limit(10m)
  is_finger = each(false, true)
  tab = open_on("Magic carpets", has_touch_screen: is_finger)
  pause(tab)
  for k, brush in Brush.all {
    tab.click(["Dig", "Partition", "Lift floor", "Fill"][k])
    for (letter, start, end) in [("B", 13.0, 22.0), ("G", 134.0, 125.0)] {
      expect is_on_tag(tab, "{letter} 504 mm²", 92.2, start)

      // A hand isn't quite steady.
      touch(tab, is_finger, [(92.2, start), (92.9, start)])
      expect tab.is_visible("Room {letter}") and tab.value("Floor plan") == "carpets"

      way = [start, (start + end) / 2.0, end].map(y => snapped(tab, 92.2, y))
      touch(tab, is_finger, way)
      var plan = Scene.carpets.plan()
      plan.apply(Stroke { brush, from: to_place(way[0]), to: to_place(way[2]) })
      area = plan.chambers().map(cells => cells.size).first_where(size => size != 504) else 504
      expect tab.is_visible("{letter} {area} mm²") and tab.value("Floor plan") == ""
      tab.type("Floor plan", "Magic carpets")
    }
  }
}

fn expect_tags_apart(tab: BrowserTab) {
  (boxes, slab) = (tab.bounding_boxes(css(".tag")), tab.bounding_box(css(".slab")))
  for k, box in boxes {
    expect not boxes[..k].any(other => other.overlaps(box))
    expect 0.0 <= box.x - slab.x <= slab.width - box.width
    expect 0.0 <= box.y - slab.y <= slab.height - box.height
  }
}

test "the tags of two small rooms side by side can both be read whole" {
  set_time_limit(6m)
  tab = open_on_bare_rock()
  click_at(tab, 40.0, 40.0)
  click_at(tab, 58.0, 40.0)
  wait(40s)
  expect tab.texts(css(".tag")).map(text => text.cut_text(" seems ").0) == ["A 90 mm²", "B 88 mm²"]
  expect tab.texts(css(".tag")).all(text => text.contains(" seems "))
  expect_tags_apart(tab)
}

fn expect_selected_tag_whole(tab: BrowserTab) {
  letter = tab.texts(css(".room h2"))[0].cut(' ').1 else panic("no room is selected")
  area = tab.texts(css(".areas dd"))[0].cut(' ').0
  expect tab.texts(css(`.tag[aria-pressed="true"]`))[0].starts_with("{letter} {area}")
}

// There's a row, a column, and a room in each of two corners. The column's middle comes last, or on
// a phone its tag would take the next click.
const crowd: List<(F64, F64)> = [
  (5.0, 5.0), (40.0, 40.0), (53.0, 40.0), (66.0, 40.0), (79.0, 40.0), (160.0, 62.0), (160.0, 88.0),
  (160.0, 75.0), (188.0, 140.0),
]

test "in any window, no tag covers another, and the selected one is whole" {
  set_time_limit(15m)
  (width, height) = each((1280, 720), (390, 800), (1920, 1080))
  tab = open_on_bare_rock(width, height)
  tab.type("Length of a walk", "40")
  for (x, y) in crowd { click_at(tab, x, y) }
  wait(30s)
  tab.click("Pause")
  expect tab.count(css(".tag")) == crowd.size
  for (x, y) in crowd {
    click_at(tab, x, y)
    wait(500ms)
    expect_tags_apart(tab)
    expect_selected_tag_whole(tab)
  }
}

test "with as many rooms as there can be, the tags still keep apart" {
  set_time_limit(15m)
  tab = open_on_bare_rock()
  tab.click("Pause")
  dig_rows(tab, [10.0, 25.0, 130.0])
  for x in [175.0, 10.0, 25.0, 40.0] {
    for y in [10.0, 25.0] {
      click_at(tab, x, y)
      wait(500ms)
      expect tab.count(css(".tag")) == 26
      expect_tags_apart(tab)
      expect_selected_tag_whole(tab)
    }
  }
}

// It digs a ninth room, and doesn't let go.
fn press_in_rock(tab: BrowserTab) {
  point_at(tab, (66.0, 134.0))
  tab.pointer_down()
}

test "a plan that's been dug in is your own, though Redo was pressed with the brush down" {
  set_time_limit(6m)
  tab = open_on("Magic carpets")
  pause(tab)
  press_in_rock(tab)
  tab.press("ctrl+shift+z")
  tab.pointer_up()
  expect tab.count(css(".tag")) == 9 and tab.value("Floor plan") == ""
}

test "the lesson that was picked is named just while its plan is on the board" {
  set_time_limit(10m)
  tab = open_on("Magic carpets")
  pause(tab)
  (undo, redo) = ("ctrl+z", "ctrl+shift+z")
  for keys in [[undo, redo], [redo, undo], [undo, undo], [redo, redo]] {
    for is_held in [true, false] {
      press_in_rock(tab)
      if not is_held { tab.pointer_up() }
      for key in keys {
        tab.press(key)
        tags = tab.texts(css(".tag"))
        expect tab.value("Floor plan") == match (tags.size, tags.all(tag => tag.contains("504"))) {
          (0, _) => "bare"
          (8, true) => "carpets"
          (8, false) => "gallery"
          else => ""
        }
      }

      if is_held { tab.pointer_up() }
      tab.type("Floor plan", "Bare rock")
      tab.type("Floor plan", "Magic carpets")
    }
  }
}

test "a reload keeps a drawing, even one that only Undo still has, so the browser doesn't ask" {
  set_time_limit(6m)
  tab = open_on("Magic carpets")
  pause(tab)
  click_at(tab, 66.0, 134.0)
  is_off_the_board = each(false, true)
  if is_off_the_board { tab.type("Floor plan", "Bare rock") }
  tab.reload()
  if is_off_the_board { tab.click("Undo") }
  expect tab.browser_messages() == [] and tab.count(css(".tag")) == 9
}
