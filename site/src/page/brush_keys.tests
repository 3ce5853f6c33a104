// Drawing with the keyboard alone. The brush starts at (66, 72), in the rock beside the plaza.
import shading { vec2 }
import test_tabs { BrowserTab, css, wait }
import ../helpers/browsers { open_on_bare_rock }
import ../helpers/canvas { click_at }
import ../plan { Brush, Plan, Stroke }

with test_tabs

fn press_all(tab: BrowserTab, keys: [Str]) {
  for key in keys { tab.press(key) }
}

// The board comes just after the toolbar.
fn open_with_keys() -> BrowserTab {
  tab = open_on_bare_rock()
  tab.click("Pause")
  press_all(tab, ["tab", "tab", "tab"])
  expect tab.is_focused(css("canvas"))
  tab
}

test "a room can be dug with the keyboard alone" {
  set_time_limit(6m)
  tab = open_with_keys()
  press_all(tab, ["space", "shift+left", "shift+left", "space"])
  expect tab.count(css(".tag")) == 1
}

fn areas_shown(tab: BrowserTab) -> List<Int> {
  tab.texts(css(".tag")).map(text => text.words().list()[1].to_int() else panic("no area")).sorted()
}

// Each stroke begins where the last left the brush. `moved` is as far as it reaches.
test "each tool leaves what it would if it were dragged the same way" {
  set_time_limit(6m)
  tab = open_with_keys()
  var plan = Plan(), from = vec2(66, 72)
  for (tool, brush, keys, moved) in [
    ("d", Brush.dig, ["shift+left", "shift+left"], vec2(-20, 0)),
    ("w", Brush.partition, ["right", "right"], vec2(2, 0)),
    ("l", Brush.lift, ["shift+right", "left"], vec2(10, 0)),
    ("e", Brush.fill, ["shift+up", "down"], vec2(0, -10)),
  ] {
    press_all(tab, [tool, "space"] + keys + ["space"])
    plan.apply(Stroke { brush, from, to: from + moved })
    expect areas_shown(tab) == plan.chambers().map(cells => cells.size).sorted()
    from += if brush == :lift { moved - vec2(1, 0) } else { moved }
  }

  // Each stroke changed the plan, and is one step to undo.
  for _ in 0..4 {
    expect not areas_shown(tab).is_empty()
    tab.press("ctrl+z")
  }

  expect tab.value("Floor plan") == "bare"
}

test "the brush draws only while it's down, and is lifted when the focus or the pointer takes over" {
  set_time_limit(6m)
  tab = open_with_keys()
  press_all(tab, ["shift+left", "shift+left"])
  expect tab.is_visible(css(".brush-ring")) and tab.value("Floor plan") == "bare"
  expect tab.has_text(css(".hint"), "Space puts it down")
  tab.press("space")
  expect tab.has_text(css(".hint"), "Space lifts it")
  tab.press("tab")
  expect areas_shown(tab) == [88] and not tab.is_visible(css(".brush-ring"))

  tab.focus(css("canvas"))
  press_all(tab, ["shift+up", "shift+up", "shift+up", "space"])
  click_at(tab, 150.0, 30.0)
  expect tab.count(css(".tag")) == 3
}

test "the brush stays in view, at the board's edge and from close by" {
  set_time_limit(6m)
  tab = open_with_keys()
  press_all(tab, ["space", "space"])
  for view_key in ["d", "c"] {
    press_all(tab, [view_key] + ["shift+up"; 9])
    wait(3s)
    (ring, slab) = (tab.bounding_box(css(".brush-ring")), tab.bounding_box(css(".slab")))
    expect (ring.y + ring.height / 2.0 - slab.y).abs() < 2.0
  }
}
