// Drawing with the keyboard alone. The brush starts at (66, 72), in the rock beside the plaza.
import test_tabs { BrowserTab, css, wait }
import ../looking { open_on_bare_rock }

with test_tabs

fn press_all(tab: BrowserTab, keys: [Str]) {
  for key in keys { tab.press(key) }
}

// The board comes just after the toolbar.
fn open_with_keys() -> BrowserTab {
  tab = open_on_bare_rock()
  tab.click("Pause")
  press_all(tab, ["tab", "tab", "tab"])
  expect tab.is_focused(css("canvas"))
  tab
}

test "a room can be dug with the keyboard alone" {
  set_time_limit(6m)
  tab = open_with_keys()
  press_all(tab, ["space", "shift+left", "shift+left", "space"])
  expect tab.count(css(".tag")) == 1
}
