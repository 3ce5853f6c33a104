// The example in README.md, step by step.
import test_tabs { BrowserTab, css, wait }
import ./helpers/browsers { open_with_gpu }
import ./helpers/controls { wait_until_doing }
import ./helpers/notebook_rows { notebook_in }

with test_tabs

fn press_on_board(tab: BrowserTab, keys: [Str]) {
  for _ in 0..30 {
    if tab.has_text(css(".hint"), "Arrows move the brush") { break }
    tab.press("tab")
  }

  for key in keys { tab.press(key) }
}

test "a room is measured, its floor is lifted and Clover is fooled, however long the reader takes" {
  set_time_limit(6m)
  dawdle = each(1s, 50s)
  tab = open_with_gpu()
  tab.resize(1280, 720)
  tab.type("Floor plan", "Bare rock")
  wait(dawdle)
  press_on_board(tab, ["shift+left", "shift+left", "space", "shift+left", "space"])
  expect tab.is_visible("A 208 mm²")

  tab.reload()
  wait_until_doing(tab, "voting")
  expect tab.texts(css(".areas dd")) == ["208 mm²", "203 mm²"]
  expect tab.texts(css(".verdict"))
    == ["In the last vote, 14 of 321 believed that Clover would fit. The rest were right."]
  wait(dawdle)

  press_on_board(tab, ["l", "shift+left", "shift+left", "shift+left", "space", "space"])
  tab.reload()
  wait_until_doing(tab, "Clover has moved in.")
  expect tab.texts(css(".areas dd")) == ["208 mm²", "299 mm²"]
  expect tab.texts(css(".verdict")) == [
    "In the last vote, 266 of 321 believed that Clover would fit. They were wrong, and 8 ants had no room.",
  ]
  expect notebook_in(tab)
      .filter(row => row.household == "Clover" and row.plan == "Your own")
      .map(row => "{row.area} {row.median} {row.mats} {row.outcome}")
    == ["208 203 0 Rightly refused it", "208 299 29 Fooled into it"]
}
