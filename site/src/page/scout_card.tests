import test_tabs { css }
import ../helpers/browsers { open_on_one_room }
import ../helpers/canvas { drag }
import ../helpers/controls { pause, wait_until_doing }

with test_tabs

test "a scout who crosses nothing counts a half, and Follow another comes round to the first" {
  set_time_limit(6m)
  tab = open_on_one_room()
  pause(tab)
  tab.click("Lift floor")
  for y in [17.5, 23.5] { drag(tab, (14.5, y), (66.5, y)) }
  tab.click("Play")
  wait_until_doing(tab, "voting")
  tab.click("Pause")
  expect tab.is_visible("Scout 300")
  expect tab.texts(css(".fraction > span")) == ["2 × 200 mm × 200 mm", "π × ½ (for none)"]
  expect tab.has_text(css(".answer"), "≈ 50,929 mm²") and tab.is_visible("She votes yes.")

  for _ in 0..21 { tab.click("Follow another") }
  expect tab.is_visible("Scout 321")
  tab.click("Follow another")
  expect tab.is_visible("Scout 1")
}
