// Lifting the floor, as the viewer sees it. What that does to a survey is in ../mats.tests.
import test_tabs { BrowserTab, css, wait }
import ../helpers/browsers { open_on_one_room }
import ../helpers/canvas { drag }
import ../helpers/controls { areas_in, listed, pause, wait_until_doing }
import ../helpers/looking { colors_near, is_green, is_sandstone, look_after }
import ../helpers/notebook_rows { notebook_in }

with test_tabs

fn lift_left_end(tab: BrowserTab) {
  tab.click("Lift floor")
  drag(tab, (20.5, 20.5), (35.5, 20.5))
}

test "going over a mat again lifts its trails at once, and changes neither the line nor Undo" {
  set_time_limit(10m)
  tab = open_on_one_room()
  pause(tab)
  lift_left_end(tab)
  tab.click("Play")
  wait(12s)
  if each(true, false) {
    tab.click("Pause")
    look_after(tab, 500ms)
    expect colors_near(tab, 30.0, 20.5).count(is_green) > 20
    expect colors_near(tab, 30.0, 12.0).all(is_sandstone)
    lift_left_end(tab)
    tab.click("Play")

    // They rise over the rock, though the scouts are still on their first walk.
    look_after(tab, 1s)
    expect not colors_near(tab, 30.0, 12.0).all(is_sandstone)
    expect tab.has_text(css(".doing"), "Clover's scouts are on their first walk")
    tab.set_gpu_drawing(false)
  }

  wait_until_doing(tab, "voting")
  [row] = notebook_in(tab) else panic("there should be one line")
  expect (row.area, row.median, row.mats) == (537, 748, 38)
  expect row.outcome == "Rightly chose it" and row.note == ""
  tab.click("Undo")
  tab.click("Undo")
  expect listed(tab) == "Bare rock" and areas_in(tab).is_empty()
}
