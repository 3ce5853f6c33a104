// Opening the page in a tab.
import test_tabs { BrowserTab, open_blank_tab, wait }
import ../family { Family }
import ./canvas { drag }
import ./controls { pause }

// Drawing in software is slow, so the tab has few frames, and draws only when it's looked at.
pub fn open_with_gpu(has_touch_screen: Bool = false) -> BrowserTab {
  tab = open_blank_tab()
  if has_touch_screen { tab.add_touch_screen() }
  tab.add_gpu()
  tab.resize(1140, 670)
  tab.set_frame_rate(4)
  tab.set_gpu_drawing(false)
  tab.visit("/")
  tab
}

// It can't be drawn on with the pointer, but it's much quicker.
pub fn open_without_gpu(address: Str = "/", browser: Str = "tab") -> BrowserTab {
  tab = open_blank_tab(browser: browser)
  tab.set_frame_rate(4)
  tab.visit(address)
  tab
}

// Nothing moves in it, so that it's quick.
pub fn open_paused(address: Str = "/", browser: Str = "tab") -> BrowserTab {
  tab = open_blank_tab(browser: browser)
  tab.add_gpu()
  tab.resize(1280, 720)
  tab.set_frame_rate(4)
  tab.set_gpu_drawing(false)
  tab.visit(address)
  pause(tab)
  tab
}

// ## On another plan

// The world is running, and the first screen's ants are still leaving.
pub fn open_on(
  plan: Str,
  width: Int = 1280,
  height: Int = 720,
  has_touch_screen: Bool = false,
) -> BrowserTab {
  tab = open_with_gpu(has_touch_screen: has_touch_screen)
  tab.resize(width, height)
  tab.type("Floor plan", plan)
  tab
}

// It waits until those ants are out of the way.
pub fn open_on_bare_rock(width: Int = 1280, height: Int = 720) -> BrowserTab {
  tab = open_on("Bare rock", width: width, height: height)
  wait(6s)
  tab
}

// After the reload, Clover sets out for A.
pub fn open_on_one_room() -> BrowserTab {
  tab = open_paused()
  tab.type("Floor plan", "Bare rock")
  drag(tab, (20.5, 20.5), (60.5, 20.5))
  tab.reload()
  expect tab.is_visible("A 537 mm²")
  tab
}

// Room A of Magic carpets is 504 mm², and has no mats.
pub fn open_and_send_to_a(family: Family) -> BrowserTab {
  tab = open_on("Magic carpets")
  tab.click("A 504 mm²")
  tab.click("Send {family.title}")
  tab
}
