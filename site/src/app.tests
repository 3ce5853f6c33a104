import test_tabs { BrowserTab, TestColor, css, open_blank_tab, open_tab, wait }

with test_tabs

fn open_with_gpu() -> BrowserTab {
  tab = open_blank_tab()
  tab.add_gpu()
  tab.resize(768, 576)
  tab.visit("/")
  wait(50ms)
  tab
}

// The color that's drawn at a place on the board.
fn color_at(tab: BrowserTab, x: F64, y: F64) -> TestColor {
  tab.color_at(css("canvas"), x * 4.0, y * 4.0)
}

fn is_dark(color: TestColor) -> Bool { max(color.r, max(color.g, color.b)) < 45 }
fn is_sandstone(color: TestColor) -> Bool { 190 > color.r > color.g > color.b > 50 }
fn is_felt(color: TestColor) -> Bool { 130 > color.b > color.r + 20 }
fn is_chalk(color: TestColor) -> Bool { color.r > color.b > 160 }

test "the rock, the rooms, the mats and the partitions are drawn where they are" {
  set_time_limit(2m)
  tab = open_with_gpu()
  expect is_sandstone(color_at(tab, 70.0, 8.0)) and is_dark(color_at(tab, 33.0, 27.0))
  expect is_felt(color_at(tab, 96.0, 30.0)) and is_dark(color_at(tab, 96.0, 20.0))
  expect is_chalk(color_at(tab, 154.0, 120.0)) and is_dark(color_at(tab, 158.5, 120.0))
}

test "a browser with no GPU is told so" {
  tab = open_tab("/")
  expect tab.is_visible("This page needs WebGPU.")
}
