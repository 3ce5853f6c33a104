// How the picture shows rooms that are small, or crowded together.
import test_tabs { BrowserTab, TestColor }
import ./family { Family }
import ./looking {
  click_at, colors_near, is_color_of, is_white, look_after, open_on_bare_rock, wait_until_doing,
}

with test_tabs

fn expect_colored_and_sparkling(colors: [TestColor], family: Family) {
  expect colors.count(color => is_color_of(family, color)) * 2 > colors.size
  expect 0 < colors.count(is_white) * 5 < colors.size
}

fn colors_in_disc(tab: BrowserTab, x: F64, y: F64) -> List<TestColor> {
  colors_near(tab, x - 1.3, y - 1.3) + colors_near(tab, x + 1.2, y + 1.2)
}

// Room B is selected, so it also has the followed scout's walks drawn over it.
test "a room of one click keeps its household's color during the second walk, and sparkles" {
  set_time_limit(6m)
  tab = open_on_bare_rock()
  click_at(tab, 40.0, 40.0)
  click_at(tab, 58.0, 40.0)
  wait_until_doing(tab, "second walk")
  look_after(tab, 9s)
  expect_colored_and_sparkling(colors_in_disc(tab, 40.0, 40.0), :clover)
  expect_colored_and_sparkling(colors_in_disc(tab, 58.0, 40.0), :iris)
}
