// How the picture shows the edges of the slab.
import test_tabs
import ./looking { color_at, dig_rows, is_dark, look_after, open_on_bare_rock }

with test_tabs

test "a tunnel along the slab's left or right edge has rock beyond it" {
  set_time_limit(6m)
  tab = open_on_bare_rock()
  tab.click("Pause")
  dig_rows(tab, [10.0, 25.0, 130.0])
  look_after(tab, 500ms)
  for y in [15.0, 20.0, 25.0] {
    expect is_dark(color_at(tab, 0.5, y)) and is_dark(color_at(tab, 191.5, y))
    expect [-6.0, -2.0, 194.0, 198.0].all(x => not is_dark(color_at(tab, x, y)))
  }
}
