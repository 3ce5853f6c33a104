// How the picture shows the edges of the slab.
import test_tabs
import ./helpers/browsers { open_on_bare_rock }
import ./helpers/canvas { dig_rows, drag }
import ./helpers/looking { color_at, is_dark, look_after }

with test_tabs

test "a tunnel along the slab's left or right edge has rock beyond it" {
  set_time_limit(15m)
  tab = open_on_bare_rock()
  tab.click("Pause")
  dig_rows(tab, [10.0, 25.0, 130.0])
  look_after(tab, 500ms)
  for y in [15.0, 20.0, 25.0] {
    expect is_dark(color_at(tab, 0.5, y)) and is_dark(color_at(tab, 191.5, y))
    expect [-6.0, -2.0, 194.0, 198.0].all(x => not is_dark(color_at(tab, x, y)))
  }
}

// Places 5 mm outside the slab, along its sides or along its top and bottom.
fn places_beyond(is_wide: Bool) -> List<(F64, F64)> {
  List.filled_by(48, k => {
    (along, is_near) = (F64(k / 2) + 0.5, k % 2 == 0)
    if is_wide {
      (if is_near { -5.0 } else { 197.0 }, along * 6.0)
    } else {
      (along * 8.0, if is_near { -5.0 } else { 149.0 })
    }
  })
}

// A wide window has margins at the sides, and a tall one above and below.
test "nothing that's dug changes the picture beyond any edge of the slab" {
  set_time_limit(15m)
  is_wide = each(true, false)
  tab = if is_wide { open_on_bare_rock() } else { open_on_bare_rock(1000, 720) }
  tab.click("Pause")
  look_after(tab, 500ms)
  bare = places_beyond(is_wide).map(((x, y)) => color_at(tab, x, y))

  // Rooms touch each edge, and tunnels go around the ends of the rows.
  tab.set_gpu_drawing(false)
  dig_rows(tab, [10.0, 25.0])
  drag(tab, (0.5, 72.0), (0.5, 143.0))
  drag(tab, (60.0, 143.0), (192.0, 143.0))
  drag(tab, (191.5, 125.0), (191.5, 80.0))
  look_after(tab, 500ms)
  expect places_beyond(is_wide).map(((x, y)) => color_at(tab, x, y)) == bare
}
