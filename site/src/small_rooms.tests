// How the picture shows rooms that are small, or crowded together.
import shading { vec2 }
import test_tabs { BrowserTab, TestColor, wait }
import ./board
import ./family { Family }
import ./helpers/browsers { open_on_bare_rock }
import ./helpers/canvas { click_at, drag }
import ./helpers/controls { wait_until_doing }
import ./helpers/looking { color_at, colors_near, is_color_of, is_white, look_after }
import ./plan { Plan, Stroke }

with test_tabs

fn expect_colored_and_sparkling(colors: [TestColor], family: Family) {
  expect colors.count(color => is_color_of(family, color)) * 2 > colors.size
  expect 0 < colors.count(is_white) * 5 < colors.size
}

fn colors_in_disc(tab: BrowserTab, x: F64, y: F64) -> List<TestColor> {
  colors_near(tab, x - 1.3, y - 1.3) + colors_near(tab, x + 1.2, y + 1.2)
}

// Room B is selected, so it also has the followed scout's walks drawn over it.
test "a room of one click keeps its household's color during the second walk, and sparkles" {
  set_time_limit(6m)
  tab = open_on_bare_rock()
  click_at(tab, 40.0, 40.0)
  click_at(tab, 58.0, 40.0)
  wait_until_doing(tab, "second walk")
  look_after(tab, 9s)
  expect_colored_and_sparkling(colors_in_disc(tab, 40.0, 40.0), :clover)
  expect_colored_and_sparkling(colors_in_disc(tab, 58.0, 40.0), :iris)
}

// Drags of the shovel that make rooms of about 30, 90, 155, 255 and 355 mm².
const digs: List<((F64, F64), (F64, F64))> = [
  ((1.0, 72.0), (1.0, 72.0)),
  ((60.0, 40.0), (60.0, 40.0)),
  ((125.0, 35.0), (131.0, 35.0)),
  ((50.0, 105.0), (65.0, 105.0)),
  ((125.0, 108.0), (149.0, 108.0)),
]

// The colors of 100 places that are spread over the floor that a drag has dug.
fn colors_dug_by(tab: BrowserTab, from: (F64, F64), to: (F64, F64)) -> List<TestColor> {
  var plan = Plan()
  plan.apply(Stroke {
    brush: :dig,
    from: vec2(F32(from.0), F32(from.1)),
    to: vec2(F32(to.0), F32(to.1)),
  })

  cells = plan.chambers()[0]
  List.filled_by(100, k => {
    place = board.middle_of(cells[k * cells.size / 100]) + vec2(F32(k % 3 - 1) * 0.3, 0)
    color_at(tab, F64(place.x), F64(place.y))
  })
}

// The longest walks make the most crossings, and the selected room has the most drawn on it.
test "rooms of every small size keep their colors and sparkle, even when selected" {
  set_time_limit(15m)
  tab = open_on_bare_rock()
  tab.type("Length of a walk", each("200", "300"))
  for (from, to) in digs { drag(tab, from, to) }
  wait_until_doing(tab, "second walk")
  wait(9s)
  tab.click("Pause")
  for k, (from, to) in digs {
    click_at(tab, from.0 + 2.0, from.1)
    look_after(tab, 250ms)
    expect_colored_and_sparkling(colors_dug_by(tab, from, to), Family.all[k])
  }
}
