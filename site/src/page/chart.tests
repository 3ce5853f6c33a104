// The histogram, read as a viewer would read it: by the figures along its axis.
import test_tabs { BoundingBox, BrowserTab, css }
import ../looking { drag, open_on_bare_rock, wait_until_doing }

with test_tabs

fn middle_of(box: BoundingBox) -> F64 { box.x + box.width / 2.0 }

// The area that the axis gives for a place that's so many pixels across the window.
fn area_at(tab: BrowserTab, x: F64) -> F64 {
  figures =
    tab.texts(css(".tick")).map(text => text.replace(",", "").to_float() else panic("{text}"))
  places = tab.bounding_boxes(css(".tick")).map(middle_of)
  last = places.size - 1
  figures[0] * (figures[last] / figures[0]).pow((x - places[0]) / (places[last] - places[0]))
}

fn is_at(tab: BrowserTab, x: F64, area: F64) -> Bool { (area_at(tab, x) / area - 1.0).abs() < 0.01 }

fn is_marked(tab: BrowserTab, marker: Str, area: F64) -> Bool {
  line = css(".{marker} line")
  is_at(tab, middle_of(tab.bounding_box(line)), area)
}

// A pixel is allowed for the gap between two bars.
fn covers(tab: BrowserTab, bar: BoundingBox, area: F64) -> Bool {
  area_at(tab, bar.x) <= area <= area_at(tab, bar.x + bar.width + 1.0)
}

test "a room of 16,124 mm² and its scouts' estimates are drawn where they are" {
  set_time_limit(6m)
  tab = open_on_bare_rock()
  for y in 6..=136 by 10 { drag(tab, (6.0, F64(y)), (76.0, F64(y))) }
  for y in 6..=46 by 10 { drag(tab, (6.0, F64(y)), (186.0, F64(y))) }
  wait_until_doing(tab, "voting")
  expect tab.texts(css(".areas dd"))[0] == "16,124 mm²"
  expect is_marked(tab, "truth", 16_124.0)
  bars = tab.bounding_boxes(css(".believers"))
  expect [12_732.0, 25_464.0].all(estimate => bars.any(bar => covers(tab, bar, estimate)))
  expect tab.has_text(css(".chart"), "over 38,400")
}
