// The histogram, read as a viewer would read it: by the figures along its axis.
import test_tabs { BoundingBox, BrowserTab, css }
import ../board
import ../helpers/browsers { open_and_send_to_a, open_on_bare_rock }
import ../helpers/canvas { click_at, drag, lift_all_of_a }
import ../helpers/controls { wait_until_doing }
import ../rooms

fn middle_of(box: BoundingBox) -> F64 { box.x + box.width / 2.0 }

// The area that the axis gives for a place that's so many pixels across the window.
fn area_at(tab: BrowserTab, x: F64) -> F64 {
  figures =
    tab.texts(css(".tick")).map(text => text.replace(",", "").to_float() else panic("{text}"))
  places = tab.bounding_boxes(css(".tick")).map(middle_of)
  last = places.size - 1
  figures[0] * (figures[last] / figures[0]).pow((x - places[0]) / (places[last] - places[0]))
}

fn is_at(tab: BrowserTab, x: F64, area: F64) -> Bool { (area_at(tab, x) / area - 1.0).abs() < 0.01 }

fn is_marked(tab: BrowserTab, marker: Str, area: F64) -> Bool {
  line = css(".{marker} line")
  is_at(tab, middle_of(tab.bounding_box(line)), area)
}

// A pixel is allowed for the gap between two bars.
fn covers(tab: BrowserTab, bar: BoundingBox, area: F64) -> Bool {
  area_at(tab, bar.x) <= area <= area_at(tab, bar.x + bar.width + 1.0)
}

// No words are cut off, or touched by other words, a bar or a marker's line.
fn expect_readable(tab: BrowserTab) {
  chart = tab.bounding_box(css(".chart"))
  (words, shapes) =
    (tab.bounding_boxes(css(".chart text")), tab.bounding_boxes(css(".chart :is(rect, g line)")))
  for k, box in words {
    expect chart.x - 1.0 <= box.x and box.x + box.width <= chart.x + chart.width + 1.0
    expect chart.y - 1.0 <= box.y and box.y + box.height <= chart.y + chart.height + 1.0
    expect box.height >= 11.0 and not (words[..k] + shapes).any(other => other.overlaps(box))
  }
}

// `beyond` has the labels of the bars that are off the scale.
fn expect_scale(tab: BrowserTab, low: F64, high: Int, beyond: List<Text>) {
  axis = tab.bounding_box(css(".axis"))
  expect is_at(tab, axis.x, low) and is_at(tab, axis.x + axis.width, F64(high))
  expect tab.has_text(css(".range"), " to {high.with_commas()} mm²")
  expect tab.texts(css(".beyond")) == beyond
  if not beyond.is_empty() {
    expect tab.bounding_boxes(css(".beyond rect")).all(box => {
      box.x > axis.x + axis.width + 6.0 or box.x + box.width < axis.x - 6.0
    })
  }

  // If the bars hold all 321 scouts, each is a whole number of 321sts of their total height.
  heights = tab.bounding_boxes(css(".believers, .doubters")).map(bar => bar.height)
  scouts = heights.map(height => height * 321.0 / heights.sum())
  expect scouts.all(count => (count - count.round()).abs() < 0.02)
  expect_readable(tab)
}

test "a room of 16,124 mm² and its scouts' estimates are drawn where they are" with test_tabs {
  set_time_limit(6m)
  tab = open_on_bare_rock()
  for y in 6..=136 by 10 { drag(tab, (6.0, F64(y)), (76.0, F64(y))) }
  for y in 6..=46 by 10 { drag(tab, (6.0, F64(y)), (186.0, F64(y))) }
  wait_until_doing(tab, "voting")
  expect tab.texts(css(".areas dd"))[0] == "16,124 mm²"
  expect_scale(tab, 75.0, 38_400, ["over 38,400"])
  expect is_marked(tab, "truth", 16_124.0) and is_marked(tab, "need", 240.0)
  bars = tab.bounding_boxes(css(".believers"))
  expect [12_732.0, 25_464.0].all(estimate => bars.any(bar => covers(tab, bar, estimate)))
  expect not bars.any(bar => covers(tab, bar, 16_124.0))
}

test "with the whole floor lifted, every scout is in one bar at 50,929" with test_tabs {
  set_time_limit(6m)
  tab = open_and_send_to_a(:poppy)
  wait_until_doing(tab, "Poppy's scouts are on their first walk")
  lift_all_of_a(tab)
  wait_until_doing(tab, "voting")
  expect tab.texts(css(".areas dd")) == ["504 mm²", "50,929 mm²"]
  expect_scale(tab, 75.0, 153_600, [])
  [bar] = tab.bounding_boxes(css(".chart rect")) else panic("there should be one bar")
  expect covers(tab, bar, 50_929.0)
  expect tab.texts(css(".chart g text")) == ["true area 504", "Poppy needs 760"]
  expect is_marked(tab, "truth", 504.0) and is_marked(tab, "need", 760.0)
}

test "a room of one click has a scale that begins at 37.5" with test_tabs {
  set_time_limit(6m)
  tab = open_on_bare_rock()
  click_at(tab, 40.0, 40.0)
  wait_until_doing(tab, "voting")
  expect tab.texts(css(".areas dd")) == ["90 mm²", "83 mm²"]
  expect_scale(tab, 37.5, 9600, [])
  expect tab.texts(css(".range")) == ["from 37.5 to 9,600 mm²"]
  expect is_marked(tab, "truth", 90.0) and is_marked(tab, "need", 240.0)
}

test "an ordinary room keeps the usual scale" with test_tabs {
  set_time_limit(6m)
  tab = open_and_send_to_a(:poppy)
  wait_until_doing(tab, "Poppy's scouts are in camp, voting")
  expect_scale(tab, 75.0, 9600, [])
  expect tab.texts(css(".tick")) == ["100", "200", "400", "800", "1,600", "3,200", "6,400"]
  expect is_marked(tab, "truth", 504.0) and is_marked(tab, "need", 760.0)
}

test "short walks in a small room leave estimates under the scale" with test_tabs {
  set_time_limit(6m)
  tab = open_on_bare_rock()
  tab.type("Length of a walk", "40")
  drag(tab, (40.0, 40.0), (49.0, 40.0))
  wait_until_doing(tab, "voting")
  expect_scale(tab, 75.0, 9600, ["under 75"])
}

test "the longest scale can be read, even on a phone" with test_tabs {
  set_time_limit(6m)
  tab = open_on_bare_rock()
  tab.type("Length of a walk", "300")
  click_at(tab, 1.0, 72.0)
  tab.click("Send Foxglove")
  tab.click("Lift floor")
  for y in [68.0, 72.0, 76.0] { click_at(tab, 4.0, y) }
  wait_until_doing(tab, "first walk")
  wait_until_doing(tab, "second walk")
  wait_until_doing(tab, "voting")
  expect_scale(tab, 9.375, 307_200, [])
  tab.resize(390, 800)
  expect_scale(tab, 9.375, 307_200, [])
  expect is_marked(tab, "need", 1120.0)
}

type Area = Int where rooms.least_area <= it <= board.cell_count

// From its left edge to its right.
fn span_of(marker: Marker) -> (F64, F64) {
  reach = label_gap + width_of(marker.label)
  if marker.is_left { (marker.x - reach, marker.x) } else { (marker.x, marker.x + reach) }
}

fn expect_clear_markers(area: Area, family: Family, scale: Scale) {
  (truth, need) = markers_for(area, family, scale)
  expect truth.is_upper != need.is_upper
  (upper, lower) = if truth.is_upper { (truth, need) } else { (need, truth) }
  expect not (span_of(lower).0 < upper.x < span_of(lower).1)
  for marker in [truth, need] {
    expect 0.0 < marker.x < width
    expect -margin <= span_of(marker).0 and span_of(marker).1 <= width + margin
  }
}

test "the two longest labels keep clear, where each is near its own end" {
  expect_clear_markers(20_758, :foxglove, Scale(20_758, 50_929))
}

// Each median that's tried gives one of the ends that a scale can have.
test "on every scale, the labels and the figures keep clear of each other" (
  area: Area,
  family: Family,
) {
  for median in List.filled_by(17, k => min(2.pow(k + 1), 114_591)) {
    scale = Scale(area, median)
    expect_clear_markers(area, family, scale)
    var taken = 0.0
    for tick in ticks_on(scale) {
      (x, reach) = (x_of(tick, scale), width_of(figure(tick)) / 2.0)
      expect taken <= x - reach and x + reach <= width
      taken = x + reach + 4.0
    }

    expect ticks_on(scale).size >= 4
  }
}
