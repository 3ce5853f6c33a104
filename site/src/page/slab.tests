// The rooms' tags, and what the pointer does on them.
import test_tabs { BrowserTab, css, wait }
import ../looking { click_at, drag, on_canvas, open_with_gpu }

with test_tabs

fn open_carpets() -> BrowserTab {
  tab = open_with_gpu()
  tab.click("Pause")
  tab.type("Floor plan", "Magic carpets")
  wait(500ms)
  tab
}

fn is_on_tag(tab: BrowserTab, text: Str, x: F64, y: F64) -> Bool {
  (tag, canvas) = (tab.bounding_box(css(".tag", text: text)), tab.bounding_box(css("canvas")))
  (left, top) = on_canvas(tab, x, y)
  0.0 < canvas.x + left - tag.x < tag.width and 0.0 < canvas.y + top - tag.y < tag.height
}

test "a partition can begin on a room's tag" {
  set_time_limit(6m)
  tab = open_carpets()
  tab.click("Partition")
  expect is_on_tag(tab, "A 504 mm²", 33.0, 15.0)
  drag(tab, (33.0, 15.0), (33.0, 39.0))
  expect tab.texts(css(".tag")).filter(text => not text.contains("504"))
    == ["A 234 mm²", "I 234 mm²"]
}
