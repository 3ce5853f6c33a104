// Moving the slider while the scouts are out.
import test_tabs { BrowserTab, TestColor, css, wait }
import ../helpers/browsers { open_on_one_room, open_paused, open_without_gpu }
import ../helpers/controls { copied_link, listed, pick_and_reload, save_as, wait_until_doing }
import ../helpers/looking { colors_near, is_dark, look_after }
import ../helpers/notebook_rows { Row, downloaded_from, notebook_in }

with test_tabs

fn slide(tab: BrowserTab, walk: Int) { tab.type("Length of a walk", "{walk}") }

// Waits until the notebook has this many lines, and returns them.
fn first_rows(tab: BrowserTab, count: Size) -> List<Row> {
  for _ in 0..30 {
    found = notebook_in(tab)
    if found.size >= count { return found[..count] }
    wait(4s)
  }

  panic("the lines never came")
}

// There's one line for each of A to G, with this length. Returns them in that order.
fn expect_seven(lines: [Row], walk: Int) -> List<Row> {
  by_room = lines.sorted_by(row => row.room[..])
  expect by_room.map(row => row.room[..]).join("") == "ABCDEFG"
  expect by_room.all(row => row.walk == walk and row.note == "")
  expect 429 <= by_room[0].median <= 579
  by_room
}

fn sum_in(tab: BrowserTab) -> List<Text> { tab.texts(css(".sum .first, .sum .second")) }

fn floor_of_a(tab: BrowserTab) -> List<TestColor> {
  [22.0, 28.0, 38.0, 44.0].flat_map(x => colors_near(tab, x, 27.0))
}

test "walks that are made longer in a pause go on from where they were" {
  set_time_limit(10m)
  tab = open_paused()
  pick_and_reload(tab, "Magic carpets")
  tab.click("A 504 mm²")
  wait(6s)
  tab.click("Pause")
  look_after(tab, 2s)
  (sum, floor) = (sum_in(tab), floor_of_a(tab))
  walked = sum[0].cut(' ').0.to_int() else panic("she should have a sum")
  expect 10 <= walked <= 40 and floor.count(is_dark) < 50

  slide(tab, 300)
  look_after(tab, 1s)
  expect tab.is_visible("Walks: 300 mm") and sum_in(tab) == sum and floor_of_a(tab) == floor

  tab.click("Play")
  look_after(tab, 500ms)
  expect sum_in(tab) == ["{walked + 10} mm", "0 mm"]
  expect floor_of_a(tab).count(is_dark) <= floor.count(is_dark)
  tab.set_gpu_drawing(false)
  wait_until_doing(tab, "voting")
  expect sum_in(tab) == ["300 mm", "300 mm"]
  f = expect_seven(first_rows(tab, 7), 300)[5]
  expect f.mats == 57 and 1000 <= f.median <= 1350
}

test "walks that are made shorter end sooner, and the download says so too" {
  set_time_limit(6m)
  tab = open_without_gpu()
  pick_and_reload(tab, "Magic carpets")
  wait(3s)
  slide(tab, 120)
  wait(32s)
  _ = expect_seven(notebook_in(tab), 120)
  expect downloaded_from(tab).map(row => row.walk) == [120; 7]
}

test "the last setting counts, even by the arrow keys, and none is a step of Undo" {
  set_time_limit(6m)
  tab = open_without_gpu()
  pick_and_reload(tab, "Magic carpets")
  wait(3s)
  tab.click("Pause")
  slide(tab, 300)
  slide(tab, 160)
  for _ in 0..4 { tab.press_in("Length of a walk", "right") }
  tab.click("Play")
  _ = expect_seven(first_rows(tab, 7), 240)
  expect listed(tab) == "Magic carpets"
  tab.click("Undo")
  expect listed(tab) == "Honest and crooked" and tab.is_disabled("Undo")
  expect tab.is_visible("Walks: 240 mm") and tab.value("Length of a walk") == "240"
}

test "a survey that has come to its vote is over" {
  set_time_limit(10m)
  tab = open_on_one_room()
  wait_until_doing(tab, "Clover's scouts are in camp, voting.")
  (tag, lines) = (tab.texts(css(".tag")), notebook_in(tab))
  expect lines.map(row => row.walk) == [200] and tag == ["A 537 mm² seems {lines[0].median}"]
  slide(tab, 60)
  wait_until_doing(tab, "Clover has moved in.")
  expect tab.texts(css(".tag")) == tag and notebook_in(tab) == lines
  expect first_rows(tab, 2)[1].walk == 60
}

test "the slider changes a saved lesson's surveys and its link, but not the lesson" {
  set_time_limit(10m)
  tab = open_on_one_room()
  slide(tab, 120)
  save_as(tab, "Short")
  tab.reload()
  wait(3s)
  slide(tab, 300)
  first = first_rows(tab, 1)[0]
  expect listed(tab) == "Short" and (first.plan, first.walk) == ("Short", 300)

  other = open_without_gpu(copied_link(tab), browser: "student")
  expect other.is_visible("Walks: 300 mm")
  other.close()

  tab.type("Floor plan", "Bare rock")
  tab.type("Floor plan", "Short")
  expect tab.is_visible("Walks: 120 mm") and first_rows(tab, 2)[1].walk == 120
}

test "the slider in one tab doesn't touch the surveys in another" {
  set_time_limit(10m)
  first = open_on_one_room()
  second = open_without_gpu()
  wait(3s)
  slide(first, 300)
  wait(52s)
  for tab in [first, second] { expect notebook_in(tab).map(row => row.walk) == [200, 300] }
  expect second.is_visible("Walks: 200 mm")
}
