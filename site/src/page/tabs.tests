// A browser has one notebook, which all of its tabs show.
import test_tabs { BrowserTab, becomes_true, css, wait }
import ../looking { open_on_one_room, open_paused, open_without_gpu, pause, wait_until_doing }

with test_tabs

const failure = "couldn't be stored"

// The download's rows, with the oldest first. The notebook's table has to show the same ones.
fn rows_in(tab: BrowserTab) -> List<List<Text>> {
  tab.click("Notebook")
  tab.click("Download")
  shown = tab.texts(css("tbody td")).chunks(10).map(cells => cells[..7].join(","))
  tab.click("Close")
  file = tab.downloads().last()?.text() else panic("nothing was downloaded")
  rows: List<List<Text>> = file.lines()[1..].map(row => row.split(',').list().map(cell => "{cell}"))
  expect rows.map(cells => cells[..7].join(",")) == shown.reversed()
  rows
}

// Each line's number and the length of its walks.
fn walks_in(tab: BrowserTab) -> List<Text> { rows_in(tab).map(cells => "{cells[0]}: {cells[6]}") }

// Lets a paused tab go on until its next vote begins.
fn write_line(tab: BrowserTab) {
  tab.click("Play")
  for stage in ["first walk", "second walk", "voting"] { wait_until_doing(tab, stage) }
  tab.click("Pause")
}

fn clear(tab: BrowserTab) {
  for button in ["Notebook", "Clear", "Clear it", "Close"] { tab.click(button) }
}

fn reload_paused(tab: BrowserTab) {
  tab.reload()
  pause(tab)
}

fn two_paused_on_one_room() -> (BrowserTab, BrowserTab) {
  first = open_on_one_room()
  pause(first)
  (first, open_paused())
}

test "each tab shows the other's lines, and Clear in one empties both for good" {
  set_time_limit(15m)
  (first, second) = two_paused_on_one_room()
  for _ in 0..5 { write_line(first) }
  five: List<Text> = ["1: 200", "2: 200", "3: 200", "4: 200", "5: 200"]
  expect walks_in(second) == five

  second.type("Length of a walk", "60")
  write_line(second)
  six = rows_in(first)
  expect walks_in(first) == five + ["6: 60"] and rows_in(second) == six
  reload_paused(first)
  expect rows_in(first) == six

  clear(first)
  expect rows_in(second).is_empty()
  write_line(second)
  for tab in [first, second] {
    expect walks_in(tab) == ["1: 60"]
    reload_paused(tab)
    expect walks_in(tab) == ["1: 60"]
  }
}

test "two tabs whose surveys finish together each add their own lines" {
  set_time_limit(15m)
  first = open_without_gpu()
  first.type("Floor plan", "Magic carpets")
  first.reload()
  second = open_without_gpu()
  wait(45s)
  rows = rows_in(first)
  expect rows.map(cells => cells[0][..]) == List.filled_by(14, k => "{k + 1}").map(it => it[..])
  expect rows.map(cells => cells[2][..]).sorted().join("") == "AABBCCDDEEFFGG"
  for tab in [second, first] {
    expect rows_in(tab) == rows
    tab.reload()
    expect rows_in(tab) == rows
  }
}

test "tabs share their lines, and not the length of their walks" {
  set_time_limit(15m)
  (first, second) = (open_on_one_room(), open_without_gpu())
  wait(3s)
  first.type("Length of a walk", "300")
  wait(52s)
  expect walks_in(first) == ["1: 200", "2: 300"] and rows_in(second) == rows_in(first)
  expect second.is_visible("Walks: 200 mm")
}

test "a line that couldn't be stored is reported, and then joins the other tab's" {
  set_time_limit(15m)
  (first, second) = two_paused_on_one_room()
  first.set_storage_full(true)
  write_line(first)
  expect first.has_text(css("body"), failure) and walks_in(first) == ["1: 200"]

  first.set_storage_full(false)
  second.type("Length of a walk", "60")
  write_line(second)
  if first.is_visible("Try again") { first.click("Try again") }
  for tab in [first, second] {
    expect walks_in(tab) == ["1: 60", "2: 200"]
    tab.reload()
    expect walks_in(tab) == ["1: 60", "2: 200"] and tab.browser_messages() == []
  }
}
