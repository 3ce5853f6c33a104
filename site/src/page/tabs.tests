// A browser has one notebook, which all of its tabs show.
import test_tabs { BrowserTab, becomes_true, css, wait }
import ../dice { Dice }
import ../family { Family }
import ../helpers/browsers { open_on_one_room, open_paused, open_without_gpu }
import ../helpers/canvas { dig_with_keys }
import ../helpers/controls { clear_notebook_in, pause, pick_and_reload, wait_until_doing }
import ../helpers/notebook_rows { downloaded_from }

with test_tabs

const failure = "couldn't be stored"

// Each line's number and the length of its walks.
fn walks_in(tab: BrowserTab) -> List<Text> {
  downloaded_from(tab).map(row => "{row.number}: {row.walk}")
}

// Lets a paused tab go on until its next vote begins.
fn write_line(tab: BrowserTab) {
  tab.click("Play")
  for stage in ["first walk", "second walk", "voting"] { wait_until_doing(tab, stage) }
  tab.click("Pause")
}

fn reload_paused(tab: BrowserTab) {
  tab.reload()
  pause(tab)
}

fn two_paused_on_one_room() -> (BrowserTab, BrowserTab) {
  first = open_on_one_room()
  pause(first)
  (first, open_paused())
}

// Its surveys are quick.
fn two_paused_on_small_room() -> (BrowserTab, BrowserTab) {
  first = open_without_gpu()
  first.type("Floor plan", "Bare rock")
  first.type("Length of a walk", "40")
  dig_with_keys(first)
  reload_paused(first)
  second = open_without_gpu()
  pause(second)
  (first, second)
}

test "each tab shows the other's lines, and Clear in one empties both for good" {
  set_time_limit(15m)
  (first, second) = two_paused_on_one_room()
  for _ in 0..5 { write_line(first) }
  five: List<Text> = ["1: 200", "2: 200", "3: 200", "4: 200", "5: 200"]
  expect walks_in(second) == five

  second.type("Length of a walk", "60")
  write_line(second)
  six = downloaded_from(first)
  expect walks_in(first) == five + ["6: 60"] and downloaded_from(second) == six
  reload_paused(first)
  expect downloaded_from(first) == six

  clear_notebook_in(first)
  expect downloaded_from(second).is_empty()
  write_line(second)
  for tab in [first, second] {
    expect walks_in(tab) == ["1: 60"]
    reload_paused(tab)
    expect walks_in(tab) == ["1: 60"]
  }
}

test "two tabs whose surveys finish together each add their own lines" {
  set_time_limit(15m)
  first = open_without_gpu()
  pick_and_reload(first, "Magic carpets")
  second = open_without_gpu()
  wait(45s)
  rows = downloaded_from(first)
  expect rows.map(row => row.number) == List.filled_by(14, k => k + 1)
  expect rows.map(row => row.room[..]).sorted().join("") == "AABBCCDDEEFFGG"
  for tab in [second, first] {
    expect downloaded_from(tab) == rows
    tab.reload()
    expect downloaded_from(tab) == rows
  }
}

test "a line that couldn't be stored is reported, and then joins the other tab's" {
  set_time_limit(15m)
  (first, second) = two_paused_on_one_room()
  first.set_storage_full(true)
  write_line(first)
  expect first.has_text(css("body"), failure) and walks_in(first) == ["1: 200"]

  first.set_storage_full(false)
  second.type("Length of a walk", "60")
  write_line(second)
  if first.is_visible("Try again") { first.click("Try again") }
  for tab in [first, second] {
    expect walks_in(tab) == ["1: 60", "2: 200"]
    tab.reload()
    expect walks_in(tab) == ["1: 60", "2: 200"] and tab.browser_messages() == []
  }
}

test "Clear takes another tab's unstored line too, though the storage is still full" {
  set_time_limit(15m)
  (first, second) = two_paused_on_small_room()
  first.set_storage_full(true)
  write_line(first)
  expect first.has_text(css("body"), failure)
  clear_notebook_in(second)
  second.close()
  expect becomes_true(5s, () => not first.has_text(css("body"), failure))
  expect downloaded_from(first).is_empty()

  first.set_storage_full(false)
  write_line(first)
  first.reload()
  expect walks_in(first) == ["1: 40"] and first.browser_messages() == []
}

// ## Whatever the tabs do

type Deed = write | clear | reload | fill_storage | free_storage

const deeds: List<Deed> = [:write, :write, :write, :clear, :reload, :fill_storage, :free_storage]

// Each survey is the next household's, which tells the lines apart. `expected` has those who have
// voted since the last Clear.
type Class {
  tabs: List<BrowserTab>,
  votes: Int = 0,
  expected: List<Text> = [],
  is_full: Bool = false,
}

fn Class.do(edit self, k: Int, deed: Deed) {
  tab = copy @tabs[k]
  match deed {
    :write => {
      family = Family.all[@votes % Family.all.size]
      tab.click("Send {family.title}")
      tab.click("Play")
      wait_until_doing(tab, "{family.title}'s scouts are in camp, voting")
      tab.click("Pause")
      @expected.push(family.title)
      @votes += 1
    }
    :clear => {
      clear_notebook_in(tab)
      @expected.clear()
    }
    :reload => if not tab.has_text(css("body"), failure) { reload_paused(tab) }
    :fill_storage | :free_storage => {
      @is_full = deed == :fill_storage
      tab.set_storage_full(@is_full)
      for it in @tabs {
        if it.is_visible("Try again") { it.click("Try again") }
      }
    }
  }

  expect tab.browser_messages() == []
  if @is_full { return }
  rows = downloaded_from(tab)
  expect rows.map(row => copy row.household).sorted() == @expected.sorted()
  expect every at, row in rows { row.number == at + 1 }
  expect downloaded_from(@tabs[1 - k]) == rows
}

// A survey takes seconds here, so there are only three draws.
test "whatever two tabs do, both have each line since the last Clear, once" {
  set_time_limit(15m)
  (first, second) = two_paused_on_small_room()
  var class = Class { tabs: [first, second] }, dice = Dice(each(1, 2, 6))
  for _ in 0..12 { class.do(dice.seed() % 2, deeds[dice.seed() % 7]) }
  class.do(0, :free_storage)
  class.do(0, :reload)
}
