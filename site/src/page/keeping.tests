// What a reload brings back, and what happens when the browser's storage is full or damaged.
import shading { vec2 }
import test_tabs { BrowserTab, css, open_blank_tab, wait }
import ../helpers/browsers { open_paused, open_without_gpu }
import ../helpers/canvas { dig_with_keys, point_at }
import ../helpers/controls {
  areas_in, clear_notebook_in, listed, pause, save_as, saved_names, wait_until_doing,
}
import ../helpers/notebook_rows { notebook_in, row_for }
import ../plan { Brush, Stroke }
import ../scenes { Scene }

with test_tabs

test "the households have their head start until something has been stored" {
  set_time_limit(4m)
  tab = open_without_gpu()
  wait(1s)
  tab.reload()
  expect tab.texts(css(".doing")) == ["Mint's scouts are on their second walk, counting crossings."]
  wait_until_doing(tab, "voting")
  tab.reload()
  expect row_for(tab, "Mint").median == 1157
  wait(1s)
  expect tab.is_visible("Room B") and tab.is_disabled("Undo")
  expect tab.texts(css(".doing"))
    == ["Iris's scouts are on their first walk, each laying her own scent."]
}

test "a reload keeps the notebook and its numbers, and surveys start afresh" {
  set_time_limit(4m)
  tab = open_without_gpu()
  tab.type("Length of a walk", "40")
  wait(10s)
  [line] = notebook_in(tab) else panic("there should be one line")
  expect (line.number, line.plan, line.room) == (1, "Honest and crooked", "B")
  expect tab.has_text(css(".slab"), "seems")
  tab.reload()
  wait(1s)
  expect not tab.has_text(css(".slab"), "seems") and tab.has_text(css(".doing"), "first walk")
  expect tab.is_visible("Walks: 40 mm") and tab.is_disabled("Undo")
  expect notebook_in(tab) == [line]
  wait_until_doing(tab, "voting")
  rows = notebook_in(tab)
  expect rows[0] == line and rows[1].number == 2

  tab.click("Notebook")
  tab.click("Clear")
  tab.click("Clear it")
  tab.reload()
  expect notebook_in(tab).is_empty() and tab.browser_messages() == []
}

test "a reload keeps the steps of Undo and Redo, but not a stroke that's under way" {
  set_time_limit(3m)
  tab = open_without_gpu()
  tab.type("Floor plan", "Bare rock")
  dig_with_keys(tab)
  room = areas_in(tab)
  tab.type("Floor plan", "Same area")
  tab.click("Undo")
  for key in ["shift+up", "shift+up", "space", "left"] { tab.press_in(css("canvas"), key) }
  tab.reload()
  expect areas_in(tab) == room and room.size == 1 and listed(tab) == "Your own"
  tab.click("Redo")
  expect listed(tab) == "Same area" and tab.is_disabled("Redo")
  for title in ["Your own", "Bare rock", "Honest and crooked"] {
    tab.click("Undo")
    expect listed(tab) == title
  }

  expect tab.is_disabled("Undo") and tab.browser_messages() == ["Leave site?"]
}

test "tabs leave each other's boards alone, and a reload gives the board that was changed last" {
  set_time_limit(4m)
  (first, second) = (open_without_gpu(), open_without_gpu())
  second.type("Floor plan", "Magic carpets")
  second.click("Pause")

  // None of this changes the first tab's board.
  wait(10s)
  first.type("Length of a walk", "60")
  for key in ["shift+left", "shift+left", "shift+left", "space", "space", "ctrl+z"] {
    first.press_in(css("canvas"), key)
  }

  expect listed(first) == "Honest and crooked" and second.is_visible("Walks: 200 mm")
  rows = notebook_in(first)
  expect rows.size == 1 and notebook_in(second) == rows
  first.reload()
  expect listed(first) == "Magic carpets" and notebook_in(first) == rows
}

const failure = "couldn't be stored"

test "while a change can't be stored, the page says so, and the browser asks before leaving" {
  set_time_limit(3m)
  tab = open_without_gpu()
  tab.type("Floor plan", "Bare rock")
  tab.set_storage_full(true)
  expect not tab.has_text(css("body"), failure)
  dig_with_keys(tab)
  tab.click("Try again")
  expect tab.has_text(css("body"), failure) and areas_in(tab).size == 1

  is_freed = each(false, true)
  if is_freed {
    tab.set_storage_full(false)
    tab.type("Length of a walk", "60")
    wait(1s)
    expect not tab.has_text(css("body"), failure)
  }

  tab.reload()
  expect tab.browser_messages() == (if is_freed { [] } else { ["Leave site?"] })
  expect listed(tab) == (if is_freed { "Your own" } else { "Bare rock" })
}

test "after a lesson is refused, the browser asks before leaving until a later change is stored" {
  set_time_limit(3m)
  tab = open_without_gpu()
  tab.set_storage_full(true)
  save_as(tab, "Trap")
  expect tab.has_text(css("dialog .danger"), failure)
  tab.click("Cancel")
  tab.set_storage_full(false)
  has_slid = each(false, true)
  if has_slid { tab.type("Length of a walk", "60") }
  tab.reload()
  expect tab.browser_messages() == (if has_slid { [] } else { ["Leave site?"] })
  expect tab.is_visible(if has_slid { "Walks: 60 mm" } else { "Walks: 200 mm" })
  expect saved_names(tab).is_empty()
}

type Sequel = saved_lesson | new_line | deleted_lesson | cleared_notebook

test "a saved lesson or a new line is such a change, and a deletion or a Clear isn't" {
  set_time_limit(4m)
  tab = open_without_gpu()
  save_as(tab, "One")
  tab.set_storage_full(true)
  save_as(tab, "Trap")
  tab.click("Cancel")
  tab.set_storage_full(false)
  sequel = each(Sequel.all)
  match sequel {
    :saved_lesson => save_as(tab, "Two")
    :new_line => wait_until_doing(tab, "voting")
    :deleted_lesson => for button in ["Delete lesson", "Delete"] { tab.click(button) }
    :cleared_notebook => clear_notebook_in(tab)
  }

  tab.reload()
  expect tab.browser_messages().is_empty() == (sequel is :saved_lesson | :new_line)
}

test "a change that's stored late doesn't replace another tab's later one" {
  set_time_limit(3m)
  (first, second) = (open_without_gpu(), open_without_gpu())
  first.set_storage_full(true)
  first.type("Floor plan", "Bare rock")
  first.set_storage_full(false)
  second.type("Floor plan", "Same area")
  first.click("Try again")
  first.reload()
  expect listed(first) == "Same area"
}

test "a stored part that's damaged is left out with a message, and the others are kept" {
  set_time_limit(3m)
  tab = open_without_gpu()
  tab.type("Floor plan", "Same area")
  tab.type("Length of a walk", "60")
  board = tab.stored(:local, "board") else panic("it should be stored")
  tab.store(:local, "board", board.first_bytes(board.size - 1))
  tab.store(:local, "notebook", "[\{}]")
  tab.reload()
  expect tab.is_visible("The stored board is damaged, and was left out.")
  expect tab.is_visible("The stored notebook is damaged, and was left out.")
  expect listed(tab) == "Honest and crooked" and tab.is_visible("Walks: 60 mm")
}

test "a damaged length of a walk is left out, and the next move of the slider replaces it" {
  set_time_limit(3m)
  message = "The stored length of a walk is damaged, and was left out."
  tab = open_without_gpu()
  tab.type("Floor plan", "Same area")
  tab.type("Length of a walk", "60")
  walk = tab.stored(:local, "walk") else panic("it should be stored")
  tab.store(:local, "walk", walk.first_bytes(walk.size - 1))
  tab.reload()
  expect tab.is_visible(message) and listed(tab) == "Same area" and tab.is_visible("Walks: 200 mm")
  tab.type("Length of a walk", "80")
  tab.reload()
  expect not tab.is_visible(message) and tab.is_visible("Walks: 80 mm")
}

test "when everything is damaged, each has its message" {
  set_time_limit(3m)
  tab = open_without_gpu()
  for key in ["lesson/holed", "notebook", "walk", "board"] { tab.store(:local, key, "?") }
  other = open_without_gpu("/#?")
  expect other.texts(css(".toast")).map(text => text.cut_text(" is damaged").0) == [
    "This link",
    "A saved lesson",
    "The stored notebook",
    "The stored length of a walk",
    "The stored board",
  ]
}

// ## A brush that's down

fn open_on_bare_rock_with(keys: [Str]) -> BrowserTab {
  tab = open_without_gpu()
  tab.type("Floor plan", "Bare rock")
  for key in keys { tab.press_in(css("canvas"), key) }
  tab
}

test "the browser asks before a reload loses what the keyboard's brush has drawn" {
  set_time_limit(3m)
  tab = open_on_bare_rock_with([
    "shift+left", "space", "shift+left", "shift+left", "shift+down", "shift+down", "shift+right",
  ])

  is_lifted = each(false, true)
  if is_lifted { tab.press("space") }
  tab.reload()
  expect tab.browser_messages() == (if is_lifted { [] } else { ["Leave site?"] })
  if is_lifted {
    expect areas_in(tab) == ["A 660"]
    tab.click("Undo")
  }

  expect listed(tab) == "Bare rock" and areas_in(tab).is_empty()
}

test "it doesn't ask if the brush has changed nothing" {
  set_time_limit(3m)
  tab = open_on_bare_rock_with(["e", "shift+left", "space", "shift+left"])
  expect tab.has_text(css(".hint"), "Space lifts it")
  tab.reload()
  expect tab.browser_messages() == []
}

// Each stroke goes over room D of Same area, or through the rock above that. Whether it
// changes anything is worked out from the plan.
test "whatever a brush is doing, a reload asks just if it would lose something" {
  set_time_limit(15m)
  tab = open_paused()
  tab.type("Floor plan", "Same area")
  is_by_keys = each(true, false)
  var asked = 0
  for (key, brush) in [
    ("d", Brush.dig),
    ("w", Brush.partition),
    ("l", Brush.lift),
    ("e", Brush.fill),
  ] {
    for y in [72.0, 52.0] {
      var plan = Scene.same_area.plan()
      plan.apply(Stroke { brush, from: vec2(46, F32(y)), to: vec2(36, F32(y)) })
      if plan != Scene.same_area.plan() { asked += 1 }

      tab.press_in(css("canvas"), key)
      if is_by_keys {
        ups: List<Text> = if y == 52.0 { ["shift+up", "shift+up"] } else { [] }
        for step in ups + ["shift+left", "shift+left", "space", "shift+left"] { tab.press(step) }
      } else {
        point_at(tab, (46.0, y))
        tab.pointer_down()
        point_at(tab, (36.0, y))
      }

      tab.reload()
      if not is_by_keys { tab.pointer_up() }
      expect tab.browser_messages().size == asked and listed(tab) == "Same area"
      pause(tab)
    }
  }

  expect 0 < asked < 8
}
