// The lessons in the Floor plan list, at 1280 by 720.
import test_tabs { BrowserTab, css, wait }
import ../helpers/browsers { open_paused, open_without_gpu }
import ../helpers/canvas { click_at, dig_with_keys, draw_three_rooms, three_rooms }
import ../helpers/controls {
  areas_in, listed, pause, pick_and_reload, question_in, save_as, saved_names, wait_until_doing,
}
import ../helpers/notebook_rows { notebook_in }
import ../layout { Layout }
import ../lesson { Heading, Lesson }
import ../packing

with test_tabs

test "Undo and Redo bring back each plan's letters, name and question, even after a reload" {
  set_time_limit(6m)
  tab = open_paused()
  draw_three_rooms(tab)
  expect areas_in(tab) == three_rooms
  tab.type("Floor plan", "Magic carpets")
  tab.type("Length of a walk", "300")
  tab.reload()
  expect tab.browser_messages() == [] and listed(tab) == "Magic carpets"
  tab.click("Undo")
  expect areas_in(tab) == three_rooms and listed(tab) == "Your own"
  tab.click("Undo")
  expect areas_in(tab) == ["A 427", "B 537", "C 97"]
  tab.click("Redo")
  tab.click("Redo")
  expect areas_in(tab) == ["A", "B", "C", "D", "E", "F", "G", "H"].map(letter => "{letter} 504")
  expect listed(tab) == "Magic carpets" and question_in(tab).starts_with("Every room is 504 mm².")
  expect tab.is_visible("Walks: 300 mm")
}

test "the first seven surveys of a ready-made lesson give these figures" {
  set_time_limit(6m)
  (plan, figures, fooled_out) = each(
    (
      "Same area",
      "A 600 578, B 600 606, C 600 553, D 600 578, E 600 578, F 600 578, G 600 299",
      "D",
    ),
    (
      "Partitions",
      "A 1176 1157, B 1124 1061, C 1128 707, D 1080 979, E 1084 519, F 900 174, G 1066 727",
      "E",
    ),
  )
  tab = open_without_gpu()
  pick_and_reload(tab, plan)
  wait(45s)
  rows = notebook_in(tab).sorted_by(row => row.room[..])
  expect rows.map(row => "{row.room} {row.area} {row.median}").join(", ") == figures
  expect rows.filter(row => row.outcome == "Fooled out of it").map(row => row.room[..])
    == [fooled_out]
}

fn pressed(tab: BrowserTab) -> List<Text> {
  tab.texts(css(`.tools [aria-pressed="true"], .room > header button`))
}

test "a saved lesson opens as it was, and is replaced or deleted only after asking" {
  set_time_limit(10m)
  tab = open_paused()
  draw_three_rooms(tab)
  tab.click("Play")
  wait_until_doing(tab, "second walk")
  (before, status) = (pressed(tab), tab.texts(css(".doing")))
  save_as(tab, " Felt, and walls ", question: "Which would fool Flax?")
  expect pressed(tab) == before and tab.attribute("Play", "aria-pressed") == "true"
  expect tab.texts(css(".doing")) == status and listed(tab) == "Felt, and walls"
  drawn = tab.stored(:local, "lesson/felt, and walls")

  tab.type("Floor plan", "Magic carpets")
  tab.type("Length of a walk", "300")
  tab.reload()
  pause(tab)
  expect listed(tab) == "Magic carpets" and tab.is_visible("Walks: 300 mm")
  tab.type("Floor plan", "Felt, and walls")
  expect areas_in(tab) == three_rooms and tab.is_visible("Walks: 120 mm")
  expect question_in(tab) == "Which would fool Flax?"

  click_at(tab, 30.5, 120.5)
  four_rooms = three_rooms + ["D 97"]
  expect areas_in(tab) == four_rooms and listed(tab) == "Your own"
  save_as(tab, "FELT, AND WALLS")
  tab.click(css("dialog.confirm button", text: "Cancel"))
  tab.click("Cancel")
  expect tab.stored(:local, "lesson/felt, and walls") == drawn
  tab.type("Floor plan", "Felt, and walls")
  expect areas_in(tab) == three_rooms

  tab.click("Undo")
  save_as(tab, "FELT, AND WALLS")
  tab.click("Replace")
  expect saved_names(tab) == ["FELT, AND WALLS"]
  tab.click("Redo")
  expect areas_in(tab) == three_rooms and listed(tab) == "Your own"
  tab.type("Floor plan", "FELT, AND WALLS")
  expect areas_in(tab) == four_rooms and question_in(tab) == ""

  tab.click("Delete lesson")
  tab.click("Cancel")
  expect listed(tab) == "FELT, AND WALLS"
  tab.click("Delete lesson")
  tab.click("Delete")
  expect areas_in(tab) == four_rooms and listed(tab) == "Your own"
  tab.reload()
  expect areas_in(tab) == four_rooms and listed(tab) == "Your own" and saved_names(tab).is_empty()
}

test "a name that can't be used is refused, with the reason" {
  set_time_limit(3m)
  tab = open_without_gpu()
  for (name, reason) in [
    ("magic carpets", "ready-made"),
    ("Your own", "unsaved drawing"),
    ("   ", "Give the lesson a name"),
    ("abcdefghijklmnopqrstuvwxyzabcde", "at most 30"),
  ] {
    save_as(tab, name)
    expect tab.has_text(css("dialog .danger"), reason)
    tab.click("Cancel")
  }

  expect saved_names(tab).is_empty() and tab.is_disabled("Delete lesson")
}

test "lessons from every tab are listed alphabetically, and no tab changes another's rooms" {
  set_time_limit(4m)
  (first, second) = (open_without_gpu(), open_without_gpu())
  gallery = areas_in(first)
  save_as(first, "One")
  second.type("Floor plan", "Same area")
  for name in ["Two", "éclair", "apple"] { save_as(second, name) }
  expect areas_in(first) == gallery and listed(first) == "One"
  expect saved_names(first) == ["apple", "éclair", "One", "Two"]

  second.type("Floor plan", "One")
  second.click("Delete lesson")
  second.click("Delete")
  expect areas_in(first) == gallery and listed(first) == "Your own"
  first.reload()
  expect saved_names(first) == ["apple", "éclair", "Two"]
}

test "a lesson that can't be stored isn't listed, and the others still open" {
  set_time_limit(4m)
  tab = open_without_gpu()
  gallery = areas_in(tab)
  save_as(tab, "One")
  tab.type("Floor plan", "Same area")
  save_as(tab, "Two")
  tab.set_storage_full(true)
  has_drawn = each(true, false)
  if has_drawn { dig_with_keys(tab) }
  save_as(tab, "Three")
  expect tab.has_text(css("dialog .danger"), "couldn't be stored")
  tab.click("Cancel")
  expect saved_names(tab) == ["One", "Two"]
  wait_until_doing(tab, "first walk")
  tab.reload()
  expect tab.browser_messages() == ["Leave site?"]
  tab.type("Floor plan", "One")
  expect areas_in(tab) == gallery
  tab.type("Floor plan", "Two")
  expect areas_in(tab).count(area => area.ends_with(" 600")) == 8
}

test "a saved lesson that's damaged is refused whole, with a message" {
  set_time_limit(3m)
  tab = open_without_gpu()
  heading = Heading { name: "Holed", question: "", walk: 40 }
  holed = packing.pack(Lesson { heading, layout: Layout { runs: [1, 2, 3], letters: [] } })
  tab.store(:local, "lesson/holed", holed)
  tab.type("Floor plan", "Holed")
  expect tab.is_visible("That lesson is damaged, and can't be opened.") and tab.is_disabled("Undo")
  expect listed(tab) == "Honest and crooked" and tab.is_visible("Walks: 200 mm")

  tab.store(:local, "lesson/misfiled", holed)
  tab.store(:local, "lesson/holed", holed.first_bytes(holed.size - 1))
  tab.reload()
  expect tab.is_visible("A saved lesson is damaged, and was left out.")
    and saved_names(tab).is_empty()
}
