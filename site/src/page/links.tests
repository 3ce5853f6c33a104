// Handing a lesson on by a link, at 1280 by 720.
import test_tabs { BrowserTab, css, wait }
import ../helpers/browsers { open_paused, open_without_gpu }
import ../helpers/canvas { click_at, draw_three_rooms, three_rooms }
import ../helpers/controls {
  areas_in, copied_link, listed, pause, question_in, save_as, saved_names,
}
import ../layout { Layout }

with test_tabs

test "a link opens like a lesson, in a new tab or an open one, and changes no saved lesson" {
  set_time_limit(10m)
  teacher = open_paused()
  draw_three_rooms(teacher)
  save_as(teacher, "Trap")
  address = copied_link(teacher)
  teacher.close()

  var tab = open_paused(browser: "student")
  tab.type("Floor plan", "Bare rock")
  click_at(tab, 30.5, 120.5)
  save_as(tab, "Trap")
  if each(true, false) {
    tab = open_paused(address, browser: "student")
  } else {
    tab.visit(address)
  }

  expect listed(tab) == "Trap (from a link)" and areas_in(tab) == three_rooms
  expect tab.is_visible("Walks: 120 mm") and tab.is_disabled("Delete lesson")
  tab.click("Undo")
  expect listed(tab) == "Trap" and areas_in(tab) == ["A 97"]

  tab.click("Redo")
  wait(500ms)
  click_at(tab, 30.5, 120.5)
  tab.reload()
  pause(tab)
  expect listed(tab) == "Your own" and areas_in(tab) == three_rooms + ["D 97"]
  tab.type("Floor plan", "Trap")
  expect saved_names(tab) == ["Trap"] and areas_in(tab) == ["A 97"]
}

const complaint = "This link is damaged. Ask for it again."

test "a drawing goes as Untitled, and a damaged link changes nothing" {
  set_time_limit(10m)
  tab = open_paused()
  tab.type("Floor plan", "Partitions")
  click_at(tab, 64.5, 50.5)
  (address, nine_rooms) = (copied_link(tab), areas_in(tab))
  other = open_without_gpu(address, browser: "student")
  expect listed(other) == "Untitled (from a link)" and areas_in(other) == nine_rooms
  expect nine_rooms.size == 9 and not other.is_visible(complaint)
  other.close()

  draw_three_rooms(tab)
  board = tab.stored(:local, "board")
  (start, end) = (address.first_bytes(100), address.slice(101, address.size) else panic("ASCII"))
  for damaged in [address.first_bytes(address.size - 5), "{start}~{end}", "{start}%{end}", "/#l"] {
    tab.visit(damaged)
    expect tab.count(css(".toast", showing: complaint)) == 1 and areas_in(tab) == three_rooms
    expect tab.is_visible("Walks: 120 mm") and tab.stored(:local, "board") == board
    tab.click("OK")
  }

  fresh = open_without_gpu("{start}~{end}")
  expect fresh.is_visible(complaint) and areas_in(fresh) == three_rooms
  fresh.click("Undo")
  expect areas_in(fresh)[0] == "A 427"
}

test "any name comes through a link and a reload as it was typed" {
  set_time_limit(3m)
  (name, question) = ("<b>Été 🐜</b> & 50%", `Is #1 "50%25" + more?`)
  tab = open_without_gpu()
  save_as(tab, name, question: question)
  tab.type("Length of a walk", "60")
  other = open_without_gpu(copied_link(tab), browser: "student")
  other.reload()
  tab.reload()
  expect (listed(tab), question_in(tab)) == (name, question)
  expect (listed(other), question_in(other)) == ("{name} (from a link)", question)
  expect other.is_visible("Walks: 60 mm") and saved_names(other).is_empty()
}

data LockedCopier {}

LockedCopier is Copier {
  fn write(self, text: Str) -> Copier.write { :refused }
}

test "a link that the browser won't copy is shown" with Copier = LockedCopier {} {
  set_time_limit(3m)
  tab = open_without_gpu()
  tab.type("Floor plan", "Magic carpets")
  tab.click("Copy link")
  expect tab.is_focused("Link") and not tab.is_visible("The link is copied.")
  fragment = tab.value("Link").cut('#').1 else panic("it has no lesson")
  other = open_without_gpu("/#{fragment}", browser: "student")
  expect listed(other) == "Magic carpets (from a link)" and question_in(other) == question_in(tab)
}

test "a link with a good checksum is still refused if its plan isn't whole" {
  set_time_limit(3m)
  holed = link.lesson_of(:own, Layout { runs: [1, 2, 3], letters: [] }, 40)
  tab = open_without_gpu("/#{link.fragment_for(holed)}")
  expect tab.is_visible(complaint) and listed(tab) == "Honest and crooked"
  expect tab.is_disabled("Undo") and tab.is_visible("Walks: 200 mm")
}
