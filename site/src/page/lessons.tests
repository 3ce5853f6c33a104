// The lessons in the Floor plan list, at 1280 by 720.
import test_tabs { BrowserTab, css, wait }
import ../looking { draw_three_rooms, areas_in, listed, open_paused, question_in, three_rooms }

with test_tabs

test "Undo and Redo bring back each plan's letters, name and question, even after a reload" {
  set_time_limit(6m)
  tab = open_paused()
  draw_three_rooms(tab)
  expect areas_in(tab) == three_rooms
  tab.type("Floor plan", "Magic carpets")
  tab.type("Length of a walk", "300")
  tab.reload()
  expect tab.browser_messages() == [] and listed(tab) == "Magic carpets"
  tab.click("Undo")
  expect areas_in(tab) == three_rooms and listed(tab) == "Your own"
  tab.click("Undo")
  expect areas_in(tab) == ["A 427", "B 537", "C 97"]
  tab.click("Redo")
  tab.click("Redo")
  expect areas_in(tab) == ["A", "B", "C", "D", "E", "F", "G", "H"].map(letter => "{letter} 504")
  expect listed(tab) == "Magic carpets" and question_in(tab).starts_with("Every room is 504 mm².")
  expect tab.is_visible("New walks: 300 mm")
}
