// What the selected room's card and its line in the notebook say, at 1280 by 720.
import test_tabs { BrowserTab, becomes_true, css, wait }
import ../helpers/browsers { open_and_send_to_a, open_on_bare_rock, open_on_one_room, open_paused }
import ../helpers/canvas { click_at, dig_with_keys, drag, draw_three_rooms, lift_all_of_a }
import ../helpers/controls {
  listed, pause, pick_and_reload, question_in, save_as, wait_until_doing,
}
import ../helpers/notebook_rows { row_for }
import ../scenes { Scene }

with test_tabs

test "a vote with no believer doesn't speak of the rest" {
  set_time_limit(6m)
  tab = open_on_bare_rock()
  click_at(tab, 40.0, 40.0)
  wait_until_doing(tab, "voting")
  expect tab.texts(css(".verdict"))
    == ["In the last vote, none of the 321 believed that Clover would fit. They were right."]
  expect row_for(tab, "Clover").outcome == "Rightly refused it"
}

test "a household that turns down too small a room has rightly refused it" {
  set_time_limit(6m)
  tab = open_and_send_to_a(:poppy)
  wait_until_doing(tab, "Poppy's scouts are in camp, voting")
  expect row_for(tab, "Poppy").outcome == "Rightly refused it"
}

test "the line of a household that's called away during its vote doesn't say that it moved in" {
  set_time_limit(6m)
  tab = open_and_send_to_a(:clover)
  wait_until_doing(tab, "Clover's scouts are in camp, voting")
  tab.click(css(".tag", showing: "B 504"))
  tab.click("Send Clover")
  wait_until_doing(tab, "Clover's scouts are on their first walk")
  row = row_for(tab, "Clover")
  expect row.room == "A" and row.outcome == "Rightly chose it" and 429 <= row.median <= 579
  tab.click("Notebook")
  expect not tab.has_text(css("dialog"), "Moved in")
}

test "the card speaks of a vote only once it begins, and never of one that's called off" {
  set_time_limit(6m)
  tab = open_on_one_room()
  expect becomes_true(60s, () => tab.has_text(css(".room"), "of 321"))
  tab.click("Pause")
  expect tab.texts(css(".doing"))
    == ["Clover's scouts are on their second walk, counting crossings."]
  expect tab.texts(css(".verdict")) == ["So far, 315 of 321 believe that Clover will fit."]
  tab.click("Notebook")
  expect tab.is_visible("No survey has been finished yet.")
  tab.click("Close")

  if each(true, false) {
    tab.click("Play")
    wait_until_doing(tab, "voting")
    expect tab.texts(css(".verdict"))
      == ["In the last vote, 315 of 321 believed that Clover would fit. They were right."]
    expect row_for(tab, "Clover").median == 519
  } else {
    tab.click("Send Iris")
    tab.click("Play")
    expect not becomes_true(10s, () => tab.has_text(css(".room"), "last vote"))
    tab.click("Notebook")
    expect tab.is_visible("No survey has been finished yet.")
  }
}

test "another plan has the whole board in view again, and the same room selected if it has one" {
  set_time_limit(6m)
  tab = open_paused()
  pick_and_reload(tab, "Magic carpets")
  pause(tab)
  tab.click("H 504 mm²")
  expect tab.texts(css(".doing")) == ["Nobody is here just now."]
  expect tab.texts(css(".areas dd")) == ["504 mm²", "not yet"] and tab.is_disabled("Follow another")
  tab.click("Look closer")
  wait(3s)
  expect not are_all_tags_in_view(tab)

  tab.type("Floor plan", "Same area")
  wait(3s)
  expect are_all_tags_in_view(tab) and tab.is_visible("Look closer")
  expect tab.is_visible("Room H") and tab.texts(css(".areas dd"))[0] == "600 mm²"
  tab.type("Floor plan", "Bare rock")
  dig_with_keys(tab)
  expect tab.is_visible("Room A")
}

fn are_all_tags_in_view(tab: BrowserTab) -> Bool {
  slab = tab.bounding_box(css(".slab"))
  tab.bounding_boxes(css(".tag")).count(box => box.overlaps(slab)) == 8
}

// The panel hasn't been scrolled, and the window has the whole card and its seven buttons.
fn expect_card_in_view(tab: BrowserTab) {
  boxes = tab.bounding_boxes(css("h1, .room, .households button"))
  expect boxes.size == 9
  for box in boxes {
    expect 0.0 <= box.y and box.y + box.height <= 720.0 and box.x + box.width <= 1280.0
  }
}

test "the households' buttons are in view under a long verdict" {
  set_time_limit(6m)
  tab = open_and_send_to_a(:poppy)
  wait_until_doing(tab, "Poppy's scouts are on their first walk")
  lift_all_of_a(tab)
  wait_until_doing(tab, "voting")
  expect tab.texts(css(".verdict"))[0].ends_with("They were wrong, and 64 ants had no room.")
  expect_card_in_view(tab)
}

test "the households' buttons are in view under the line about a late lift" {
  set_time_limit(6m)
  tab = open_and_send_to_a(:poppy)
  tab.click("Lift floor")
  wait_until_doing(tab, "Poppy's scouts are on their second walk")
  wait(12s)
  drag(tab, (17.0, 27.2), (49.0, 27.2))
  wait_until_doing(tab, "voting")
  expect tab.has_text(css(".room"), "The floor was lifted late")
  expect_card_in_view(tab)
}

test "the households' buttons are in view under both a late lift and a long verdict" {
  set_time_limit(6m)
  tab = open_and_send_to_a(:poppy)
  wait_until_doing(tab, "Poppy's scouts are on their second walk")
  lift_all_of_a(tab)
  wait_until_doing(tab, "voting")
  expect tab.has_text(css(".room"), "The floor was lifted late")
  expect tab.has_text(css(".verdict"), "64 ants had no room")
  expect_card_in_view(tab)
}

const ordinary_question = "Which of these rooms would fool Flax, and would it still be fooled if its walks were twice as long?"

// The longest name, walks and verdict go with a late lift. A line of 20 pixels is kept to spare,
// since another computer's font may wrap sooner.
test "at its wordiest, the card is in view at every stage of a visit and under every lesson" {
  set_time_limit(6m)
  tab = open_on_bare_rock()
  tab.type("Length of a walk", "300")
  click_at(tab, 40.0, 40.0)
  tab.click("Send Foxglove")
  tab.click("Lift floor")
  var tallest = 0.0
  for stage in ["first walk", "being lifted", "second walk", "voting", "leading", "has moved in"] {
    expect becomes_true(60s, () => {
      expect_card_in_view(tab)
      expect not tab.overflows_horizontally(css(".panel"))
      tallest = max(tallest, tab.bounding_box(css(".room")).height)
      tab.has_text(css(".doing"), stage)
    })

    if stage == "second walk" {
      for y in [37.0, 43.0] { drag(tab, (34.0, y), (46.0, y)) }
    }
  }

  expect tab.has_text(css(".room"), "lifted late") and tab.has_text(css(".room"), "114,591")
  expect tab.has_text(css(".verdict"), "258 ants had no room")
  for scene in Scene.all {
    tab.type("Floor plan", scene.title)
    expect tab.bounding_box(css(".room, .panel > .awaited")).y + tallest + 20.0 <= 720.0
  }

  // The last has a word to each of seven lines, so it has to be scrolled.
  for k, question in [ordinary_question, "W".repeat(100), "WWWWWWWWWWWWW ".repeat(7)] {
    save_as(tab, "Lesson {k}", question: question)
    expect tab.bounding_box(css(".panel > .awaited")).y + tallest + 20.0 <= 720.0
    expect tab.is_visible(css(".intro p")) == (question == ordinary_question)
    expect not tab.overflows_horizontally(css(".panel"))
  }
}

test "under the longest name and question, a late lift and a long verdict, the card is in view" {
  set_time_limit(6m)
  tab = open_paused()
  draw_three_rooms(tab)
  save_as(tab, "W".repeat(30), question: "W".repeat(100))
  expect listed(tab) == "W".repeat(30) and question_in(tab) == "W".repeat(100)
  tab.click(css(".tag", showing: "C 97"))
  tab.click("Send Foxglove")
  tab.click("Play")
  wait_until_doing(tab, "Foxglove's scouts are on their second walk")
  tab.click("Pause")
  tab.click("Lift floor")
  for y in [27.5, 33.5] { drag(tab, (154.0, y), (167.0, y)) }

  // The lift has made it "Your own".
  save_as(tab, "W".repeat(30), question: "W".repeat(100))
  tab.click("Replace")
  tab.click("Play")
  wait_until_doing(tab, "voting")
  expect tab.has_text(css(".room"), "lifted late") and tab.has_text(css(".verdict"), "had no room")
  expect question_in(tab) == "W".repeat(100)
  expect_card_in_view(tab)
  expect not tab.overflows_horizontally(css(".panel, .scene small"))
}
