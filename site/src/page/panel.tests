// What the page says. None of this needs a GPU.
import test_tabs { BrowserTab, css, wait }
import ../helpers/browsers { open_without_gpu }

with test_tabs

test "the card follows a fooled household from its second walk until it has moved in" {
  set_time_limit(3m)
  tab = open_without_gpu()
  expect tab.texts(css(".doing")) == ["Mint's scouts are on their second walk, counting crossings."]
  wait(2s)
  expect tab.has_text(css(".verdict"), "So far, ")
  wait(16s)
  expect tab.texts(css(".doing")) == ["Mint has moved in."]
  expect tab.texts(css(".areas dd")) == ["600 mm²", "1,157 mm²"]
  expect tab.texts(css(".verdict")) == [
    "In the last vote, 242 of 321 believed that Mint would fit. They were wrong, and 80 ants had no room.",
  ]
  expect tab.texts(css(".chart g text")) == ["true area 600", "Mint needs 920"]

  // The scale is 320 wide, and 600 is three of its seven doublings up from 75.
  expect tab.attribute(css(".truth line"), "x1") is some(x) and x.starts_with("137.1")
  expect tab.count(css(".believers")) > 5 and tab.count(css(".doubters")) > 3
}

test "each room's tag has its true area, and then what it seems to be" {
  set_time_limit(3m)
  tab = open_without_gpu()
  expect tab.texts(css(".tag")).size == 8 and tab.texts(css(".tag"))[7] == "H 1,188 mm²"
  wait(15s)
  expect tab.texts(css(".tag .error-too_large")) == ["seems 1,157"]
  expect tab.texts(css(".tag .error-too_small")) == ["seems 404"]
  tab.press_in("H 1,188 mm² seems 404", "enter")
  expect tab.is_visible("Room H") and tab.has_text(css(".verdict"), "The rest were wrong")
}

test "a household can be sent to a room, and nothing moves while the world is paused" {
  set_time_limit(3m)
  tab = open_without_gpu()
  tab.click("Pause")
  tab.click("Send Clover")
  wait(10s)
  expect tab.texts(css(".doing")) == ["Clover is gathering its scouts to come here."]
  tab.press("f")
  wait(2s)
  expect tab.has_text(css(".doing"), "Clover's scouts are on their first walk")
}

test "bare rock asks for a room, and undo brings the old ones back" {
  set_time_limit(3m)
  tab = open_without_gpu()
  expect tab.is_disabled("Undo")
  tab.type("Floor plan", "Bare rock")
  expect tab.is_visible("There are no rooms yet. Drag across the rock to dig one.")
  expect tab.count(css(".tag")) == 0
  tab.click("Undo")
  expect tab.count(css(".tag")) == 8 and tab.value("Floor plan") == "gallery"
}

test "the followed scout's sum uses her own count, and she votes by its answer" {
  set_time_limit(3m)
  tab = open_without_gpu()
  expect tab.count(css(".answer small")) == 0
  wait(5s)
  for number in 300..310 {
    expect tab.is_visible("Scout {number}")
    expect tab.texts(css(".first")) == ["200 mm"] and tab.texts(css(".second")) == ["200 mm"]
    crossings = tab.texts(css(".crossings"))[0].cut(' ').0.to_int() else panic("no count")
    area = 25_464 / crossings
    expect tab.has_text(css(".answer"), "≈ {area.with_commas()} mm²")
    expect tab.is_visible(if area >= 920 { "She votes yes." } else { "She votes no." })
    tab.click("Follow another")
  }
}

test "the notebook has a line for each survey, with the newest first" {
  set_time_limit(3m)
  tab = open_without_gpu()
  tab.click("Notebook")
  expect tab.is_visible("No survey has been finished yet.")
  wait(15s)
  expect tab.texts(css("tbody td")) == [
    "2", "Honest and crooked", "H", "1188", "404", "0", "200", "Poppy (760)", "Fooled out of it",
    "", "1", "Honest and crooked", "B", "600", "1157", "50", "200", "Mint (920)", "Fooled into it",
    "",
  ]
  tab.click("Close")
  tab.click("How it works")
  expect tab.is_visible("To make a room seem larger") and tab.count(css("td")) == 0
}

test "a survey on its second walk keeps its length, and the next is as long as the slider says" {
  set_time_limit(3m)
  tab = open_without_gpu()
  tab.type("Length of a walk", "60")
  wait(1s)
  expect tab.is_visible("Walks: 60 mm") and tab.texts(css(".first")) == ["200 mm"]
  tab.click("Send Clover")
  wait(20s)
  expect tab.texts(css(".first")) == ["60 mm"]
  tab.click("How it works")
  expect tab.has_text(css("dialog"), "the new length waits for the next survey")
}

test "P pauses just after a floor plan has been picked, and doesn't pick Partitions" {
  set_time_limit(3m)
  tab = open_without_gpu()
  tab.type("Floor plan", "Magic carpets")
  tab.press_in("Floor plan", "p")
  expect tab.value("Floor plan") == "carpets" and tab.attribute("Pause", "aria-pressed") == "true"
}

fn is_pressed(tab: BrowserTab, label: Str) -> Bool {
  tab.attribute(label, "aria-pressed") == "true"
}

test "each letter does what the help says, whichever kind of control has the focus" {
  set_time_limit(3m)
  tab = open_without_gpu()
  for control in ["Notebook", "A 1,300 mm²", "Length of a walk", "Floor plan"] {
    for (key, button) in [
      ("w", "Partition"), ("l", "Lift floor"), ("e", "Fill"), ("d", "Dig"), ("f", "Fast"),
      ("p", "Pause"),
    ] {
      tab.press_in(control, key)
      expect is_pressed(tab, button)
    }

    for words in ["Step back", "Look closer"] {
      tab.press_in(control, "c")
      expect tab.is_visible(words)
    }
  }

  expect tab.value("Floor plan") == "gallery"
}
