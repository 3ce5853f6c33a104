// What the selected room's card and its line in the notebook say, at 1280 by 720.
import test_tabs { BrowserTab, css }
import ../looking { click_at, open_on_bare_rock, open_on_carpets, wait_until_doing }

with test_tabs

test "a vote with no believer doesn't speak of the rest" {
  set_time_limit(6m)
  tab = open_on_bare_rock()
  click_at(tab, 40.0, 40.0)
  wait_until_doing(tab, "voting")
  expect tab.texts(css(".verdict"))
    == ["In the last vote, none of the 321 believed that Clover would fit. They were right."]
}

test "the line of a household that's called away during its vote doesn't say that it moved in" {
  set_time_limit(6m)
  tab = open_on_carpets(:clover)
  wait_until_doing(tab, "Clover's scouts are in camp, voting")
  tab.click(css(".tag", showing: "B 504"))
  tab.click("Send Clover")
  wait_until_doing(tab, "Clover's scouts are on their first walk")
  tab.click("Notebook")
  [_, room, _, median, _, _, _, outcome, _] = line_of(tab, "Clover") else panic("no line")
  expect room == "A" and outcome == "Rightly chose it"
  expect median.to_int() is some(seems) and 429 <= seems <= 579
  expect not tab.has_text(css("dialog"), "Moved in")
}

// The cells of the household's only line in the notebook.
fn line_of(tab: BrowserTab, household: Str) -> List<Text> {
  cells = tab.texts(css("tbody td"))
  at = cells.find_where(cell => cell.starts_with(household)) else panic("it has no line")
  cells[at - 6..at + 3]
}
