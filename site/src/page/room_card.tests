// What the selected room's card says, at 1280 by 720.
import test_tabs { css }
import ../looking { click_at, open_on_bare_rock, wait_until_doing }

with test_tabs

test "a vote with no believer doesn't speak of the rest" {
  set_time_limit(6m)
  tab = open_on_bare_rock()
  click_at(tab, 40.0, 40.0)
  wait_until_doing(tab, "voting")
  expect tab.texts(css(".verdict"))
    == ["In the last vote, none of the 321 believed that Clover would fit. They were right."]
}
