// The notebook's Plan column, and its buttons. None of this needs a GPU.
import test_tabs { css, wait }
import ../helpers/browsers { open_without_gpu }

with test_tabs

const headings = "No.,Plan,Room,True mm2,Median mm2,Mats %,Walk mm,Household,Need mm2,Outcome,Note"

test "the download has the oldest line first, with its plan and no commas in its numbers" {
  set_time_limit(3m)
  tab = open_without_gpu()
  wait(15s)
  tab.type("Floor plan", "Bare rock")
  tab.click("Notebook")
  tab.click("Download")
  [file] = tab.downloads() else panic("there should be one file")
  expect file.name == "ant-surveys.csv"
  expect file.text().lines() == [
    headings,
    "1,Honest and crooked,B,600,1157,50,200,Mint,920,Fooled into it,",
    "2,Honest and crooked,H,1188,404,0,200,Poppy,760,Fooled out of it,",
  ]
}

test "Clear asks first, and then the numbers start over" {
  set_time_limit(3m)
  tab = open_without_gpu()
  wait(10s)
  tab.click("Notebook")
  tab.click("Clear")
  tab.click("Cancel")
  expect tab.count(css("tbody tr", showing: "Mint (920)")) == 1
  tab.click("Clear")
  tab.click("Clear it")
  expect tab.is_visible("No survey has been finished yet.")
  tab.click("Download")
  expect tab.downloads()[0].text() == "{headings}\r\n"
  wait(5s)
  expect tab.texts(css("tbody td"))[..3] == ["1", "Honest and crooked", "H"]
}
