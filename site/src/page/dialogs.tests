// The notebook's dialog: its table, Clear and Download.
import test_tabs { css, wait }
import ../helpers/browsers { open_paused, open_without_gpu }
import ../helpers/canvas { draw_three_rooms }
import ../helpers/controls { save_as, wait_until_doing }
import ../helpers/notebook_rows { row_for }

with test_tabs

const headings = "No.,Plan,Room,True mm2,Median mm2,Mats %,Walk mm,Household,Need mm2,Outcome,Note"

test "the download has the oldest line first, with its plan and no commas in its numbers" {
  set_time_limit(3m)
  tab = open_without_gpu()
  wait(15s)
  tab.type("Floor plan", "Bare rock")
  tab.click("Notebook")
  tab.click("Download")
  [file] = tab.downloads() else panic("there should be one file")
  expect file.name == "ant-surveys.csv"
  expect file.text().lines() == [
    headings,
    "1,Honest and crooked,B,600,1157,50,200,Mint,920,Fooled into it,",
    "2,Honest and crooked,H,1188,404,0,200,Poppy,760,Fooled out of it,",
  ]
}

test "Clear asks first, and then the numbers start over" {
  set_time_limit(3m)
  tab = open_without_gpu()
  wait(10s)
  tab.click("Notebook")
  tab.click("Clear")
  tab.click("Cancel")
  expect tab.count(css("tbody tr", showing: "Mint (920)")) == 1
  tab.click("Clear")
  tab.click("Clear it")
  expect tab.is_visible("No survey has been finished yet.")
  tab.click("Download")
  expect tab.downloads()[0].text() == "{headings}\r\n"
  wait(5s)
  expect tab.texts(css("tbody td"))[..3] == ["1", "Honest and crooked", "H"]
}

test "Flax's line outlasts a reload, and is in the download with its lesson's name" {
  set_time_limit(6m)
  tab = open_paused()
  draw_three_rooms(tab)
  save_as(tab, "Felt, and walls")
  tab.click(css(".tag", showing: "B 537"))
  tab.click("Send Flax")
  tab.click("Play")
  wait_until_doing(tab, "Flax's scouts are in camp, voting")
  median = tab.texts(css(".areas dd"))[1].cut(' ').0.replace(",", "")
  tab.reload()
  flax = row_for(tab, "Flax")
  expect (flax.plan, flax.room, flax.area) == ("Felt, and walls", "B", 537)
  expect "{flax.median}" == median

  save_as(tab, "=1+1")
  tab.click("Send Foxglove")
  wait_until_doing(tab, "Foxglove's scouts are in camp, voting")
  foxglove = row_for(tab, "Foxglove")
  expect foxglove.plan == "=1+1" and foxglove.need == 1120
  tab.click("Notebook")
  expect not tab.overflows_horizontally(css("dialog, th, td"))
  expect tab.bounding_boxes(css("th")).all(box => box.x + box.width < 1260.0)
  tab.click("Download")
  lines = tab.downloads()[0].text().lines().map(line => "{line}")[1..]
  expect every k, line in lines { line.starts_with("{k + 1},") }
  expect lines.any(line => line.contains(",\"Felt, and walls\",B,537,{median},40,120,Flax,600,"))
  expect lines.any(line => line.contains(",'=1+1,B,537,") and line.contains(",Foxglove,1120,"))
}
