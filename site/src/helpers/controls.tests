// Using the page's controls, and reading what it says.
import test_tabs { BrowserTab, becomes_true, css, wait }

// The view of the board is fitted to the window at the first frame.
pub fn pause(tab: BrowserTab) {
  tab.click("Pause")
  wait(500ms)
}

// After a reload, the households set out together from camp, for the rooms from A on.
pub fn pick_and_reload(tab: BrowserTab, plan: Str) {
  tab.type("Floor plan", plan)
  tab.reload()
}

// Waits until the selected room's card says this of its household.
pub fn wait_until_doing(tab: BrowserTab, words: Str) {
  expect becomes_true(60s, () => tab.has_text(css(".doing"), words))
}

// Each room's letter and true area, from its tag.
pub fn areas_in(tab: BrowserTab) -> List<Text> {
  tab.texts(css(".tag")).map(text => text.cut_text(" mm²").0)
}

pub fn clear_notebook_in(tab: BrowserTab) {
  for button in ["Notebook", "Clear", "Clear it", "Close"] { tab.click(button) }
}

// ## Lessons

// What the Floor plan list shows while it's shut.
pub fn listed(tab: BrowserTab) -> Text { tab.texts(css(".scene option:checked")).join("|") }

pub fn question_in(tab: BrowserTab) -> Text { tab.texts(css(".scene small")).join("|") }

// What the Floor plan list has after the ready-made lessons.
pub fn saved_names(tab: BrowserTab) -> List<Text> {
  titles = tab.texts(css(".scene option"))
  titles[(titles.find("Bare rock") else panic("it's always listed")) + 1..]
}

// It leaves open any question or complaint.
pub fn save_as(tab: BrowserTab, name: Str, question: Str = "") {
  tab.click("Save lesson")
  tab.type("Name", name)
  if not question.is_empty() { tab.type("Question (optional)", question) }
  tab.click("Save")
}

// The address that Copy link gives, without its site.
pub fn copied_link(tab: BrowserTab) -> Text {
  tab.click("Copy link")
  whole = tab.copied() else panic("nothing was copied")
  expect whole.starts_with("http") and whole.size <= 2000 and tab.is_visible("The link is copied.")
  "/#" + (whole.cut_text("/#").1 else panic("it has no lesson"))
}
