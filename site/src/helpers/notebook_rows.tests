// Reading the notebook's table and its file, by their headings. Rows come with the oldest first.
import test_tabs { BrowserTab, css }

pub data Row {
  number: Int,
  plan: Text,
  room: Text,
  area: Int,
  median: Int,
  mats: Int,
  walk: Int,
  household: Text,
  need: Int,
  outcome: Text,
  note: Text,
}

// Opens the notebook, reads its table and closes it.
pub fn notebook_in(tab: BrowserTab) -> List<Row> {
  tab.click("Notebook")
  (headings, texts) = (tab.texts(css("thead th")), tab.texts(css("tbody td")))
  tab.click("Close")
  texts.chunks(headings.size).list().reversed().map(row => {
    // The table has "Foxglove (1,120)" where the file has two cells.
    var cells = by_heading(headings.map(heading => heading.replace("²", "2")), row)
    both = text_under(cells, "Household")
    (household, some(need)) = both.cut_text(" (") else panic("it should give the need")
    cells["Household"] = household
    cells["Need mm2"] = need.replace(",", "").replace(")", "")
    found = row_of(cells)
    expect both == "{found.household} ({found.need.with_commas()})"
    found
  })
}

// The household's only row.
pub fn row_for(tab: BrowserTab, household: Str) -> Row {
  [row] =
    notebook_in(tab).filter(row => row.household == household) else panic("it should have one")
  row
}

// Downloads the file, which has to have the same rows as the table. No cell may have a comma.
pub fn downloaded_from(tab: BrowserTab) -> List<Row> {
  for button in ["Notebook", "Download", "Close"] { tab.click(button) }
  file = tab.downloads().last()?.text() else panic("nothing was downloaded")
  lines: List<List<Text>> = file.lines().map(line => line.split(',').list().map(cell => "{cell}"))
  rows = lines[1..].map(cells => row_of(by_heading(lines[0], cells)))
  expect rows == notebook_in(tab)
  rows
}

fn by_heading(headings: [Text], cells: [Text]) -> Map<Text, Text> {
  var found = Map<Text, Text>()
  for k, heading in headings { found[heading] = cells[k] }
  found
}

fn row_of(cells: Map<Text, Text>) -> Row {
  Row {
    number: number_under(cells, "No."),
    plan: text_under(cells, "Plan"),
    room: text_under(cells, "Room"),
    area: number_under(cells, "True mm2"),
    median: number_under(cells, "Median mm2"),
    mats: number_under(cells, "Mats %"),
    walk: number_under(cells, "Walk mm"),
    household: text_under(cells, "Household"),
    need: number_under(cells, "Need mm2"),
    outcome: text_under(cells, "Outcome"),
    note: text_under(cells, "Note"),
  }
}

fn text_under(cells: Map<Text, Text>, heading: Str) -> Text {
  cells.get(heading) else panic("there's no column {heading}")
}

fn number_under(cells: Map<Text, Text>, heading: Str) -> Int {
  text_under(cells, heading).to_int() else panic("{heading} should be a plain number")
}
