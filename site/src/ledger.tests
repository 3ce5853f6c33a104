// Tabs that write at the same moment, and see each other's writes late.

// Its median tells it from any other line.
fn draft_of(seems: Int) -> Draft {
  Draft {
    plan: "Your own",
    room: "A",
    area: 537,
    mats: 0,
    walk: 200,
    seems,
    household: "Clover",
    need: 240,
    outcome: "Rightly chose it",
    note: "",
  }
}

// What an earlier release stored, for lines with these numbers.
fn old_text(numbers: [Int]) -> Text {
  packing.pack(numbers.map(number => draft_of(number).numbered(number)))
}

data Write { key: Text, text: Text? }

// It has heard so many of the browser's writes and notices. `own` has its writes since then.
data Tab { ledger: Ledger, writes_heard: Size, notices_heard: Size, own: List<Write> = [] }

// `expected` has the median of each line since the last Clear, of which there have been `written`
// in all. The clock goes on by a millisecond at each deed.
type Browser {
  writes: List<Write> = [],
  notices: List<Text> = [],
  tabs: List<Tab> = [],
  opened: Int = 0,
  is_full: Bool = false,
  now: Int = 1000,
  expected: List<Int>,
  written: Int,
}

// It has three tabs, and an earlier release has written this many lines in it.
fn Browser.new(written: Size) -> Browser {
  var browser = Browser { expected: List.filled_by(written, k => k + 1), written }
  if written > 0 {
    text = old_text(browser.expected.last_items(500).reversed())
    browser.writes.push(Write { key: "notebook", text })
  }

  for _ in 0..3 {
    tab = browser.open_tab()
    browser.tabs.push(tab)
  }

  browser
}

fn texts_after(writes: [Write]) -> Map<Text, Text> {
  var texts = Map<Text, Text>()
  for write in writes {
    if write.text is some(text) {
      texts[write.key] = text
    } else {
      _ = texts.swap_remove(write.key)
    }
  }

  texts
}

fn Browser.open_tab(edit self) -> Tab {
  @opened += 1
  ledger = Ledger("{@opened}", texts_after(@writes))
  Tab { ledger, writes_heard: @writes.size, notices_heard: @notices.size }
}

type Which = Int where 0 <= it < 3

fn Browser.seen_by(self, k: Which) -> Map<Text, Text> {
  texts_after(@writes[..@tabs[k].writes_heard] + @tabs[k].own)
}

fn Browser.store(edit self, k: Which) {
  (texts, is_full) = (@seen_by(k), @is_full)
  var made = List<Write>()
  @tabs[k].ledger.store(texts, (key, text) => {
    if is_full and text is not none { return false }
    made.push(Write { key, text: text.map(it => "{it}") })
    true
  })

  @writes += made
  @tabs[k].own += made
}

type Deed = write | write_two | clear | hear_writes | hear_notices | reload | fill_or_free

fn Browser.do(edit self, k: Which, deed: Deed) {
  @now += 1
  match deed {
    :write | :write_two => for _ in 0..(if deed == :write { 1 } else { 2 }) {
      @written += 1
      @expected.push(@written)
      @tabs[k].ledger.add([draft_of(@written)], @now)
    }
    :clear => {
      texts = @seen_by(k)
      @notices.push(@tabs[k].ledger.clear(texts, @now))
      @expected.clear()
    }
    :hear_writes => (@tabs[k].writes_heard, @tabs[k].own) = (@writes.size, [])
    :hear_notices => {
      for notice in @notices[@tabs[k].notices_heard..] { @tabs[k].ledger.heed_clear(notice) }
      @tabs[k].notices_heard = @notices.size
    }
    // The browser asks before a tab with unstored lines is reloaded, and is told to stay.
    :reload => if not @tabs[k].ledger.has_unstored() {
      @do(k, :hear_notices)
      @tabs[k] = @open_tab()
    }
    :fill_or_free => @is_full = not @is_full
  }

  @store(k)
}

// Once the storage is free and every tab has heard everything, they all show the last 500 lines
// since the last Clear, as a new tab does. Returns those lines, with the oldest first.
fn Browser.settle(edit self) -> List<Line> {
  @is_full = false
  for deed in [Deed.hear_notices, Deed.hear_writes, Deed.hear_writes] {
    for k in 0..3 { @do(k, deed) }
  }

  lines = @open_tab().ledger.lines()
  expect @tabs.all(tab => tab.ledger.lines() == lines and not tab.ledger.has_unstored())
  expect lines.map(line => line.number)
    == List.filled_by(min(@expected.size, 500), k => @expected.size - k).reversed()
  medians = Set.of(lines.map(line => line.seems))
  expect medians.size == lines.size and lines.all(line => @expected.has(line.seems))
  lines
}

type Past = nothing | a_few | nearly_full | overfull

table lines_in(past: Past) -> Size {
  :nothing     => 0
  :a_few       => 3
  :nearly_full => 498
  :overfull    => 700
}

test "however late tabs hear of each other, they end with each line since the last Clear, once" (
  past: Past,
  deeds: [(Which, Deed); 24],
) {
  set_time_limit(3m)
  var browser = Browser(lines_in(past))
  for (k, deed) in deeds { browser.do(k, deed) }
  medians = browser.settle().map(line => line.seems)

  // Only an earlier release's lines are old enough to be torn out.
  torn_out = browser.expected.size - medians.size
  expect medians.sorted() == browser.expected[torn_out..]
}

test "tabs that always finish together keep the last 500 lines, and don't fill the storage" {
  set_time_limit(3m)
  var browser = Browser(each(0, 700))
  for _ in 0..90 {
    for deed in [Deed.write_two, Deed.hear_writes] {
      for k in 0..3 { browser.do(k, deed) }
    }
  }

  medians = browser.settle().map(line => line.seems)
  expect medians[4..].all(seems => seems > browser.written - 498)

  // Old lines go a round of six at a time, and those that the last round pushed out go at the next.
  texts = texts_after(browser.writes)
  expect texts.size < 500 + 2 * 6 and not texts.has("notebook")
}

test "a line that's written after Clear is kept, even if the clock has stopped or been put back" {
  var browser = Browser(3)
  back = each(0, 100)
  for (k, deed) in [
    (0, Deed.write),
    (0, Deed.clear),
    (0, Deed.write),
    (0, Deed.clear),
    (1, Deed.hear_writes),
    (1, Deed.write),
  ] {
    browser.now -= back + 1
    browser.do(k, deed)
  }

  expect browser.settle().map(line => line.seems) == [6]
}

test "a damaged line is left out, and the others keep their numbers" {
  var browser = Browser(0)
  for _ in 0..3 { browser.do(0, :write) }
  entry = Entry { line: draft_of(2).numbered(2), written_at: 1002, cleared_at: 0 }
  text = each(
    "[]",
    packing.pack(Entry { ..entry, written_at: Int.max_value() }),
    packing.pack(Entry { ..entry, cleared_at: Int.max_value() }),
    packing.pack(Entry { ..entry, line: draft_of(2).numbered(Int.max_value()) }),
  )
  browser.writes.push(Write { key: "notebook/1/2", text })
  browser.do(0, :hear_writes)
  ledger = browser.open_tab().ledger
  expect ledger.is_damaged and ledger.lines().map(line => line.number) == [1, 3]
  browser.do(0, each(Deed.write, Deed.clear))
  expect not browser.open_tab().ledger.is_damaged
}

fn read_back(numbers: [Int]) -> Ledger {
  Ledger("", texts_after([Write { key: "notebook", text: old_text(numbers) }]))
}

test "an earlier release's lines are read only if they're numbered as it would have" {
  right: List<List<Int>> = [[], [2, 1], List.filled_by(500, k => 700 - k)]
  for numbers in right {
    ledger = read_back(numbers)
    expect not ledger.is_damaged
      and ledger.lines() == numbers.reversed().map(n => draft_of(n).numbered(n))
  }

  wrong: List<List<Int>> = [
    [1, 1],
    [1, 2],
    [0],
    [-1],
    [3, 2],
    List.filled_by(501, k => 700 - k),
    List.filled_by(500, k => Int.max_value() - k),
  ]
  expect wrong.all(
    numbers => read_back(numbers).is_damaged and read_back(numbers).lines().is_empty()
  )
}
