// The notebook that all of a browser's tabs share, as one of them knows it.
//
// A browser has no lock on its storage, and a tab sees another's writes a moment late. So each line
// is stored once, under a key of its own, and is never rewritten. Two lines may then ask for the
// same number, and every tab settles that in the same way.
import bytes { Bytes }
import ./notebook { Draft, Line }
import ./old_notebook
import ./packing

// Older lines are torn out.
const most_lines = 500

// All of the notebook's keys begin with this, even the one that earlier releases used.
pub const prefix = "notebook"
expect old_notebook.key.starts_with(prefix)

// It has the time of the last Clear. Times are in milliseconds since 1970.
const clear_key = "notebook/cleared"
const never_cleared = 0

// The line's number is the one that was next after all that its tab knew of, and `cleared_at` is
// the last Clear that it knew of.
data Entry { line: Line, written_at: Int, cleared_at: Int }

Entry is Bytes

data Filed { key: Text, entry: Entry }

// A line that has yet to be stored under its key.
data Waiting { key: Text, draft: Draft, written_at: Int }

// `tab` is different in every tab, and `added` counts that tab's lines. `stored` is in the
// notebook's order, and `unstored` follows it.
pub type Ledger {
  tab: Text,
  added: Int = 0,
  stored: List<Filed> = [],
  unstored: List<Waiting> = [],
  cleared_at: Int = never_cleared,
  pub readonly is_damaged: Bool = false,
}
  // It never holds a line from before the last Clear that it has heard of.
  claim every filed in @stored { filed.entry.written_at > @cleared_at }
  claim every waiting in @unstored { waiting.written_at > @cleared_at }

// Here and below, `texts` is all that the storage has under the notebook's keys.
pub fn Ledger.new(tab: Str, texts: Map<Text, Text>) -> Ledger {
  var ledger = Ledger { tab }
  ledger.read(texts)
  ledger
}

// ## Reading

fn Ledger.read(edit self, texts: Map<Text, Text>) {
  claim @cleared_at >= old @cleared_at

  var found = List<Filed>(), cleared_at = @cleared_at, is_damaged = false
  for key, text in texts {
    if key == clear_key and time_in(text) is some(time) {
      cleared_at = max(cleared_at, time)
    } else if entries_in(key, text) is some(entries) {
      for entry in entries {
        found.push(Filed { key, entry })
        cleared_at = max(cleared_at, entry.cleared_at)
      }
    } else {
      is_damaged = true
    }
  }

  found.sort_by(it => (it.entry.number_after(cleared_at), it.entry.written_at, it.key[..]))
  (@stored, @is_damaged) = (found.filter(it => it.entry.written_at > @cleared_at), is_damaged)
  @drop_until(cleared_at)
}

fn is_time(time: Int) -> Bool { 0 <= time < 1 << 53 }

fn time_in(text: Str) -> Int? {
  time = try packing.unpack<Int>(text)
  if is_time(time) { time } else { none }
}

// There are none if the text is damaged.
fn entries_in(key: Str, text: Str) -> List<Entry>? {
  if key == old_notebook.key {
    (try old_notebook.lines_in(text)).map(undated)
  } else {
    [try entry_in(text)]
  }
}

fn entry_in(text: Str) -> Entry? {
  entry = try packing.unpack<Entry>(text)
  is_sound = 1 <= entry.line.number <= u32.max_value()
    and is_time(entry.written_at)
    and is_time(entry.cleared_at)
  if is_sound { entry } else { none }
}

// An earlier release's line has no time, so it's given the first one after `never_cleared`. It's
// then shown until there's a Clear, and any Clear takes it.
fn undated(line: Line) -> Entry {
  Entry { line, written_at: never_cleared + 1, cleared_at: never_cleared }
}

// The number that it asks for. It asks for none if its tab had yet to hear of the last Clear.
fn Entry.number_after(self, cleared_at: Int) -> Int {
  if @cleared_at == cleared_at { @line.number } else { 0 }
}

// Each stored line has the number that it asked for, or the next if that one is taken.
fn Ledger.numbers(self) -> List<Int> {
  var numbers = List<Int>()
  for filed in @stored {
    numbers.push(max((numbers.last() else 0) + 1, filed.entry.number_after(@cleared_at)))
  }

  numbers
}

// What the notebook shows, with the oldest line first.
pub fn Ledger.lines(self) -> List<Line> {
  var lines = List<Line>()
  for k, number in @numbers() { lines.push(Line { ..@stored[k].entry.line, number }) }
  for waiting in @unstored {
    lines.push(waiting.draft.numbered((lines.last()?.number else 0) + 1))
  }

  lines.remove_range(0, max(lines.size - most_lines, 0))
  lines
}

// ## Changing it

pub fn Ledger.has_unstored(self) -> Bool { not @unstored.is_empty() }

// They're shown at once, and are unstored until `store` succeeds.
pub fn Ledger.add(edit self, drafts: [Draft], now: Int) {
  // The clock may have been put back since the last Clear.
  written_at = max(now, @cleared_at + 1)
  for draft in drafts {
    @added += 1
    @unstored.push(Waiting { key: "{prefix}/{@tab}/{@added}", draft, written_at })
  }
}

// Returns a notice for the other tabs' `heed_clear`.
pub fn Ledger.clear(edit self, texts: Map<Text, Text>, now: Int) -> Text {
  claim @stored.is_empty() and @unstored.is_empty()

  @read(texts)
  var time = max(now, @cleared_at + 1)
  for filed in @stored { time = max(time, filed.entry.written_at) }
  for waiting in @unstored { time = max(time, waiting.written_at) }
  @drop_until(time)
  packing.pack(time)
}

pub fn Ledger.heed_clear(edit self, notice: Str) {
  if time_in(notice) is some(time) { @drop_until(time) }
}

fn Ledger.drop_until(edit self, time: Int) {
  cleared_at = max(@cleared_at, time)
  @stored.retain(filed => filed.entry.written_at > cleared_at)
  @unstored.retain(waiting => waiting.written_at > cleared_at)
  @cleared_at = cleared_at
}

// ## Storing

// Catches up with the storage, and then stores any Clear or line that it lacks. `set` stores a text
// or removes one, and returns false if it can't.
pub fn Ledger.store(edit self, texts: Map<Text, Text>, set: fn(Str, Str?) -> Bool) {
  // It makes no Clear of its own, and heeds one only if the storage tells of it.
  claim @cleared_at == old @cleared_at
    or any key, text in texts { tells_of_clear(key, text, @cleared_at) }

  // It holds every stored line that no Clear has taken.
  claim @holds_all_of(texts)

  // It adds no line to those that are waiting.
  claim every waiting in @unstored { (old @unstored).has(waiting) }

  // A waiting line goes on waiting or is stored as it was, unless such a Clear has taken it.
  claim every waiting in old @unstored {
    waiting.written_at <= @cleared_at
      or @unstored.has(waiting)
      or any filed in @stored { filed.holds(waiting) }
  }

  @read(texts)
  stored_clear = texts.get(clear_key).map(text => time_in(text)) else none
  lacks_clear = @cleared_at > (stored_clear else never_cleared)
  if not lacks_clear and not @has_unstored() { return }

  // What's cleared, torn out or damaged goes first, to make room.
  needed = Set.of(@stored[@first_needed()..].map(filed => copy filed.key))
  for key, text in texts {
    is_needed = if key == clear_key { time_in(text) is not none } else { needed.has(key) }
    if not is_needed { _ = set(key, none) }
  }

  // If this fails, the lines are gone all the same, and each later one tells of the Clear.
  if lacks_clear { _ = set(clear_key, packing.pack(@cleared_at)) }

  var number = @numbers().last() else 0
  while @unstored.first() is some(first) {
    number += 1
    entry = Entry {
      line: first.draft.numbered(number),
      written_at: first.written_at,
      cleared_at: @cleared_at,
    }

    if not set(first.key, packing.pack(entry)) { return }
    @stored.push(Filed { key: @unstored.remove(0).key, entry })
  }
}

spec fn tells_of_clear(key: Str, text: Str, time: Int) -> Bool {
  time_in(text) == time
    or entries_in(key, text) is some(entries) and entries.any(entry => entry.cleared_at == time)
}

spec fn Ledger.holds_all_of(self, texts: Map<Text, Text>) -> Bool {
  every key, text in texts {
    if key != clear_key and entries_in(key, text) is some(entries) {
      every entry in entries {
        entry.written_at <= @cleared_at or @stored.has(Filed { key, entry })
      }
    }
  }
}

spec fn Filed.holds(self, waiting: Waiting) -> Bool {
  @key == waiting.key and @entry.line == waiting.draft.numbered(@entry.line.number)
}

// The stored lines before this one are too old to be shown. It has the number that it asked for, so
// no line's number changes when they go.
fn Ledger.first_needed(self) -> Size {
  numbers = @numbers()
  for k in reverse 0..=@stored.size - most_lines {
    if numbers[k] == @stored[k].entry.number_after(@cleared_at) { return k }
  }

  0
}
