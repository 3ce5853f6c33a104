// What the browser keeps from one visit to the next. A tab reads its board only as it opens, and
// writes it only when it changes, so tabs leave each other's alone. They all share the notebook.
import browser
import page
import router
import storage
import extra/text_order
import widgets/toasts
import ../ledger { Ledger }
import ../lesson { Lesson, WalkLength }
import ../notebook { Line }
import ../opening { Leftovers }
import ../packing
import ../sheet { Steps }

table Part | title: Str {
  board    | "board"
  walk     | "length of a walk"
}

fn stored(part: Part) -> Text? { Storage.get(:local, part.name) }

// ## Reading

pub var leftovers = Leftovers {
  steps: stored(:board).map(text => Steps.read(text)) else none,
  walk: stored(:walk).map(text => packing.unpack<WalkLength>(text)) else none,
  has_notebook: not notebook_texts().is_empty(),
  lessons: saved_lessons(),
}

var damaged = Part.all.filter(part => stored(part) is not none and not has(@leftovers, part))

fn has(found: Leftovers, part: Part) -> Bool {
  match part {
    :board => found.steps is not none
    :walk => found.walk is not none
  }
}

task tell_of_damage {
  for part in @damaged { tell_left_out(part.title) }
  if @book.is_damaged { tell_left_out("notebook") }

  if lesson_keys().any(key => lesson_under(key) is none) {
    toasts.show("A saved lesson is damaged, and was left out.", kind: :error, duration: 0s)
  }
}

fn tell_left_out(title: Str) {
  toasts.show("The stored {title} is damaged, and was left out.", kind: :error, duration: 0s)
}

// ## Writing

// Text that's waiting to be stored, and what was there when it was first tried.
data Waiting { text: Text, over: Text? }

var waiting = Map<Part, Waiting>()
var has_refused_lesson = false

live has_unstored = not @waiting.is_empty() or @book.has_unstored()

pub fn keep_board(steps: Steps) { keep(:board, packing.pack(steps)) }

pub fn keep_walk(walk: WalkLength) { keep(:walk, packing.pack(walk)) }

fn keep(part: Part, text: Str) {
  @waiting[part] = Waiting { text, over: stored(part) }
  store_waiting()
}

// If another tab has stored a part meanwhile, its change is the later one, and stands.
pub fn store_waiting() {
  for part, it in copy @waiting {
    if stored(part) != it.over or Storage.set(:local, part.name, it.text) {
      _ = @waiting.swap_remove(part)
      @has_refused_lesson = false
    }
  }

  if @book.has_unstored() {
    store_notebook()
    if not @book.has_unstored() { @has_refused_lesson = false }
  }
}

task tell_of_failure {
  run while @has_unstored

  words = "Your latest changes couldn't be stored in this browser, so a reload would lose them."
  while await toasts.show_with_button(words, "Try again", kind: :error, duration: 0s) {
    store_waiting()
  }
}

task guard_changes {
  run while @has_refused_lesson or @has_unstored

  await router.ask_before_leaving("Leave, and lose what couldn't be stored?")
}

// ## The notebook

var book = Ledger(page.uuid(), notebook_texts())

// The newest line comes first.
pub live notebook = @book.lines()

fn notebook_texts() -> Map<Text, Text> {
  var texts = Map<Text, Text>()
  for key in Storage.keys(:local).filter(key => key.starts_with(ledger.prefix)) {
    texts[key] = Storage.get(:local, key) else continue
  }

  texts
}

pub fn store_notebook() {
  @book.store(notebook_texts(), (key, text) => Storage.set(:local, key, text))
}

live other_tabs = storage.watch(ledger.prefix, on.outside_change: store_notebook())

pub fn keep_lines(lines: [Line]) {
  @book.add(lines, Clock.now().ms())
  store_waiting()
}

// If the storage is full, it can't tell the other tabs of a Clear, and those are just the ones that
// may have unstored lines. So they're told directly as well.
var clears: BroadcastChannel? = none

task hear_of_clears {
  channel = BroadcastChannel(ledger.prefix)
  @clears = channel
  loop {
    message = await channel.next_message()
    @book.heed_clear(message.data?.as_text() else continue)
    store_notebook()
  }
}

pub fn clear_notebook() {
  notice = @book.clear(notebook_texts(), Clock.now().ms())
  store_notebook()
  store_waiting()
  if @clears is some(channel) { channel.post_message(notice) }
}

// ## Lessons
// Each has a key of its own, so that no tab's save can lose another's.

pub const lesson_prefix = "lesson/"

fn key_for(name: Str) -> Text { lesson_prefix + lesson.key_of(name) }

fn lesson_keys() -> List<Text> {
  Storage.keys(:local).filter(key => key.starts_with(lesson_prefix))
}

// There's none unless it could have been saved there. Its layout is tried when it's picked.
fn lesson_under(key: Str) -> Lesson? {
  found = try packing.unpack<Lesson>(try Storage.get(:local, key))
  name = found.heading.name
  if key == key_for(name) and lesson.reservation_of(name) is none { found } else { none }
}

pub fn saved_as(name: Str) -> Lesson? { lesson_under(key_for(name)) }

// They're in alphabetical order.
pub fn saved_lessons() -> List<Lesson> {
  var found = lesson_keys().filter_map(key => lesson_under(key))
  text_order.sort_by(edit found, it => it.heading.name)
  found
}

// Returns false, and leaves any earlier lesson of that name, if it can't be stored.
pub fn keep_lesson(saved: Lesson) -> Bool {
  @has_refused_lesson = not Storage.set(:local, key_for(saved.heading.name), packing.pack(saved))
  not @has_refused_lesson
}

pub fn remove_lesson(name: Str) -> Bool { Storage.set(:local, key_for(name), none) }
