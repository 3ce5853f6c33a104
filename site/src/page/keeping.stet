// What the browser keeps from one visit to the next. A tab reads its board and its notebook only as
// it opens, and writes each only when it changes, so tabs leave each other's alone.
import router
import widgets/toasts
import ../notebook { Notebook }
import ../opening { Leftovers }
import ../packing
import ../sheet { Steps, WalkLength }

table Part | title: Str {
  board    | "board"
  walk     | "length of a walk"
  notebook | "notebook"
}

fn stored(part: Part) -> Text? { Storage.get(:local, part.name) }

// ## Reading

pub var leftovers = Leftovers {
  steps: stored(:board).map(text => Steps.read(text)) else none,
  walk: stored(:walk).map(text => packing.unpack<WalkLength>(text)) else none,
  notebook: stored(:notebook).map(text => Notebook.read(text)) else none,
}

var damaged = Part.all.filter(part => stored(part) is not none and not has(@leftovers, part))

fn has(found: Leftovers, part: Part) -> Bool {
  match part {
    :board => found.steps is not none
    :walk => found.walk is not none
    :notebook => found.notebook is not none
  }
}

task tell_of_damage {
  for part in @damaged {
    toasts.show("The stored {part.title} is damaged, and was left out.", kind: :error, duration: 0s)
  }
}

// ## Writing

// Text that's waiting to be stored, and what was there when it was first tried.
data Waiting { text: Text, over: Text? }

var waiting = Map<Part, Waiting>()
var has_failed = false

pub fn keep_board(steps: Steps) { keep(:board, packing.pack(steps)) }

pub fn keep_walk(walk: WalkLength) { keep(:walk, packing.pack(walk)) }

pub fn keep_notebook(notebook: Notebook) { keep(:notebook, packing.pack(notebook.lines)) }

fn keep(part: Part, text: Str) {
  @waiting[part] = Waiting { text, over: stored(part) }
  store_waiting()
}

// If another tab has stored a part meanwhile, its change is the later one, and stands.
fn store_waiting() {
  for part, it in copy @waiting {
    if stored(part) != it.over or Storage.set(:local, part.name, it.text) {
      _ = @waiting.swap_remove(part)
    }
  }

  @has_failed = not @waiting.is_empty()
}

task tell_of_failure {
  run while @has_failed

  words = "Your latest changes couldn't be stored in this browser, so a reload would lose them."
  while await toasts.show_with_button(words, "Try again", kind: :error, duration: 0s) {
    store_waiting()
  }
}

task guard_changes {
  run while @has_failed

  await router.ask_before_leaving("Leave, and lose what couldn't be stored?")
}
