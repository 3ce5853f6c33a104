// The board and the length of a walk, in the browser's storage. A tab reads them only as it opens,
// and writes them only when they change, so tabs leave each other's alone.
import ../lesson { WalkLength }
import ../packing
import ../sheet { Steps }

// A part's name is its key in the storage.
pub table Part | title: Str {
  board        | "board"
  walk         | "length of a walk"
}

fn stored(part: Part) -> Text? { Storage.get(:local, part.name) }

// ## As the tab opened

pub var found_steps = stored(:board).map(text => Steps.read(text)) else none
pub var found_walk = stored(:walk).map(text => packing.unpack<WalkLength>(text)) else none
pub var damaged = Part.all.filter(part => stored(part) is not none and not was_found(part))

fn was_found(part: Part) -> Bool {
  match part {
    :board => @found_steps is not none
    :walk => @found_walk is not none
  }
}

// ## Changes

// Text that's waiting to be stored, and what was there when it was first tried.
data Waiting { text: Text, over: Text? }

var waiting = Map<Part, Waiting>()

pub live has_unstored = not @waiting.is_empty()

// These two are unstored until `store_waiting` succeeds.
pub fn set_steps(steps: Steps) { set(:board, packing.pack(steps)) }

pub fn set_walk(walk: WalkLength) { set(:walk, packing.pack(walk)) }

fn set(part: Part, text: Str) { @waiting[part] = Waiting { text, over: stored(part) } }

// Returns true if a part has stopped waiting. If another tab has stored that part meanwhile, its
// change is the later one, and stands.
pub fn store_waiting() -> Bool {
  count = @waiting.size
  for part, it in copy @waiting {
    if stored(part) != it.over or Storage.set(:local, part.name, it.text) {
      _ = @waiting.swap_remove(part)
    }
  }

  @waiting.size < count
}
