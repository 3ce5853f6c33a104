// What's on the board between one change and the next, and so what a step of Undo brings back.
import bytes { Bytes }
import ./layout { Layout }
import ./lesson { Heading }
import ./packing
import ./plan { Plan }
import ./rooms { Room }
import ./scenes { Scene }

pub data Sheet { layout: Layout, source: Source }

// A plan that's drawn over some earlier rooms keeps their letters.
pub fn Sheet.of(plan: Plan, source: Source, earlier: [Room] = []) -> Sheet {
  Sheet { layout: Layout.of(plan, rooms.letters_after(plan, earlier)), source }
}

pub fn Sheet.ready_made(scene: Scene) -> Sheet { Sheet.of(scene.plan(), :ready_made(scene)) }

pub const most_steps = 100

// All the sheets that Undo and Redo can reach, oldest first, and which of them is on the board.
pub data Steps { sheets: List<Sheet>, at: Size } where at < sheets.size <= most_steps + 1

pub Steps is Bytes

pub proof fn steps_read_back(steps: Steps) {
  claim if Steps.read(packing.pack(steps)) is some(found) { found == steps }
}

// There are none unless every one of them opens.
pub fn Steps.read(text: Str) -> Steps? {
  claim if result is some(steps) {
    every sheet in steps.sheets { sheet.layout.open() is not none }
  }

  steps = try packing.unpack<Steps>(text)
  if steps.sheets.all(sheet => sheet.layout.open() is not none) { steps } else { none }
}

// Where a plan came from.
pub type Source = own | ready_made(Scene) | saved(Heading) | linked(Heading)

// What the list of floor plans shows.
pub fn Source.title(self) -> Text {
  match self {
    :own => lesson.own_title
    :ready_made(scene) => scene.title
    :saved(heading) => heading.name
    :linked(heading) => "{heading.name} (from a link)"
  }
}

pub fn Source.question(self) -> Text {
  match self {
    :own => "Can you make a small room seem large?"
    :ready_made(scene) => scene.question
    :saved(heading) | :linked(heading) => heading.question
  }
}
