// What's on the board between one change and the next, and so what a step of Undo brings back.
import bytes { Bytes }
import ./layout { Layout }
import ./packing
import ./plan { Plan }
import ./rooms { Room }
import ./scenes { Scene }
import ./survey { most_strides, stride_mm }

pub data Sheet { layout: Layout, source: Source }

// A plan that's drawn over some earlier rooms keeps their letters.
pub fn Sheet.of(plan: Plan, source: Source, earlier: [Room] = []) -> Sheet {
  Sheet { layout: Layout.of(plan, rooms.letters_after(plan, earlier)), source }
}

pub fn Sheet.ready_made(scene: Scene) -> Sheet { Sheet.of(scene.plan(), :ready_made(scene)) }

pub const most_steps = 100

// All the sheets that Undo and Redo can reach, oldest first, and which of them is on the board.
pub data Steps { sheets: List<Sheet>, at: Size } where at < sheets.size <= most_steps + 1

pub Steps is Bytes

// There are none unless every one of them opens.
pub fn Steps.read(text: Str) -> Steps? {
  steps = try packing.unpack<Steps>(text)
  if steps.sheets.all(sheet => sheet.layout.open() is not none) { steps } else { none }
}

// A length in millimeters that the slider can be set to.
pub type WalkLength = Int where 40 <= it <= most_strides * stride_mm and it % 20 == 0

// Where a plan came from.
pub type Source = own | ready_made(Scene)

// What the list of floor plans shows.
pub fn Source.title(self) -> Text {
  match self {
    :own => "Your own"
    :ready_made(scene) => scene.title
  }
}

pub fn Source.question(self) -> Text {
  match self {
    :own => "Can you make a small room seem large?"
    :ready_made(scene) => scene.question
  }
}
