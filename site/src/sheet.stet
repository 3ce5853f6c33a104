// What's on the board between one change and the next, and so what a step of Undo brings back.
import ./layout { Layout }
import ./plan { Plan }
import ./rooms { Room }
import ./scenes { Scene }

pub data Sheet { layout: Layout, source: Source }

// A plan that's drawn over some earlier rooms keeps their letters.
pub fn Sheet.of(plan: Plan, source: Source, earlier: [Room] = []) -> Sheet {
  Sheet { layout: Layout.of(plan, rooms.letters_after(plan, earlier)), source }
}

pub fn Sheet.ready_made(scene: Scene) -> Sheet { Sheet.of(scene.plan(), :ready_made(scene)) }

// Where a plan came from.
pub type Source = own | ready_made(Scene)

// What the list of floor plans shows.
pub fn Source.title(self) -> Text {
  match self {
    :own => "Your own"
    :ready_made(scene) => scene.title
  }
}

pub fn Source.question(self) -> Text {
  match self {
    :own => "Can you make a small room seem large?"
    :ready_made(scene) => scene.question
  }
}
