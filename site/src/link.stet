// A lesson as the part of an address after its #, which a browser never sends to a server.
import ./layout { Layout }
import ./lesson { Heading, Lesson, WalkLength }
import ./packing
import ./sheet { Source }

const prefix = "lesson="

// The lesson on the board, with the present walk's length.
pub fn lesson_of(source: Source, layout: Layout, walk: WalkLength) -> Lesson {
  heading = match source {
    :own => Heading { name: "Untitled", question: "", walk }
    :ready_made(scene) => Heading { name: scene.title, question: scene.question, walk }
    :saved(was) | :linked(was) => Heading { ..was, walk }
  }

  Lesson { heading, layout }
}

pub fn fragment_for(sent: Lesson) -> Text { prefix + packing.pack(sent) }

// There's none if it's damaged.
pub fn lesson_in(fragment: [u8]) -> Lesson? {
  packing.unpack<Lesson>(try fragment.strip_prefix(prefix))
}
