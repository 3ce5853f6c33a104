// A lesson as the part of an address after its #, which a browser never sends to a server.
import ./layout { Layout }
import ./lesson { Heading, Lesson, WalkLength }
import ./packing
import ./sheet { Source }

const prefix = "lesson="

// The lesson on the board, with the present walk's length.
pub fn lesson_of(source: Source, layout: Layout, walk: WalkLength) -> Lesson {
  heading = match source {
    :own => Heading { name: "Untitled", question: "", walk }
    :ready_made(scene) => Heading { name: scene.title, question: scene.question, walk }
    :saved(was) | :linked(was) => Heading { ..was, walk }
  }

  Lesson { heading, layout }
}

pub fn fragment_for(sent: Lesson) -> Text { prefix + packing.pack(sent) }

// There's none if it's damaged.
pub fn lesson_in(fragment: [u8]) -> Lesson? {
  packing.unpack<Lesson>(try fragment.strip_prefix(prefix))
}

pub proof fn comes_through(sent: Lesson) { claim lesson_in(fragment_for(sent)) == sent }

// Of two links that differ in just one character, at most one is taken.
pub proof fn shows_any_change(fragment: [u8], at: Size, other: u8) {
  require at < fragment.size and other != fragment[at]
  claim lesson_in(fragment) is none or lesson_in(fragment.with_item_at(at, other)) is none

  if at >= prefix.size {
    packed = fragment[prefix.size..]
    packing.seal_shows_change(packed, at - prefix.size, other)
  }
}
