// A lesson that a teacher has made, and the rules for its name.
import bytes { Bytes }
import unicode
import ./layout { Layout }
import ./scenes { Scene }
import ./survey { most_strides, stride_mm }

pub const longest_name = 30
pub const longest_question = 100

// What the list of floor plans calls a drawing that's no lesson's.
pub const own_title = "Your own"

pub type Title = Text where 1 <= it.char_count() <= longest_name and unicode.trim(it) == it

// It's empty if there's no question.
pub type Question = Text where it.char_count() <= longest_question

// A length in millimeters that the slider can be set to.
pub type WalkLength = Int where 40 <= it <= most_strides * stride_mm and it % 20 == 0

// All of a lesson but its rooms.
pub data Heading { name: Title, question: Question, walk: WalkLength }

pub data Lesson { heading: Heading, layout: Layout }

pub Lesson is Bytes

pub table Refusal | reason: Str {
  no_name         | "Give the lesson a name."
  long_name       | "A name can have at most 30 characters."
  ready_made      | "A ready-made lesson has that name. Choose another."
  own             | "“Your own” is what an unsaved drawing is called. Choose another name."
  long_question   | "A question can have at most 100 characters."
}

// The heading to save a lesson under, from what was typed.
pub fn Heading.typed(name: Str, question: Str, walk: WalkLength) -> Heading fails Refusal {
  if unicode.trim(name).is_empty() { fail Refusal.no_name }
  if reservation_of(name) is some(refusal) { fail refusal }
  Heading {
    name: Title.of(unicode.trim(name)) else fail Refusal.long_name,
    question: Question.of(unicode.trim(question)) else fail Refusal.long_question,
    walk,
  }
}

// Names that differ only in their capitals have the same key.
pub fn key_of(name: Str) -> Text { unicode.name_key(name) }

// The list shows a run of spaces as one, so more of them don't make a name look different.
pub fn reservation_of(name: Str) -> Refusal? {
  key = key_of(unicode.words(name).join(" "))
  if key == key_of(own_title) { return :own }
  if Scene.all.any(scene => key_of(scene.title) == key) { :ready_made } else { none }
}
