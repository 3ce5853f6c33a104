// What the browser keeps from one visit to the next. The board, the notebook and the lessons each
// have a file of their own, and this has the rule that joins them: a change that couldn't be stored
// is tried again at each later one.
import ../lesson { Lesson, WalkLength }
import ../notebook { Draft }
import ../opening { Leftovers }
import ../sheet { Steps }
import ./stored_board
import ./stored_lessons
import ./stored_notebook

pub fn leftovers() -> Leftovers {
  Leftovers {
    steps: stored_board.found_steps,
    walk: stored_board.found_walk,
    has_notebook: stored_notebook.has_been_used(),
    has_lessons: not stored_lessons.all.is_empty(),
  }
}

pub live has_unstored = stored_board.has_unstored or stored_notebook.has_unstored

pub fn keep_board(steps: Steps) {
  stored_board.set_steps(steps)
  store_waiting()
}

pub fn keep_walk(walk: WalkLength) {
  stored_board.set_walk(walk)
  store_waiting()
}

pub fn keep_lines(drafts: [Draft]) {
  stored_notebook.add(drafts)
  store_waiting()
}

// It may have made room for a board that didn't fit.
pub fn clear_notebook() {
  stored_notebook.clear()
  store_waiting()
}

// A lesson is the exception, and isn't tried again. This is true from its refusal until
// `store_waiting` next gets a change through. Saving a lesson leads to that too, since it gives the
// board a new name.
pub var has_refused_lesson = false

// Returns false if it can't be stored.
pub fn keep_lesson(saved: Lesson) -> Bool {
  is_stored = stored_lessons.store(saved)
  if not is_stored { @has_refused_lesson = true }
  is_stored
}

pub fn store_waiting() {
  has_stored_board = stored_board.store_waiting()
  has_stored_lines = stored_notebook.store_waiting()
  if has_stored_board or has_stored_lines { @has_refused_lesson = false }
}
