// What the page says when something that was stored or sent is damaged, or something could be lost.
import router
import widgets/toasts
import ./keeping
import ./play
import ./stored_board
import ./stored_lessons
import ./stored_notebook

task tell_of_damage {
  for part in stored_board.damaged { tell_left_out("The stored {part.title}") }
  if stored_notebook.is_damaged { tell_left_out("The stored notebook") }
  if stored_lessons.is_any_damaged() { tell_left_out("A saved lesson") }
}

fn tell_left_out(subject: Str) {
  toasts.show("{subject} is damaged, and was left out.", kind: :error, duration: 0s)
}

pub action tell_of_damaged_link() {
  restart if running

  words = "This link is damaged. Ask for it again."
  _ = await toasts.show_with_button(words, "OK", kind: :error, duration: 0s)
}

pub fn forget_damaged_link() { tell_of_damaged_link.stop() }

task tell_of_failure {
  run while keeping.has_unstored

  words = "Your latest changes couldn't be stored in this browser, so a reload would lose them."
  while await toasts.show_with_button(words, "Try again", kind: :error, duration: 0s) {
    keeping.store_waiting()
  }
}

// There's none while leaving would lose nothing. A drawing is stored when the brush is lifted.
live question: Text? = if keeping.has_unstored or keeping.has_refused_lesson {
  "Leave, and lose what couldn't be stored?"
} else if play.world.is_drawing() {
  "Leave, and lose what you're drawing?"
} else {
  none
}

task guard_against_leaving {
  run while @question is some(question)
  restart on @question

  await router.ask_before_leaving(question)
}
