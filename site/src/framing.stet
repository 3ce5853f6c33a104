// Which part of the board the canvas shows.
import shading { Camera2d, Vec2, exp, vec2 }
import ./board
import ./rooms { Room }

// A rectangle that has to be in view.
pub data Subject { low: Vec2, high: Vec2 }

pub const whole_board = Subject { low: Vec2.zero(), high: board.size }

// A room, with space around it for its tag.
pub fn Subject.of(room: Room) -> Subject {
  Subject { low: room.bounds.0 - 4, high: room.bounds.1 + 4 }
}

// Eases toward another subject, and stops once it's too near to tell the difference.
pub fn Subject.glide(edit self, goal: Subject, seconds: F32) {
  part = 1 - exp(-5 * seconds)
  self = Subject { low: @low.mix(goal.low, part), high: @high.mix(goal.high, part) }
  if (@low - goal.low).length() + (@high - goal.high).length() < 0.02 { self = goal }
}

// The smallest view that shows all of it. `aspect` is the view's width over its height.
pub fn Subject.camera(self, aspect: F32) -> Camera2d {
  height = max(@high.y - @low.y, (@high.x - @low.x) / aspect)
  size = vec2(height * aspect, height)
  Camera2d { top_left: (@low + @high - size) / 2, size }
}

expect whole_board.camera(1) == Camera2d { top_left: vec2(0, -24), size: vec2(192, 192) }
expect whole_board.camera(2) == Camera2d { top_left: vec2(-48, 0), size: vec2(288, 144) }

// How far across and down the view a place is, from 0 to 100.
pub fn percent_across(camera: Camera2d, place: Vec2) -> Vec2 {
  (place - camera.top_left) / camera.size * 100
}

expect percent_across(whole_board.camera(2), vec2(24, 72)) == vec2(25, 50)
