// Which part of the board the canvas shows.
import shading { Camera2d, Vec2, exp, vec2 }
import ./board { Rectangle }

// Eases one rectangle toward another, and stops once it's too near to tell the difference.
pub fn glide(from: Rectangle, goal: Rectangle, seconds: F32) -> Rectangle {
  if (from.low - goal.low).length() + (from.high - goal.high).length() < 0.02 { return goal }
  part = 1 - exp(-5 * seconds)
  Rectangle { low: from.low.mix(goal.low, part), high: from.high.mix(goal.high, part) }
}

// The smallest view that shows all of a rectangle. `aspect` is the view's width over its height.
pub fn camera_on(subject: Rectangle, aspect: F32) -> Camera2d {
  extent = subject.high - subject.low
  size = vec2(aspect, 1) * max(extent.y, extent.x / aspect)
  Camera2d { top_left: (subject.low + subject.high - size) / 2, size }
}

// How far across and down the view a place is, from 0 to 100.
pub fn percent_across(camera: Camera2d, place: Vec2) -> Vec2 {
  (place - camera.top_left) / camera.size * 100
}

expect camera_on(board.whole, 1) == Camera2d { top_left: vec2(0, -24), size: vec2(192, 192) }
expect camera_on(board.whole, 2) == Camera2d { top_left: vec2(-48, 0), size: vec2(288, 144) }
expect percent_across(camera_on(board.whole, 2), vec2(24, 72)) == vec2(25, 50)
