// Which part of the board the canvas shows.
import shading { Camera2d, Vec2, vec2 }

// The smallest view that shows the whole of a rectangle. `aspect` is its width over its height.
pub fn around(low: Vec2, high: Vec2, aspect: F32) -> Camera2d {
  height = max(high.y - low.y, (high.x - low.x) / aspect)
  size = vec2(height * aspect, height)
  Camera2d { top_left: (low + high - size) / 2, size }
}

expect around(vec2(0, 0), vec2(4, 2), 1) == Camera2d { top_left: vec2(0, -1), size: vec2(4, 4) }
expect around(vec2(0, 0), vec2(4, 2), 3) == Camera2d { top_left: vec2(-1, 0), size: vec2(6, 2) }

// How far across and down the view a place is, from 0 to 100.
pub fn percent_across(camera: Camera2d, place: Vec2) -> Vec2 {
  (place - camera.top_left) / camera.size * 100
}

expect percent_across(around(vec2(2, 2), vec2(6, 4), 2), vec2(3, 3)) == vec2(25, 50)
