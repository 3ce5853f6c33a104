// Which part of the board the canvas shows.
import shading { Camera2d, Vec2, vec2 }

// The smallest view that shows the whole of a rectangle. `aspect` is its width over its height.
pub fn around(low: Vec2, high: Vec2, aspect: F32) -> Camera2d {
  height = max(high.y - low.y, (high.x - low.x) / aspect)
  size = vec2(height * aspect, height)
  Camera2d { top_left: (low + high - size) / 2, size }
}

expect around(vec2(0, 0), vec2(4, 2), 1) == Camera2d { top_left: vec2(0, -1), size: vec2(4, 4) }
expect around(vec2(0, 0), vec2(4, 2), 3) == Camera2d { top_left: vec2(-1, 0), size: vec2(6, 2) }
