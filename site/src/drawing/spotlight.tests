import shading { vec2 }
import ../board { Rectangle }
import ../framing

// The pen for a closer look at a room of this shape, on the canvas of a window of 1280 by 720.
fn close_pen(area: Size, across: Int, down: Int) -> (Pen, F32) {
  bounds = Rectangle { low: vec2(0, 0), high: vec2(F32(across), F32(down)) }
  height = framing.camera_on(bounds.widened(4), 912.0 / 640.0).size.y
  (pen_for(area, height, height / 640), height / 640)
}

fn is_near(a: F32, b: F32) -> Bool { (a - b).abs() < 1e-5 }

test "in any room of one click, even the dark edges of the rings and the walks are within bounds" {
  (pen, pixel) = close_pen(each(24..=97), each(3, 7, 11), each(3, 7, 11))
  expect 2 * (pen.ring + 2 * pen.line) <= 12 * pixel and 2 * pen.casing <= 3 * pixel
}

test "a closer look at a room of 400 mm² or more has the full pen" {
  (pen, _) = close_pen(each(400, 504), 28, 18)
  expect is_near(pen.ring, 0.42) and is_near(pen.line, 0.075) and is_near(pen.casing, 0.165)
}

test "with the whole board in view, every room has the same pen" {
  (height, pixel) = (F32(board.height), F32(board.height) / 640)
  pen = pen_for(each(24, 90, 250, 504), height, pixel)
  expect is_near(pen.ring, 0.42) and is_near(pen.line, 0.6 * pixel)
  expect is_near(pen.casing, 2.2 * pen.line)
}
