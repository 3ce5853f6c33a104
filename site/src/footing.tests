import ./geometry { line }
import ./plan { one_box }

// The box has two pillars of one cell each. They meet corner to corner at (20, 20) in millimeters,
// which is (1280, 1280), and one of them reaches to (1344, 1344).
fn pillared_box() -> Room {
  var plan = one_box()
  plan.paint(:partition, at => (at.x, at.y) == (19.5, 19.5) or (at.x, at.y) == (20.5, 20.5))
  rooms.find(plan)[0]
}

test "a stride may pass a corner as closely as it likes, but may not touch or clip it" {
  room = pillared_box()
  expect can_take(line(1300, 1389, 1390, 1299), room)
  expect not can_take(line(1300, 1388, 1390, 1298), room)
  expect not can_take(line(1300, 1380, 1390, 1290), room)
}

test "a stride can't slip between two corners that meet" {
  expect not can_take(line(1235, 1325, 1325, 1235), pillared_box())
}

test "a stride may go right up to a wall, if it's 2 mm long" {
  room = pillared_box()
  expect can_take(line(769, 700, 641, 700), room) and not can_take(line(768, 700, 640, 700), room)
  lengths = List.filled_by(200, k => k).filter(k => can_take(line(700, 700, 700 + k, 700), room))
  expect lengths == [127, 128, 129]
}
