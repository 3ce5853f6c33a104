// Drawing with the keyboard, while the board has the focus.
import shading { Camera2d, Vec2, clamp, vec2 }
import ../board
import ./play

// Whether the keyboard has the brush, and whether that's touching the board.
pub type Grip = let_go | up | down

pub var grip = Grip.let_go
var at = vec2(66, 72)

// Where the brush is. It keeps to the part of the board that's in view.
pub fn place_in(camera: Camera2d) -> Vec2 {
  (low, high) = (camera.top_left, camera.top_left + camera.size)
  vec2(
    clamp(@at.x, max(low.x, 0), min(high.x, board.size.x)),
    clamp(@at.y, max(low.y, 0), min(high.y, board.size.y)),
  )
}

pub table hint(held: Grip) -> Str? {
  :let_go => none
  :up     => "Arrows move the brush, faster with Shift. Space puts it down."
  :down   => "Arrows drag the brush, faster with Shift. Space lifts it."
}

table direction_of(key: Str) -> Vec2? {
  "ArrowLeft"  => vec2(-1, 0)
  "ArrowRight" => vec2(1, 0)
  "ArrowUp"    => vec2(0, -1)
  "ArrowDown"  => vec2(0, 1)
  else         => none
}

pub fn press(event: KeyEvent, camera: Camera2d) {
  if event.ctrl or event.alt or event.meta { return }
  if direction_of(event.key) is some(direction) {
    take_brush()
    @at = place_in(camera) + direction * (if event.shift { 10 } else { 1 })
    if @grip == :down { play.drag(place_in(camera)) }
  } else if event.key != " " {
    return
  } else if not event.repeat {
    toggle(camera)
  }

  event.prevent_default()
}

fn toggle(camera: Camera2d) {
  if @grip == :down { play.release() } else { play.press(place_in(camera)) }
  @grip = if @grip == :down { :up } else { :down }
}

pub fn take_brush() {
  if @grip == :let_go { @grip = :up }
}

pub fn let_go() {
  if @grip == :down { play.release() }
  @grip = :let_go
}
