// The world that the page shows, the clock that drives it, and the viewer's changes to it.
import router
import shading { Vec2 }
import ../board
import ../family { Family }
import ../household
import ../opening
import ../plan { Brush, Stroke }
import ../readout
import ../rooms { Name, Room }
import ../scenes { Scene }
import ../scout { Strides }
import ../sheet { Sheet }
import ../survey { stride_mm }

pub table Speed | title: Str | rate: F64 {
  paused        | "Pause"    | 0.0
  normal        | "Play"     | 1.0
  fast          | "Fast"     | 4.0
}

pub var world = opening.first_world()

pub live source = @world.source()

pub var speed = Speed.normal
pub var brush = Brush.dig

// The room that the panel shows: the one that was last chosen, or else the first.
var chosen: Name = 1

pub live selected = if rooms.named(@world.rooms, @chosen) is none {
  first_name(@world.rooms)
} else {
  @chosen
}

fn first_name(all: [Room]) -> Name? {
  if all.first() is some(room) { room.name } else { none }
}

// Which of that room's scouts is followed, and whether the room fills the canvas.
pub var scout_number: Size = 299
pub var is_close = false

pub live followed = if @selected is some(name) {
  readout.followed_in(@world, name, @scout_number)
} else {
  none
}

// Where the brush last touched the board, while it's down.
var brush_at: Vec2? = none

// Waits for the next frame, and returns the seconds since the last. A hidden tab gets no frames, so
// the gap is limited.
pub fn next_frame(edit last_frame: F64?) -> F64 {
  now = await Window.next_frame()
  min((now - (replace(edit last_frame, now) else now)) / 1000.0, 0.25)
}

task keep_time {
  var last_frame: F64? = none
  loop {
    seconds = await next_frame(edit last_frame)
    @world.advance(seconds * @speed.rate)
  }
}

// It stays true, since Undo can bring back a drawing that's no longer on the board.
var has_drawn = false

task guard_drawing {
  run while @has_drawn

  await router.ask_before_leaving("Leave, and lose what you've drawn?")
}

pub fn set_speed(speed: Speed) { @speed = speed }

// Surveys that have already begun keep the length that they began with.
pub fn set_walk(millimeters: Int) {
  if Strides.of(millimeters / stride_mm) is some(strides) { @world.strides = strides }
}

pub fn pick_up(brush: Brush) { @brush = brush }

pub fn load(scene: Scene) {
  @is_close = false
  @world.load(Sheet.ready_made(scene))
}

pub fn undo() { @world.undo() }

pub fn redo() { @world.redo() }

// A click in a room with the shovel only selects it, and leaves its survey alone.
pub fn press(place: Vec2) {
  @brush_at = place
  if @brush == :dig and @world.plan.at(place).is_open() { return }
  draw(place, place)
}

pub fn drag(place: Vec2) {
  from = @brush_at else return
  if (place - from).length() < 0.5 { return }
  draw(from, place)
  @brush_at = place
}

fn draw(from: Vec2, to: Vec2) {
  @world.draw(Stroke { brush: @brush, from, to })
  @has_drawn = true
}

pub fn release() {
  place = @brush_at.take() else return
  @world.end_drawing()
  select_at(place)
}

pub fn select(name: Name) { @chosen = name }

fn select_at(place: Vec2) {
  if @world.rooms.first_where(room => room.has(board.cell_at(place))) is some(room) {
    @chosen = room.name
  }
}

pub fn follow_another() { @scout_number = (@scout_number + 1) % household.scout_count }

pub fn look_closer(is_close: Bool) { @is_close = is_close }

pub fn send(family: Family, name: Name) { @world.send(family, name) }

pub fn clear_notebook() { @world.clear_notebook() }
