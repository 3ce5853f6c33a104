// The world that the page shows, the clock that drives it, and the viewer's changes to it.
import shading { Vec2 }
import ../board
import ../family { Family }
import ../household
import ../lesson { Heading, Lesson, WalkLength }
import ../opening
import ../plan { Brush, Stroke }
import ../readout
import ../rooms { Name, Room }
import ../sheet { Sheet, Source }
import ../survey { stride_mm }
import ../world { World }
import ./keeping
import ./stored_lessons

pub table Speed | title: Str | rate: F64 {
  paused        | "Pause"    | 0.0
  normal        | "Play"     | 1.0
  fast          | "Fast"     | 4.0
}

pub var world = opening.world_from(keeping.leftovers())

pub live source = @world.source(stored_lessons.all)
pub live walk: WalkLength = @world.strides * stride_mm

pub var speed = Speed.normal
pub var brush = Brush.dig

// The room that the panel shows: the one that was last chosen, or else the first.
var chosen: Name = 1

pub live selected = if rooms.named(@world.rooms, @chosen) is none {
  first_name(@world.rooms)
} else {
  @chosen
}

fn first_name(all: [Room]) -> Name? {
  if all.first() is some(room) { room.name } else { none }
}

// Which of that room's scouts is followed, and whether the room fills the canvas.
pub var scout_number: Size = 299
pub var is_close = false

pub live followed = if @selected is some(name) {
  readout.followed_in(@world, name, @scout_number)
} else {
  none
}

// Where the brush last touched the board, while it's down.
var brush_at: Vec2? = none

// Waits for the next frame, and returns the seconds since the last. A hidden tab gets no frames, so
// the gap is limited.
pub fn next_frame(edit last_frame: F64?) -> F64 {
  now = await Window.next_frame()
  min((now - (replace(edit last_frame, now) else now)) / 1000.0, 0.25)
}

task keep_time {
  var last_frame: F64? = none
  loop {
    seconds = await next_frame(edit last_frame)
    @world.advance(seconds * @speed.rate, saved: stored_lessons.all)
    if not @world.new_lines.is_empty() { keeping.keep_lines(@world.take_lines()) }
  }
}

// A change that leaves the board as it was isn't stored, or it could replace another tab's.
fn change_board(change: fn(edit World)) {
  edits = @world.edits
  change(edit @world)
  if @world.edits == edits { return }
  keeping.keep_board(@world.steps())
  keeping.keep_walk(@walk)
}

pub fn set_speed(speed: Speed) { @speed = speed }

pub fn set_walk(walk: WalkLength) {
  @world.set_walk(walk)
  keeping.keep_walk(walk)
}

pub fn pick_up(brush: Brush) { @brush = brush }

pub fn load(sheet: Sheet) {
  @is_close = false
  change_board(it => it.load(sheet))
}

// Returns false, and does nothing, if its layout doesn't open.
pub fn pick(picked: Lesson, source: Source) -> Bool {
  if picked.layout.open() is none { return false }
  @world.set_walk(picked.heading.walk)
  load(Sheet { layout: picked.layout, source })
  true
}

// Returns false if the browser refuses.
pub fn save_lesson(heading: Heading) -> Bool {
  if not keeping.keep_lesson(Lesson { heading, layout: @world.sheet.layout }) { return false }
  change_board(it => it.name_as(heading))
  true
}

pub fn undo() { change_board(it => it.undo()) }

pub fn redo() { change_board(it => it.redo()) }

// A click in a room with the shovel only selects it, and leaves its survey alone.
pub fn press(place: Vec2) {
  @brush_at = place
  if @brush == :dig and @world.plan.at(place).is_open() { return }
  draw(place, place)
}

pub fn drag(place: Vec2) {
  from = @brush_at else return
  if (place - from).length() < 0.5 { return }
  draw(from, place)
  @brush_at = place
}

fn draw(from: Vec2, to: Vec2) { @world.draw(Stroke { brush: @brush, from, to }) }

pub fn release() {
  place = @brush_at.take() else return
  change_board(it => it.end_drawing())
  select_at(place)
}

pub fn select(name: Name) { @chosen = name }

fn select_at(place: Vec2) {
  if @world.rooms.first_where(room => room.has(board.cell_at(place))) is some(room) {
    @chosen = room.name
  }
}

pub fn follow_another() { @scout_number = (@scout_number + 1) % household.scout_count }

pub fn look_closer(is_close: Bool) { @is_close = is_close }

pub fn send(family: Family, name: Name) { @world.send(family, name) }
