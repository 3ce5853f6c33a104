// The canvas, and what floats over it.
import browser
import gpu
import graphics
import page
import shading { Camera2d, Vec2, clamp, vec2 }
import ../board { Rectangle }
import ../drawing/picture { Picture }
import ../framing
import ../readout
import ../rooms { Name }
import ../tags { Tag }
import ./brush_keys
import ./play

var screen: HTMLCanvasElement? = none
var has_gpu: Bool? = none
var camera = Camera2d { top_left: Vec2.zero(), size: board.size }

// How much of the board each whole tag would cover. That depends on its words, the font and the
// view.
var tag_sizes = Map<Name, Vec2>()

// Where the pointer is on the board, and which pointer is down. A second finger is ignored.
var pointer_at: Vec2? = none
var pressed_id: Int? = none

// A press is a click, until the pointer has moved this many pixels from where it began.
const click_slack: F32 = 6
data Click { in_window: Vec2, on_tag: Name? }
var click: Click? = none

// A browser may take its GPU away, as after a long sleep, and then have none for a while.
task find_gpu {
  loop {
    @has_gpu = await gpu.start()
    if @has_gpu == true {
      await gpu.lost()
      @has_gpu = none
    }

    await sleep(2s)
  }
}

// The world goes on without a GPU, and is drawn afresh when there's one again.
task draw {
  run while @has_gpu == true and @screen is some(canvas)

  var picture = Picture(play.world), subject = board.whole, last_frame: F64? = none
  loop {
    seconds = F32(await play.next_frame(edit last_frame))
    graphics.resize_to_display(canvas)
    aspect = F32(max(canvas.width, 1)) / F32(max(canvas.height, 1))

    // The view holds still under a brush, which would otherwise be dragged along by it.
    is_held = @pressed_id is not none or brush_keys.grip == :down
    if not is_held { subject = framing.glide(subject, wanted_subject(), seconds) }
    @camera = framing.camera_on(subject, aspect)
    @tag_sizes = measure_tags(@camera.size.y / F32(max(canvas.client_height, 1)))
    picture.update(play.world, play.is_close and play.followed is not none, seconds)
    picture.draw(canvas, play.world, @camera, play.followed)
  }
}

fn measure_tags(pixel: F32) -> Map<Name, Vec2> {
  var sizes = Map<Name, Vec2>()
  for room in play.world.rooms {
    rect = page.rect("#words-{room.name}") else continue
    sizes[room.name] = vec2(F32(rect.width), F32(rect.height)) * pixel
  }

  sizes
}

fn wanted_subject() -> Rectangle {
  if play.is_close
      and play.selected is some(name)
      and rooms.named(play.world.rooms, name) is some(room) {
    room.bounds.widened(4)
  } else {
    board.whole
  }
}

fn millimeters_per_pixel(event: PointerEvent) -> Vec2 {
  @camera.size / vec2(F32(max(event.width, 1.0)), F32(max(event.height, 1.0)))
}

fn place_of(event: PointerEvent) -> Vec2 {
  @camera.top_left + vec2(F32(event.x), F32(event.y)) * millimeters_per_pixel(event)
}

fn in_window(event: PointerEvent) -> Vec2 { vec2(F32(event.client_x), F32(event.client_y)) }

// A tag hears of a press before the slab does, which then ignores it.
fn press(event: PointerEvent, on_tag: Name? = none) {
  if event.button != 0 or @pressed_id is not none { return }
  brush_keys.let_go()
  @pressed_id = event.id
  @click = Click { in_window: in_window(event), on_tag }
  if on_tag is none { play.press(place_of(event)) }
}

fn follow(event: PointerEvent) {
  @pointer_at = place_of(event)
  if @pressed_id != event.id { return }
  if @click is some(click) {
    moved = in_window(event) - click.in_window
    if moved.length() < click_slack { return }
    if click.on_tag is not none {
      play.press(place_of(event) - moved * millimeters_per_pixel(event))
    }

    @click = none
  }

  play.drag(place_of(event))
}

fn release(event: PointerEvent) {
  if @pressed_id != event.id { return }
  @pressed_id = none
  if @click.take()?.on_tag is some(name) { play.select(name) } else { play.release() }
}

pub view Slab() {
  // A new tag has no size until it has been shown once.
  live all_tags =
    tags.lay_out(play.world.rooms, play.selected, name => @tag_sizes.get(name) else Vec2.zero())

  <div
    class="slab"
    on.pointerdown={press(event)}
    on.pointermove={follow(event)}
    on.pointerup={release(event)}
    on.pointercancel={release(event)}
    on.pointerleave={@pointer_at = none}
  >
    <canvas
      role="application"
      tabindex="0"
      aria-label="Dark rooms in a slab of sandstone, which scouts fill with colored trails."
      on.mount={@screen = element}
      on.keydown={if @pressed_id is none { brush_keys.press(event, @camera) }}
      on.keyup={if event.key == "Tab" { brush_keys.take_brush() }}
      on.blur={brush_keys.let_go()}
    ></canvas>
    for tag in @all_tags {
      if tag.foot is some(foot) { <Stem foot={foot} box={tag.box}/> }
      if rooms.named(play.world.rooms, tag.name) is some(room) {
        <RoomTag tag={tag} area={room.area()}/>
      }
    }
    if brush_keys.grip != :let_go {
      <BrushRing place={brush_keys.place_in(@camera)} radius={play.brush.radius}/>
    } else if @pointer_at is some(place) {
      <BrushRing place={place} radius={play.brush.radius}/>
    }
    if @has_gpu == false {
      <p class="no-gpu" on.pointerdown={event.stop_propagation()}>"This page needs WebGPU."</p>
    }
  </div>
}

// A tag that's only a letter still has its words, out of sight, so that they can be measured.
view RoomTag(tag: Tag, area: Size) {
  live seems = play.world.findings.get(tag.name)?.seems
  at = framing.percent_across(@camera, tag.box.middle())

  <button
    class="plain tag"
    class.letter={not tag.is_whole}
    style.left="{at.x}%"
    style.top="{at.y}%"
    aria-pressed={play.selected == tag.name}
    on.pointerdown={press(event, on_tag: tag.name)}
    on.click={play.select(tag.name)}
  >
    if not tag.is_whole { <b>{rooms.letter(tag.name)}</b> }
    <span class="words" id="words-{tag.name}">
      <b>{rooms.letter(tag.name)}</b>
      " {area.with_commas()}"
      <span class="wide-only">" mm²"</span>
      if @seems is some(seems) {
        <span class="error-{readout.error_of(seems, area).name}">
          " seems {seems.with_commas()}"
        </span>
      }
    </span>
  </button>
}

// A line from a place in a room, straight up or down to the edge of its tag.
view Stem(foot: Vec2, box: Rectangle) {
  from = framing.percent_across(@camera, foot)
  to = framing.percent_across(@camera, vec2(foot.x, clamp(foot.y, box.low.y, box.high.y)))

  <div
    class="stem"
    style.left="{from.x}%"
    style.top="{min(from.y, to.y)}%"
    style.height="{(from.y - to.y).abs()}%"
  ></div>
}

view BrushRing(place: Vec2, radius: F32) {
  at = framing.percent_across(@camera, place)

  <div
    class="brush-ring"
    style.left="{at.x}%"
    style.top="{at.y}%"
    style.width="{radius * 200 / @camera.size.x}%"
  ></div>
}
