// The column beside the board.
import widgets/toasts
import ../ledger { Ledger }
import ../opening
import ../rooms
import ../scenes { Scene }
import ../sheet { Sheet, Source }
import ../survey { most_strides, stride_mm }
import ../world { World }
import ./play
import ./room_card { RoomCard }
import ./stored_lessons

pub view Panel() {
  live area = if play.selected is some(name) and rooms.named(play.world.rooms, name) is some(room) {
    room.area()
  } else {
    0
  }

  <aside class="panel">
    <div class="opening">
      <h1>"Ants who measure rooms"</h1>
      <div class="intro">
        <p class="muted">
          "A scout wanders through a dark room twice. The more often she crosses her own trail, the smaller she takes it to be."
        </p>
      </div>
      <ScenePicker/>
    </div>
    if play.selected is some(name) {
      <RoomCard name={name} area={@area}/>
    } else {
      <p class="awaited">"There are no rooms yet. Drag across the rock to dig one."</p>
    }
    <WalkLength/>
  </aside>
}

const saved_prefix = "saved/"

// What an option of the list has for its value.
fn value_of(source: Source) -> Text {
  match source {
    :own => ""
    :linked(_) => "link"
    :ready_made(scene) => scene.name
    :saved(heading) => saved_prefix + heading.name
  }
}

fn pick(value: Str) {
  if Scene.from_name(value) is some(scene) { return play.load(Sheet.ready_made(scene)) }
  name = value.strip_prefix(saved_prefix) else return
  if stored_lessons.named(name) is some(saved) and play.pick(saved, :saved(saved.heading)) {
    return
  }

  toasts.show("That lesson is damaged, and can't be opened.", kind: :error, duration: 10s)
}

view ScenePicker() {
  <label class="scene">
    "Floor plan"
    <select aria-label="Floor plan" value={value_of(play.source)} on.change={pick(value)}>
      if play.source is :own | :linked(_) {
        <option value={value_of(play.source)}>{play.source.title()}</option>
      }
      for scene in Scene.all { <option value={scene.name}>{scene.title}</option> }
      for it in stored_lessons.all key it.heading.name {
        <option value={value_of(:saved(it.heading))}>{it.heading.name}</option>
      }
    </select>
    <small>{play.source.question()}</small>
  </label>
}

view WalkLength() {
  // Moving the slider neither writes a notebook line nor clears one. All that it does to the world
  // is `set_walk`, which leaves the lines there alone. All that it does to the ledger is `store`,
  // which tries again any line that couldn't be stored.
  claim never uses Ledger.add
  claim never uses Ledger.clear
  claim never uses Ledger.heed_clear
  claim never uses World.take_lines

  // The exception is the head start, which the world has had before there's a slider to move.
  claim never uses World.step except [opening.first_world]

  <label class="walk">
    <span>"Walks: {play.walk} mm"</span>
    <input
      type="range"
      aria-label="Length of a walk"
      min="40"
      max={most_strides * stride_mm}
      step="20"
      value={play.walk}
      on.input={play.set_walk(value)}
    />
  </label>
}
