// The column beside the board.
import ../rooms
import ../scenes { Scene }
import ../survey { most_strides, stride_mm }
import ./play
import ./room_card { RoomCard }

pub view Panel() {
  live area = if play.selected is some(name) and rooms.named(play.world.rooms, name) is some(room) {
    room.area()
  } else {
    0
  }

  <aside class="panel">
    <hgroup>
      <h1>"Ants who measure rooms"</h1>
      <p>
        "A scout wanders through a dark room twice. The more often she crosses her own trail, the smaller she takes it to be."
      </p>
    </hgroup>
    <ScenePicker/>
    if play.selected is some(name) {
      <RoomCard name={name} area={@area}/>
    } else {
      <p class="awaited">"There are no rooms yet. Drag across the rock to dig one."</p>
    }
    <WalkLength/>
  </aside>
}

view ScenePicker() {
  live picked: Scene? = if play.source is :ready_made(scene) { scene } else { none }

  <label class="scene">
    "Floor plan"
    <select
      aria-label="Floor plan"
      value={@picked}
      on.change={if value is some(scene) { play.load(scene) }}
    >
      if @picked is none { <option value="">{play.source.title()}</option> }
      for scene in Scene.all { <option value={scene.name}>{scene.title}</option> }
    </select>
    <small>{play.source.question()}</small>
  </label>
}

view WalkLength() {
  <label class="walk">
    <span>"New walks: {play.walk} mm"</span>
    <input
      type="range"
      aria-label="Length of a walk"
      min="40"
      max={most_strides * stride_mm}
      step="20"
      value={play.walk}
      on.input={play.set_walk(value)}
    />
  </label>
}
