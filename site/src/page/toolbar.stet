// The buttons above the board, and the keys that do the same.
import icons { Drawing, Icon }
import widgets/shortcuts { Command, Keys }
import ../plan { Brush }
import ./lessons { LessonButtons }
import ./play { Speed }

table title(brush: Brush) -> Str {
  :dig       => "Dig"
  :partition => "Partition"
  :lift      => "Lift floor"
  :fill      => "Fill"
}

pub table hint(brush: Brush) -> Str {
  :dig       => "Drag to dig a room, or to clear mats and partitions out of one."
  :partition => "Drag to build a wall in a room. Leave a gap, or it becomes two rooms."
  :lift      => "Drag to lift scented floor away. The mat that you leave is lifted between every two walks."
  :fill      => "Drag to fill a room with rock."
}

table brush_icon(brush: Brush) -> Drawing {
  :dig       => icons.shovel
  :partition => icons.fence
  :lift      => icons.layers
  :fill      => icons.eraser
}

table speed_icon(speed: Speed) -> Drawing {
  :paused => icons.pause
  :normal => icons.play
  :fast   => icons.fast_forward
}

pub type Action = pick_up(Brush) | toggle(Speed) | zoom | undo | redo

pub const commands: List<Command<Action>> = [
  Command { id: :pick_up(:dig), label: "Dig", keys: "d" },
  Command { id: :pick_up(:partition), label: "Partition", keys: "w" },
  Command { id: :pick_up(:lift), label: "Lift floor", keys: "l" },
  Command { id: :pick_up(:fill), label: "Fill", keys: "e" },
  Command { id: :toggle(:paused), label: "Pause or go on", keys: "p" },
  Command { id: :toggle(:fast), label: "Go fast or slow down", keys: "f" },
  Command { id: :zoom, label: "Look closer or step back", keys: "c" },
  Command { id: :undo, label: "Undo", keys: "mod+z" },
  Command { id: :redo, label: "Redo", keys: "mod+shift+z" },
]

pub fn perform(action: Action) {
  match action {
    :pick_up(brush) => play.pick_up(brush)
    :toggle(speed) => play.set_speed(if play.speed == speed { :normal } else { speed })
    :zoom => play.look_closer(not play.is_close)
    :undo => play.undo()
    :redo => play.redo()
  }
}

pub view Toolbar() {
  live can_undo = play.world.history.can_undo()
  live can_redo = play.world.history.can_redo()

  <div class="toolbar">
    <div class="segmented tools" role="group" aria-label="Tool">
      for brush in Brush.all {
        <button aria-pressed={play.brush == brush} on.click={play.pick_up(brush)}>
          <Icon name={brush_icon(brush)}/>{title(brush)}
        </button>
      }
    </div>
    <div role="group" aria-label="History">
      <IconButton icon={icons.undo_2} label="Undo" disabled={not @can_undo} on.click={play.undo()}/>
      <IconButton icon={icons.redo_2} label="Redo" disabled={not @can_redo} on.click={play.redo()}/>
    </div>
    <LessonButtons/>
    <div class="segmented end" role="group" aria-label="Speed">
      for speed in Speed.all {
        <IconButton
          icon={speed_icon(speed)}
          label={speed.title}
          aria-pressed={play.speed == speed}
          on.click={play.set_speed(speed)}
        />
      }
    </div>
  </div>
}

view IconButton(icon: Drawing, label: Str, ...button) {
  <button class="ghost icon" aria-label={label} data-tip={label} ...><Icon name={icon}/></button>
}
