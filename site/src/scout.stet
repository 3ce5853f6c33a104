// A scout, who runs from her camp to a room, walks about in it, and runs back.
import shading { Vec2 }
import ./ant { Ant }
import ./board
import ./geometry { Segment }
import ./rooms { Room }
import ./survey { Survey }
import ./wander { Walk, Wanderer }

pub type Strides = Int where 1 <= it <= survey.most_strides

// The walk that she has been sent on, and hasn't yet finished.
data Errand { strides_left: Strides, wanderer: Wanderer }

// `walking` is the walk that she took a stride of in the latest beat, if she did.
pub type Scout {
  pub ant: Ant,
  pub readonly survey: Survey = Survey(),
  pub readonly walking: Walk? = none,
  errand: Errand? = none,
}

pub fn Scout.new(camp: Vec2, seed: u32) -> Scout { Scout { ant: Ant(camp, seed) } }

pub fn Scout.is_idle(self) -> Bool { @errand is none and @ant.has_arrived() }

// A first walk begins a new survey.
pub fn Scout.set_out(edit self, room: Room, walk: Walk, strides: Strides, seed: u32, delay: F32) {
  if walk == :first { @survey = Survey() }
  @errand = Errand { strides_left: strides, wanderer: Wanderer(room, walk, seed) }
  @ant.travel(room.tunnel, delay)
}

pub fn Scout.call_back(edit self, room: Room) {
  @errand = none
  @ant.go_to_camp(room, 0)
}

pub fn Scout.step(edit self, room: Room) {
  @walking = none
  if not @ant.has_arrived() { return @ant.step() }
  edit errand = @errand else return @ant.step()

  stride = errand.wanderer.stride(room)
  match errand.wanderer.walk {
    :first => @survey.lay(stride)
    :second => @survey.retrace(stride)
  }

  @ant.stride_to(board.place_of(stride.to))
  @walking = errand.wanderer.walk
  if errand.strides_left > 1 { errand.strides_left -= 1 } else { @call_back(room) }
}

// Takes the scent from each mark whose middle is on a patch of floor, and returns those marks.
pub fn Scout.lift_scent(edit self, is_lifted: fn(Vec2) -> Bool) -> List<Segment> {
  var lifted = List<Segment>()
  for k in 0..@survey.trail.size {
    mark = @survey.trail[k]
    if mark.is_scented and is_lifted(board.place_of(mark.line.middle())) {
      lifted.push(mark.line)
      @survey.lift(k)
    }
  }

  lifted
}
