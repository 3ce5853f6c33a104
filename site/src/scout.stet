// A scout, who runs from her camp to a room, walks about in it, and runs back.
import shading { Vec2 }
import ./ant { Ant }
import ./board
import ./footing { is_sound }
import ./geometry { Segment, Walk }
import ./rooms { Room }
import ./survey { Mark, Survey }
import ./wander { Wanderer }

pub type Strides = Int where 1 <= it <= survey.most_strides

// The walk that she was last sent on. She keeps it when she has finished, since it may yet be made
// longer.
data Errand { strides_left: Size, wanderer: Wanderer }

// `walking` is the walk that she took a stride of in the latest beat, if she did.
pub type Scout {
  pub ant: Ant,
  pub readonly survey: Survey = Survey(),
  pub readonly walking: Walk? = none,
  errand: Errand? = none,
}
  // Each of her walks is one unbroken line, and one that she's still on ends where she stands. So
  // nobody else's stride can be slipped in.
  claim every k in 1..@survey.trail.size {
    @survey.trail[k - 1].line.to == @survey.trail[k].line.from
  }
  claim every k in 1..@survey.second_walk.size {
    @survey.second_walk[k - 1].to == @survey.second_walk[k].from
  }
  claim if @errand is some(errand) { errand.goes_on_from(@survey) }
  claim every mark in @survey.trail { Walk.first.can_have(mark.line) }
  claim every stride in @survey.second_walk { Walk.second.can_have(stride) }

spec fn Errand.goes_on_from(self, survey: Survey) -> Bool {
  match @wanderer.walk {
    :first => survey.second_walk.is_empty()
      and if survey.trail.last() is some(mark) { mark.line.to == @wanderer.at() }
    :second => if survey.second_walk.last() is some(stride) { stride.to == @wanderer.at() }
  }
}

// The rule of counting in geometry.stet holds of all of her strides. Her walks never merely touch,
// and wherever they meet, a stride goes right over a mark, which is just what she counts.
pub proof fn walks_never_touch(scout: Scout) {
  claim every mark in scout.survey.trail {
    every stride in scout.survey.second_walk {
      geometry.are_clear_of_ends(stride, mark.line)
        and geometry.crosses(stride, mark.line) == geometry.go_through(stride, mark.line)
    }
  }
}

// Every stride that she has taken is whole and on this room's floor, and she can always take
// another.
pub spec fn Scout.keeps_to(self, room: Room) -> Bool {
  (every mark in @survey.trail { is_sound(mark.line, room) })
    and (every stride in @survey.second_walk { is_sound(stride, room) })
    and if @errand is some(errand) { errand.wanderer.is_at_home_in(room) }
}

// How many strides of this walk she has yet to take.
pub spec fn Scout.to_go(self, walk: Walk) -> Int {
  if @errand is some(errand) and errand.wanderer.walk == walk { errand.strides_left } else { 0 }
}

// She's on her first walk, or could go on with it.
pub spec fn Scout.can_lay_more(self) -> Bool {
  @errand is some(errand) and errand.wanderer.walk == :first
}

// Her walks are what they were, except that one may have gained a stride of her own.
pub spec fn Scout.has_walked_on_from(self, was: Scout) -> Bool {
  (marks, strides) = (was.survey.trail.size, was.survey.second_walk.size)
  (trail, second_walk) = (@survey.trail, @survey.second_walk)
  marks <= trail.size
    and strides <= second_walk.size
    and trail.size + second_walk.size <= marks + strides + 1
    and (every k, mark in trail {
      if k < marks { mark.line == was.survey.trail[k].line } else { @has_taken(mark.line, was) }
    })
    and (every k, stride in second_walk {
      if k < strides { stride == was.survey.second_walk[k] } else { @has_taken(stride, was) }
    })
}

// Only the scent of her trail may differ.
pub spec fn Scout.has_same_walks(self, was: Scout) -> Bool {
  @survey.trail.size == was.survey.trail.size
    and (every k, mark in @survey.trail { mark.line == was.survey.trail[k].line })
    and @survey.second_walk == was.survey.second_walk
    and @survey.crossings == was.survey.crossings
    and identical(@ant.at, was.ant.at)
}

// The stride goes from where she stood to where the viewer now sees her.
spec fn Scout.has_taken(self, stride: Segment, was: Scout) -> Bool {
  was.errand is some(errand)
    and stride.from == errand.wanderer.at()
    and identical(@ant.at, board.place_of(stride.to))
}

pub fn Scout.new(camp: Vec2, seed: u32) -> Scout { Scout { ant: Ant(camp, seed) } }

pub fn Scout.is_idle(self) -> Bool { not @has_strides_left() and @ant.has_arrived() }

fn Scout.has_strides_left(self) -> Bool { @errand is some(errand) and errand.strides_left > 0 }

// A first walk begins a new survey.
pub fn Scout.set_out(edit self, room: Room, walk: Walk, strides: Strides, seed: u32, delay: F32) {
  require walk == :first or @survey.second_walk.is_empty()
  claim if walk == :first { @survey == Survey() } else { @survey == old @survey }
  claim every any_walk: Walk {
    @to_go(any_walk) == if any_walk == walk { strides } else { 0 }
  }

  claim if walk == :first or (old self).keeps_to(room) { @keeps_to(room) }
  claim @can_lay_more() == (walk == :first)

  if walk == :first { @survey = Survey() }
  @errand = Errand { strides_left: strides, wanderer: Wanderer(room, walk, seed) }
  @ant.travel(room.tunnel, room, delay)
}

// Has her first walk end after this many strides in all. If she had already finished it, she runs
// back to the end of her trail.
pub fn Scout.end_trail_at(edit self, room: Room, strides: Strides, delay: F32) {
  proved require @can_lay_more() and @survey.trail.size <= strides
  claim @survey == old @survey and identical(@ant.at, old @ant.at) and @can_lay_more()
  claim @survey.trail.size + @to_go(:first) == strides
  claim if (old self).keeps_to(room) { @keeps_to(room) }

  had_finished = not @has_strides_left()
  edit errand = @errand else panic("she keeps her errand until she's called back")
  errand.strides_left = strides - @survey.trail.size
  match (had_finished, errand.strides_left == 0) {
    (true, false) => @ant.go_to(board.place_of(errand.wanderer.at()), room, delay)
    (false, true) => @ant.go_to_camp(room, 0)
    else => {}
  }
}

pub fn Scout.call_back(edit self, room: Room) {
  claim @survey == old @survey and @errand is none and identical(@ant.at, old @ant.at)

  @errand = none
  @ant.go_to_camp(room, 0)
}

pub fn Scout.step(edit self, room: Room) {
  claim @has_walked_on_from(old self)
  claim if (old self).keeps_to(room) { @keeps_to(room) }
  claim @survey.trail.size + @to_go(:first) == old @survey.trail.size + old @to_go(:first)
  claim @survey.second_walk.size + @to_go(:second)
    == old @survey.second_walk.size + old @to_go(:second)
  claim if not old @has_strides_left() {
    identical(@errand, old @errand) and @survey == old @survey
  }

  claim @can_lay_more() == old @can_lay_more()
  claim if old @is_idle() { @is_idle() }

  @walking = none
  if not @ant.has_arrived() or not @has_strides_left() { return @ant.step() }
  edit errand = @errand else panic("she has strides left")

  stride = errand.wanderer.stride(room)
  match errand.wanderer.walk {
    :first => @survey.lay(stride)
    :second => @survey.retrace(stride)
  }

  @ant.stride_to(board.place_of(stride.to))
  @walking = errand.wanderer.walk
  errand.strides_left -= 1
  if errand.strides_left == 0 { @ant.go_to_camp(room, 0) }
}

// Takes the scent from each mark whose middle is on a patch of floor, and returns those marks.
pub fn Scout.lift_scent(edit self, is_lifted: fn(Vec2) -> Bool) -> List<Segment> {
  claim identical(@ant, old @ant) and identical(@errand, old @errand)
  claim @survey.second_walk == old @survey.second_walk
    and @survey.crossings == old @survey.crossings
  claim @survey.trail.size == old @survey.trail.size
  claim every k, was in old @survey.trail {
    @survey.trail[k] == Mark {
      line: was.line,
      is_scented: was.is_scented and not is_lifted(board.place_of(was.line.middle())),
    }
  }

  var lifted = List<Segment>()
  for k in 0..@survey.trail.size {
    mark = @survey.trail[k]
    if mark.is_scented and is_lifted(board.place_of(mark.line.middle())) {
      lifted.push(mark.line)
      @survey.lift(k)
    }
  }

  lifted
}
