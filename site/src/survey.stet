// One scout's survey of one room: the trail that she laid, her second walk, and where the two
// cross. A survey holds nothing of the room or of any other scout, so neither can sway her.
import ./estimate { SquareMillimeters }
import ./geometry { Segment, crosses }

pub const stride_mm = 2
pub const most_strides = 150

// One stride of the first walk. It loses its scent if the floor under it is lifted away.
pub data Mark { line: Segment, is_scented: Bool = true }

// These are positions in the second walk and in the trail.
pub data Crossing { stride: Size, mark: Size }

pub type Survey {
  pub readonly trail: List<Mark> = [],
  pub readonly second_walk: List<Segment> = [],
  pub readonly crossings: List<Crossing> = [],
}
  claim @trail.size <= most_strides and @second_walk.size <= most_strides
  // Whatever she has counted is a place where her own second walk crosses her own trail.
  claim every counted in @crossings {
    counted.stride < @second_walk.size
      and counted.mark < @trail.size
      and crosses(@second_walk[counted.stride], @trail[counted.mark].line)
  }
  // She has missed none where the trail still has its scent.
  claim every step, stride in @second_walk {
    every k, mark in @trail {
      if mark.is_scented and crosses(stride, mark.line) {
        @crossings.has(Crossing { stride: step, mark: k })
      }
    }
  }
  // She has counted none of them twice.
  claim every later in 0..@crossings.size {
    every earlier in 0..later { @crossings[earlier] != @crossings[later] }
  }

pub fn Survey.new() -> Survey {
  claim result.trail.is_empty() and result.second_walk.is_empty() and result.crossings.is_empty()

  Survey {}
}

// Takes a stride of the first walk, which leaves her scent on the floor.
pub fn Survey.lay(edit self, stride: Segment) {
  require @trail.size < most_strides and @second_walk.is_empty()
  claim @trail == old @trail + [Mark { line: stride, is_scented: true }]
  claim @second_walk == old @second_walk and @crossings == old @crossings

  @trail.push(Mark { line: stride })
}

// Takes a stride of the second walk, and counts each scented mark that it crosses.
pub fn Survey.retrace(edit self, stride: Segment) {
  require @second_walk.size < most_strides
  claim @crossings.size
    == old @crossings.size + @trail.count(mark => mark.is_scented and crosses(stride, mark.line))
  claim @second_walk == old @second_walk + [stride] and @trail == old @trail

  // What she had counted stays as it was, and the rest are this stride's, over scented marks.
  claim @crossings[..old @crossings.size] == old @crossings
  claim every added in @crossings[old @crossings.size..] {
    added.stride == old @second_walk.size
      and @trail[added.mark].is_scented
      and crosses(stride, @trail[added.mark].line)
  }

  step = @second_walk.size
  found = marks_crossed(stride, @trail)
  @crossings.append(found.map(mark => Crossing { stride: step, mark }))
  @second_walk.push(stride)
}

// The positions of the scented marks that the stride crosses.
fn marks_crossed(stride: Segment, trail: [Mark]) -> List<Size> {
  claim result.size == trail.count(mark => mark.is_noticed_by(stride))
  claim every k in result { k < trail.size and trail[k].is_noticed_by(stride) }
  claim every k, mark in trail {
    if mark.is_noticed_by(stride) { result.has(k) }
  }

  claim is_rising(result)

  var found = List<Size>()
  for at, mark in trail {
    invariant every k in found { k < at and trail[k].is_noticed_by(stride) }

    if mark.is_noticed_by(stride) { found.push(at) }
  }

  found
}

spec fn is_rising(numbers: [Size]) -> Bool {
  every later in 0..numbers.size {
    every earlier in 0..later { numbers[earlier] < numbers[later] }
  }
}

fn Mark.is_noticed_by(self, stride: Segment) -> Bool { @is_scented and crosses(stride, @line) }

// Takes the scent from one mark. She isn't told, and what she has already counted stays counted.
pub fn Survey.lift(edit self, mark: Size) {
  require mark < @trail.size
  claim @trail.size == old @trail.size and @crossings == old @crossings
  claim @second_walk == old @second_walk
  claim every k, was in old @trail {
    @trail[k] == Mark { line: was.line, is_scented: was.is_scented and k != mark }
  }

  @trail[mark].is_scented = false
}

// She goes by how far she walked, and not by how much of her trail is left. That's how lifting the
// floor fools her.
pub fn Survey.estimate(self) -> SquareMillimeters {
  // It's 2SL / πN rounded down, where a stride is 2 mm and π is 355/113. With no crossings, N is ½.
  spec lengths = 2 * (2 * @trail.size) * (2 * @second_walk.size)
  claim if @crossings.size > 0 { result == lengths * 113 / (355 * @crossings.size) }
  claim if @crossings.size == 0 { result == 2 * lengths * 113 / 355 }

  estimate.area(u16(@trail.size * stride_mm), u16(@second_walk.size * stride_mm), @crossings.size)
}

// Her choice: whether she believes that the room will fit a household that needs this much floor.
pub fn Survey.approves(self, need: SquareMillimeters) -> Bool {
  claim result == (@estimate() >= need)

  @estimate() >= need
}

// Of two scouts who walked equally far, the one who counted more crossings never believes in the
// larger room, and never approves of one that the other turns down.
pub proof fn more_crossings_never_win_her_over(sparse: Survey, dense: Survey, need: Size) {
  require sparse.trail.size == dense.trail.size
  require sparse.second_walk.size == dense.second_walk.size
  require sparse.crossings.size <= dense.crossings.size
  claim dense.estimate() <= sparse.estimate()
  claim if dense.approves(need) { sparse.approves(need) }
}
