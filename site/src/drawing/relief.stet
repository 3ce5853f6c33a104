// The floor plan as a texture for shaders to read. It's blurred, so that the edges between square
// cells come out as smooth curves, and then touched up wherever that would hide a cell.
import gpu
import graphics { Texture }
import shading { Rgba, Vec2, Vec4, rgba, saturate, smoothstep, vec2, vec4 }
import ../board { Cell }
import ../plan { Ground, Plan }
import ../rooms { Room }

const texels_per_mm = 2
const tunnel_radius: F32 = 1.3

// How far the blur reaches, for edges and for slopes.
const sharp_radius: F32 = 2.5
const soft_radius: F32 = 3.5

// The texture's outermost texels stand for everything beyond it, so they have to be plain rock. It
// reaches this many millimeters past the board, which clears the slope of a tunnel at the edge.
const margin = 4

pub type Relief { texture: Texture }

// Each of these runs from 0 to 1, and is a half at an edge. `hollow` is chambers, tunnels and the
// plaza, and `depth` is the same with a wider blur, for slopes and shadows.
pub data Sample { hollow: F32, partition: F32, mat: F32, depth: F32 }

pub fn Relief.new() -> Relief {
  Relief {
    texture: graphics.create_writable_texture(
      (board.width + 2 * margin) * texels_per_mm,
      (board.height + 2 * margin) * texels_per_mm,
    ),
  }
}

pub fn Relief.at(self, place: Vec2) -> Sample {
  texel = @texture.sample((place + margin) / (board.size + 2 * margin))
  Sample { hollow: texel.r, partition: texel.g, mat: texel.b, depth: texel.a }
}

data Passage { from: Vec2, to: Vec2 }

pub fn Relief.carve(self, plan: Plan, rooms: [Room]) {
  grounds = gpu.Buffer.of(plan.cells)
  cells = gpu.Buffer.filled_by(board.cell_count, cell => channels_at(grounds.items(), cell))
  touches = gpu.Buffer.filled_by(board.cell_count, cell => {
    touch_up(grounds.items(), cell, blurred(cells, board.middle_of(cell), sharp_radius))
  })

  // The first passage has no length and is inside the plaza. It keeps the buffer from being empty.
  var all: List<Passage> = [Passage { from: board.center, to: board.center }]
  for room in rooms {
    for k in 1..room.tunnel.size {
      all.push(Passage { from: room.tunnel[k - 1], to: room.tunnel[k] })
    }
  }

  passages = gpu.Buffer.of(all)
  @texture.fill((x, y) => {
    place = (vec2(F32(x), F32(y)) + 0.5) / texels_per_mm - margin
    touched = blurred(cells, place, sharp_radius) + touches.items()[board.cell_at(place)]
    sharp = sealed(grounds.items(), place, touched)
    soft = blurred(cells, place, soft_radius)
    beyond = distance_outside(passages, place)
    hollow = max(sharp.x, smoothstep(1.1, -1.1, beyond))
    rgba(hollow, sharp.y, sharp.z, max(soft.x, smoothstep(2.8, -2.8, beyond)))
  })
}

// A wall of rock that's one cell thick would be blurred out of sight, so it counts for more.
fn channels_at(grounds: [Ground], cell: Cell) -> Vec4 {
  place = board.middle_of(cell)
  is_thin =
    is_between_hollows(grounds, place, vec2(1, 0)) or is_between_hollows(grounds, place, vec2(0, 1))
  if grounds[cell] == :rock and is_thin { vec4(-1.5, 0, 0, 0) } else { channels_of(grounds[cell]) }
}

fn is_between_hollows(grounds: [Ground], place: Vec2, step: Vec2) -> Bool {
  grounds[board.cell_at(place - step)] != :rock and grounds[board.cell_at(place + step)] != :rock
}

table channels_of(ground: Ground) -> Vec4 {
  :rock      => vec4(0, 0, 0, 0)
  :floor     => vec4(1, 0, 0, 0)
  :partition => vec4(1, 1, 0, 0)
  :mat       => vec4(1, 0, 1, 0)
}

// This much is clearly hollow, since the rock's edge is drawn at a third.
const least_hollow: F32 = 0.45

// What to add all over a cell, given the blur at its middle, so that it's clearly on its own side
// of each edge. A cell that's in a square of four is only rounded off, and keeps its curve.
fn touch_up(grounds: [Ground], cell: Cell, blur: Vec4) -> Vec4 {
  (ground, hollow) = (grounds[cell], max(least_hollow - blur.x, 0))
  lacking = match (ground == :rock, is_in_square(grounds, cell)) {
    (true, true) => Vec4.zero()
    (true, false) => vec4(min(-blur.x, 0), 0, 0, 0)
    // Thin rock beside it counts for more, and could cover it.
    (false, true) => vec4(hollow, 0, 0, 0)
    (false, false) =>
      vec4(hollow, lack(ground == :partition, blur.y), lack(ground == :mat, blur.z), 0)
  }

  // With just what's lacking, it would be drawn narrower than it is.
  lacking * 2
}

fn lack(is_inside: Bool, value: F32) -> F32 {
  if is_inside { max(0.65 - value, 0) } else { min(0.35 - value, 0) }
}

fn is_in_square(grounds: [Ground], cell: Cell) -> Bool {
  (place, ground) = (board.middle_of(cell), grounds[cell])
  [vec2(1, 1), vec2(-1, 1), vec2(-1, -1), vec2(1, -1)].any(corner => {
    [corner, vec2(corner.x, 0), vec2(0, corner.y)].all(step => {
      grounds[board.cell_at(place + step)] == ground
    })
  })
}

// No scout can get between two cells of wall that meet only at a corner, so they're joined there.
fn sealed(grounds: [Ground], place: Vec2, texel: Vec4) -> Vec4 {
  corner = (place - board.middle_of(board.cell_at(place))).map(shading.sign)
  own = grounds[board.cell_at(place)]
  opposite = grounds[board.cell_at(place + corner)]
  beside = grounds[board.cell_at(place + vec2(corner.x, 0))]
  above_or_below = grounds[board.cell_at(place + vec2(0, corner.y))]
  match (own, opposite, beside, above_or_below) {
    (:partition, :partition, :floor | :mat, :floor | :mat) => texel + vec4(0, 0.5, 0, 0)
    (:rock, :rock, :floor | :mat, :floor | :mat) => Vec4 { ..texel, x: 0 }
    (:floor | :mat, :floor | :mat, :rock, :rock) => Vec4 { ..texel, x: min(texel.x, least_hollow) }
    else => texel
  }
}

// The average of the cells around a place, weighted by a bell that ends at this radius.
fn blurred(cells: gpu.Buffer<Vec4>, place: Vec2, radius: F32) -> Vec4 {
  var sum = Vec4.zero(), total: F32 = 0
  for row in 0..7 {
    for column in 0..7 {
      middle = place.map(shading.floor) + vec2(F32(column), F32(row)) - 2.5
      weight = saturate(1 - (middle - place).length_squared() / (radius * radius)).powi(3)
      sum += cells.items()[board.cell_at(middle)] * weight
      total += weight
    }
  }

  sum / total
}

// How far a place is outside the plaza and the tunnels. It's negative inside them.
fn distance_outside(passages: gpu.Buffer<Passage>, place: Vec2) -> F32 {
  var nearest = (place - board.center).length() - board.plaza_radius
  for passage in passages.items() {
    nearest = min(nearest, board.distance_to_line(place, passage.from, passage.to) - tunnel_radius)
  }

  nearest
}
