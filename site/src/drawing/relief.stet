// The floor plan as a texture for shaders to read. It's blurred, so that the edges between square
// cells come out as smooth curves.
import gpu
import graphics { Texture }
import shading { Rgba, Vec2, Vec4, rgba, saturate, smoothstep, vec2, vec4 }
import ../board { Cell }
import ../plan { Ground, Plan }
import ../rooms { Room }

const texels_per_mm = 2
const tunnel_radius: F32 = 1.3

// The texture's outermost texels stand for everything beyond it, so they have to be plain rock. It
// reaches this many millimeters past the board, which clears the slope of a tunnel at the edge.
const margin = 4

pub type Relief { texture: Texture }

// Each of these runs from 0 to 1, and is a half at an edge. `hollow` is chambers, tunnels and the
// plaza, and `depth` is the same with a wider blur, for slopes and shadows.
pub data Sample { hollow: F32, partition: F32, mat: F32, depth: F32 }

pub fn Relief.new() -> Relief {
  Relief {
    texture: graphics.create_writable_texture(
      (board.width + 2 * margin) * texels_per_mm,
      (board.height + 2 * margin) * texels_per_mm,
    ),
  }
}

pub fn Relief.at(self, place: Vec2) -> Sample {
  texel = @texture.sample((place + margin) / (board.size + 2 * margin))
  Sample { hollow: texel.r, partition: texel.g, mat: texel.b, depth: texel.a }
}

data Passage { from: Vec2, to: Vec2 }

pub fn Relief.carve(self, plan: Plan, rooms: [Room]) {
  grounds = gpu.Buffer.of(plan.cells)
  cells = gpu.Buffer.filled_by(board.cell_count, cell => channels_at(grounds.items(), cell))

  // The first passage has no length and is inside the plaza. It keeps the buffer from being empty.
  var all: List<Passage> = [Passage { from: board.center, to: board.center }]
  for room in rooms {
    for k in 1..room.tunnel.size {
      all.push(Passage { from: room.tunnel[k - 1], to: room.tunnel[k] })
    }
  }

  passages = gpu.Buffer.of(all)
  @texture.fill((x, y) => {
    place = (vec2(F32(x), F32(y)) + 0.5) / texels_per_mm - margin
    (sharp, soft) = (blurred(cells, place, 2.5), blurred(cells, place, 3.5))
    beyond = distance_outside(passages, place)
    hollow = max(sharp.x, smoothstep(1.1, -1.1, beyond))
    rgba(hollow, sharp.y, sharp.z, max(soft.x, smoothstep(2.8, -2.8, beyond)))
  })
}

// A wall of rock that's one cell thick would be blurred out of sight, so it counts for more.
fn channels_at(grounds: [Ground], cell: Cell) -> Vec4 {
  place = board.middle_of(cell)
  is_thin =
    is_between_hollows(grounds, place, vec2(1, 0)) or is_between_hollows(grounds, place, vec2(0, 1))
  if grounds[cell] == :rock and is_thin { vec4(-1.5, 0, 0, 0) } else { channels_of(grounds[cell]) }
}

fn is_between_hollows(grounds: [Ground], place: Vec2, step: Vec2) -> Bool {
  grounds[board.cell_at(place - step)] != :rock and grounds[board.cell_at(place + step)] != :rock
}

table channels_of(ground: Ground) -> Vec4 {
  :rock      => vec4(0, 0, 0, 0)
  :floor     => vec4(1, 0, 0, 0)
  :partition => vec4(1, 1, 0, 0)
  :mat       => vec4(1, 0, 1, 0)
}

// The average of the cells around a place, weighted by a bell that ends at this radius.
fn blurred(cells: gpu.Buffer<Vec4>, place: Vec2, radius: F32) -> Vec4 {
  var sum = Vec4.zero(), total: F32 = 0
  for row in 0..7 {
    for column in 0..7 {
      middle = place.map(shading.floor) + vec2(F32(column), F32(row)) - 2.5
      weight = saturate(1 - (middle - place).length_squared() / (radius * radius)).powi(3)
      sum += cells.items()[board.cell_at(middle)] * weight
      total += weight
    }
  }

  sum / total
}

// How far a place is outside the plaza and the tunnels. It's negative inside them.
fn distance_outside(passages: gpu.Buffer<Passage>, place: Vec2) -> F32 {
  var nearest = (place - board.center).length() - board.plaza_radius
  for passage in passages.items() {
    nearest = min(nearest, board.distance_to_line(place, passage.from, passage.to) - tunnel_radius)
  }

  nearest
}
