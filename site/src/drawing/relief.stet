// The floor plan as a texture for shaders to read. It's blurred, so that the edges between square
// cells come out as smooth curves, and thin_cells.stet keeps that from hiding a cell.
import gpu
import graphics { Texture }
import shading { Vec2, rgba, saturate, smoothstep, vec2 }
import ../board
import ../plan { Plan }
import ../rooms { Room }
import ../tunnels
import ./shares { Shares }
import ./thin_cells

const texels_per_mm = 2

// How far the blur reaches, for edges and for slopes.
const sharp_radius: F32 = 2.5
const soft_radius: F32 = 3.5

// The texture's outermost texels stand for everything beyond it, so they have to be plain rock. It
// reaches this many millimeters past the board, which clears the slope of a tunnel at the edge.
const margin = 4

pub type Relief { texture: Texture }

// Each of these runs from 0 to 1, and shares.stet has the levels of the edges. `hollow` is
// chambers, tunnels and the plaza, and `depth` is the same with a wider blur, for slopes and
// shadows.
pub data Sample { hollow: F32, partition: F32, mat: F32, depth: F32 }

pub fn Relief.new() -> Relief {
  Relief {
    texture: graphics.create_writable_texture(
      (board.width + 2 * margin) * texels_per_mm,
      (board.height + 2 * margin) * texels_per_mm,
    ),
  }
}

pub fn Relief.at(self, place: Vec2) -> Sample {
  texel = @texture.sample((place + margin) / (board.size + 2 * margin))
  Sample { hollow: texel.r, partition: texel.g, mat: texel.b, depth: texel.a }
}

data Passage { from: Vec2, to: Vec2 }

pub fn Relief.carve(self, plan: Plan, rooms: [Room]) {
  grounds = gpu.Buffer.of(plan.cells)
  cells = gpu.Buffer.filled_by(board.cell_count, cell => thin_cells.weighted(grounds.items(), cell))
  touches = gpu.Buffer.filled_by(board.cell_count, cell => {
    thin_cells.touch_up(grounds.items(), cell, blurred(cells, board.middle_of(cell), sharp_radius))
  })

  // The first passage has no length and is inside the plaza. It keeps the buffer from being empty.
  var all: List<Passage> = [Passage { from: board.center, to: board.center }]
  for room in rooms {
    for k in 1..room.tunnel.size {
      all.push(Passage { from: room.tunnel[k - 1], to: room.tunnel[k] })
    }
  }

  passages = gpu.Buffer.of(all)
  @texture.fill((x, y) => {
    place = (vec2(F32(x), F32(y)) + 0.5) / texels_per_mm - margin
    touched = blurred(cells, place, sharp_radius) + touches.items()[board.cell_at(place)]
    sharp = thin_cells.sealed(grounds.items(), place, touched)
    soft = blurred(cells, place, soft_radius)
    beyond = distance_outside(passages, place)
    hollow = max(sharp.hollow, smoothstep(1.1, -1.1, beyond))
    rgba(hollow, sharp.partition, sharp.mat, max(soft.hollow, smoothstep(2.8, -2.8, beyond)))
  })
}

// The average of the cells around a place, weighted by a bell that ends at this radius.
fn blurred(cells: gpu.Buffer<Shares>, place: Vec2, radius: F32) -> Shares {
  var sum = Shares {}, total: F32 = 0
  for row in 0..7 {
    for column in 0..7 {
      middle = place.map(shading.floor) + vec2(F32(column), F32(row)) - 2.5
      weight = saturate(1 - (middle - place).length_squared() / (radius * radius)).powi(3)
      sum += cells.items()[board.cell_at(middle)] * weight
      total += weight
    }
  }

  sum / total
}

// How far a place is outside the plaza and the tunnels. It's negative inside them.
fn distance_outside(passages: gpu.Buffer<Passage>, place: Vec2) -> F32 {
  var nearest = (place - board.center).length() - board.plaza_radius
  for passage in passages.items() {
    nearest = min(nearest, board.distance_to_line(place, passage.from, passage.to) - tunnels.radius)
  }

  nearest
}
