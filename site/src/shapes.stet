// The outlines of ready-made rooms.
import shading { Vec2, abs, cos, direction, noise, sin, vec2 }
import ./board
import ./plan { Plan }

pub type Shape = disc | box | pebble | flower | triangle | cross | ring | hourglass | snake

// How far out a place is from the heart of the shape, in units that differ from shape to shape. A
// room of any area is the cells with the least reach.
fn Shape.reach(self, at: Vec2) -> F32 {
  angle = at.y.atan2(at.x)
  match self {
    :disc => at.length()
    :box => max(abs(at.x) / 1.5, abs(at.y))
    :pebble => (at * vec2(0.68, 1)).length() / (0.8 + noise(direction(angle) + 4) * 0.4)
    :flower => at.length() / (1 + 0.24 * cos(angle * 5 + 1.5))
    :triangle => max(at.y - 3, abs(at.x) * 1.2 - at.y * 0.9 + 3)
    :cross => min(max(abs(at.x) / 3.6, abs(at.y)), max(abs(at.x), abs(at.y) / 2.6))
    :ring => abs((at * vec2(0.75, 1)).length() - 11)
    :hourglass => {
      lobe = vec2(abs(at.x) - 14.5, at.y).length()
      min(lobe, max(abs(at.x), abs(at.y) * 7))
    }
    :snake => distance_to_wave(at)
  }
}

fn distance_to_wave(at: Vec2) -> F32 {
  corners = List.filled_by(49, k => vec2(F32(k) - 24, sin(F32(k) * 0.33) * 12))
  var nearest: F32 = 1000
  for k in 1..corners.size {
    nearest = min(nearest, board.distance_to_line(at, corners[k - 1], corners[k]))
  }

  nearest
}

// A shape stays inside a rectangle of this many cells.
const columns = 60
const rows = 40

// Digs a room of exactly this area.
pub fn Shape.dig(self, edit plan: Plan, center: Vec2, area: Size) {
  offsets = List.filled_by(
    columns * rows,
    k => vec2(F32(k % columns - columns / 2), F32(k / columns - rows / 2)) + 0.5,
  )
  ranked = offsets.map(offset => (@reach(offset), offset)).sorted_by(pair => pair.0)
  var is_chosen = List.filled(board.cell_count, false)
  for (_, offset) in ranked[..area] { is_chosen[board.cell_at(center + offset)] = true }
  plan.paint(:dig, place => is_chosen[board.cell_at(place)])
}
