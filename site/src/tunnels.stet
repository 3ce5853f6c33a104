// The tunnels from the plaza to the chambers. Each takes the easiest way through rock of uneven
// hardness, so they share a trunk near the plaza and branch like roots.
import shading { Vec2, noise }
import ./board { Cell }
import ./plan { Plan }

// A tunnel reaches this far to each side of its middle, both in the picture and for the ants.
pub const radius: F32 = 1.3

// For each cell, the effort of reaching it from the plaza, and the cell before it on the way.
pub type Network { effort: List<F32>, previous: List<Cell> }

data Lead { effort: F32, cell: Cell }

fn is_easier(a: Lead, b: Lead) -> Bool { a.effort < b.effort }

// This is Dijkstra's algorithm, started from the whole plaza at once.
pub fn Network.new(plan: Plan) -> Network {
  hardness = List.filled_by(board.cell_count, cell => hardness_at(plan, board.middle_of(cell)))
  var effort = List.filled(board.cell_count, F32(1e9)), leads = Heap<Lead>()
  var previous: List<Cell> = List.filled_by(board.cell_count, cell => cell)
  for cell in 0..board.cell_count {
    if (board.middle_of(cell) - board.center).length() < board.plaza_radius - 1 {
      effort[cell] = 0
      leads.push(Lead { effort: 0, cell }, is_easier)
    }
  }

  while leads.pop(is_easier) is some(lead) {
    if lead.effort > effort[lead.cell] { continue }
    for (right, down) in board.sides_and_corners {
      next = board.neighbor(lead.cell, right, down) else continue
      distance: F32 = if right == 0 or down == 0 { 1 } else { 1.41 }
      total = lead.effort + hardness[next] * distance
      if total < effort[next] {
        effort[next] = total
        previous[next] = lead.cell
        leads.push(Lead { effort: total, cell: next }, is_easier)
      }
    }
  }

  Network { effort, previous }
}

// A tunnel keeps its distance from chambers, and goes under one only if there's no way around.
fn hardness_at(plan: Plan, place: Vec2) -> F32 {
  if plan.at(place) != :rock { return 300 }
  nearby = board.sides_and_corners.count(((right, down)) => {
    away = shading.vec2(F32(right), F32(down))
    plan.at(place + away * 2) != :rock or plan.at(place + away * 4) != :rock
  })

  0.6 + noise(place * 0.13).powi(2) * 3 + F32(nearby) * 3
}

// The cell of a chamber that's easiest to reach.
pub fn Network.door_of(self, chamber: [Cell]) -> Cell {
  chamber.min_by(cell => @effort[cell]) else panic("a chamber has at least one cell")
}

// The way from the edge of the plaza to a cell, as places that are about three millimeters apart.
pub fn Network.way_to(self, end: Cell) -> List<Vec2> {
  var way: List<Vec2> = [board.middle_of(end)], cell = end
  while @previous[cell] != cell {
    cell = @previous[@previous[@previous[cell]]]
    way.push(board.middle_of(cell))
  }

  way.reverse()
  for k in 1..way.size - 1 { way[k] = way[k].mix((way[k - 1] + way[k + 1]) / 2, 0.5) }
  way
}
