// The relief's blur would hide whatever is one cell thick. Three steps keep it in sight, and each
// mends what the one before it leaves:
//
// 1. Before the blur, `weighted` has a thin wall of rock count for more. Rock needs that head
//    start, since its edge is drawn well inside it.
// 2. After the blur, `touch_up` looks at the middle of each cell, and moves the whole cell to its
//    own side of each edge. That saves thin partitions, mats and gaps, any rock that's still
//    hidden, and the floor that step 1 has covered.
// 3. That goes a cell at a time, so it can't see where two cells of wall meet at a corner. `sealed`
//    joins them there, a texel at a time.
import shading { Vec2, vec2 }
import ../board { Cell }
import ../plan { Ground }
import ./shares { Shares, clearly_hollow, clearly_inside, clearly_outside, shares_of }

// ## 1. Before the blur

// Plain rock is 0. A thin wall has under half of the blur's weight at its own middle, and this is
// enough to outweigh the hollows on its two sides.
const thin_rock = Shares { hollow: -1.5 }

pub fn weighted(grounds: [Ground], cell: Cell) -> Shares {
  place = board.middle_of(cell)
  is_thin =
    is_between_hollows(grounds, place, vec2(1, 0)) or is_between_hollows(grounds, place, vec2(0, 1))
  if grounds[cell] == :rock and is_thin { thin_rock } else { shares_of(grounds[cell]) }
}

fn is_between_hollows(grounds: [Ground], place: Vec2, step: Vec2) -> Bool {
  grounds[board.cell_at(place - step)] != :rock and grounds[board.cell_at(place + step)] != :rock
}

// ## 2. After the blur

// With just what's lacking, a cell would be drawn narrower than it is.
const overshoot: F32 = 2

// What to add all over a cell, given the blur at its middle. A cell that's in a square of four is
// only rounded off, and keeps its curve.
pub fn touch_up(grounds: [Ground], cell: Cell, blur: Shares) -> Shares {
  (ground, hollow) = (grounds[cell], max(clearly_hollow - blur.hollow, 0))
  lacking = match (ground == :rock, is_in_square(grounds, cell)) {
    (true, true) => Shares {}
    (true, false) => Shares { hollow: min(-blur.hollow, 0) }
    // Thin rock beside it counts for more, and could cover it.
    (false, true) => Shares { hollow }
    (false, false) => Shares {
      hollow,
      partition: lack(ground == :partition, blur.partition),
      mat: lack(ground == :mat, blur.mat),
    }
  }

  lacking * overshoot
}

fn lack(is_inside: Bool, share: F32) -> F32 {
  if is_inside { max(clearly_inside - share, 0) } else { min(clearly_outside - share, 0) }
}

fn is_in_square(grounds: [Ground], cell: Cell) -> Bool {
  (place, ground) = (board.middle_of(cell), grounds[cell])
  [vec2(1, 1), vec2(-1, 1), vec2(-1, -1), vec2(1, -1)].any(corner => {
    [corner, vec2(corner.x, 0), vec2(0, corner.y)].all(step => {
      grounds[board.cell_at(place + step)] == ground
    })
  })
}

// ## 3. At corners

// The corner is the mean of four texels, and adding this to two of them takes it over the edge.
const partition_joint = Shares { partition: 0.5 }

// No scout can get between two cells of wall that meet only at a corner, so they're joined there.
// Each quarter of a cell goes by the corner that it's in.
pub fn sealed(grounds: [Ground], place: Vec2, texel: Shares) -> Shares {
  corner = (place - board.middle_of(board.cell_at(place))).map(shading.sign)
  own = grounds[board.cell_at(place)]
  opposite = grounds[board.cell_at(place + corner)]
  beside = grounds[board.cell_at(place + vec2(corner.x, 0))]
  above_or_below = grounds[board.cell_at(place + vec2(0, corner.y))]
  match (own, opposite, beside, above_or_below) {
    (:partition, :partition, :floor | :mat, :floor | :mat) => texel + partition_joint
    (:rock, :rock, :floor | :mat, :floor | :mat) => Shares { ..texel, hollow: 0 }
    // The floor beside a joint of rock mustn't outweigh it.
    (:floor | :mat, :floor | :mat, :rock, :rock) => Shares {
      ..texel,
      hollow: min(texel.hollow, clearly_hollow),
    }
    else => texel
  }
}
