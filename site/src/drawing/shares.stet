// What the relief holds for each place, and the levels at which the picture has its edges.
import ../plan { Ground }

// How much of the ground near a place is of each kind, from 0 to 1. All that isn't rock is hollow.
pub data Shares { hollow: F32 = 0, partition: F32 = 0, mat: F32 = 0 }

pub Shares is vector

pub table shares_of(ground: Ground) -> Shares {
  :rock      => Shares {}
  :floor     => Shares { hollow: 1 }
  :partition => Shares { hollow: 1, partition: 1 }
  :mat       => Shares { hollow: 1, mat: 1 }
}

// stone.stet draws each edge where its share passes this level. The rock's is well under a half, so
// that walls are a little outside the cells of the floor, and no trail seems to enter them.
pub const rock_edge: F32 = 0.33
pub const partition_edge: F32 = 0.52
pub const mat_edge: F32 = 0.5

// An edge is soft, so thin_cells.stet aims for these, which are well to one side of it. The last
// two serve for both partitions and mats.
pub const clearly_hollow: F32 = 0.45
pub const clearly_inside: F32 = 0.65
pub const clearly_outside: F32 = 0.35

expect clearly_hollow > rock_edge + 0.1
expect [partition_edge, mat_edge].all(edge => clearly_outside + 0.1 < edge < clearly_inside - 0.1)
