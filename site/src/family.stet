// The seven households: what each is called, its color, and how much floor it needs.
import math { tau }
import shading { Vec2, direction }
import ./board
import ./estimate { SquareMillimeters }

pub table Family | title: Str | need: SquareMillimeters | color: u32 {
  clover         | "Clover"   | 240                     | 0x8ee84a
  iris           | "Iris"     | 360                     | 0xb07cff
  marigold       | "Marigold" | 480                     | 0xffc22e
  flax           | "Flax"     | 600                     | 0x4fa4ff
  poppy          | "Poppy"    | 760                     | 0xff6a3c
  mint           | "Mint"     | 920                     | 0x2fe6c2
  foxglove       | "Foxglove" | 1120                    | 0xff5fb0
}

// The camps stand in a ring in the plaza.
pub fn Family.camp(self) -> Vec2 {
  board.center + direction(F32(Int(self)) / F32(Family.all.size) * tau + 3.6) * 13.4
}
