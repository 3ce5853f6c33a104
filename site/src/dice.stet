// Random numbers that a seed repeats. They need no 64-bit arithmetic, which is slow in a browser.
import shading

pub type Dice { state: u32 }

pub fn Dice.new(seed: u32) -> Dice { Dice { state: seed *% 2_654_435_761 } }

// A number that's at least `low`, and is less than `high`.
pub fn Dice.between(edit self, low: F32, high: F32) -> F32 {
  @state = @state +% 1
  low + shading.random(@state) * (high - low)
}

// A seed for other dice.
pub fn Dice.seed(edit self) -> u32 { u32(@between(0, 16_777_216).to_int_clamped(0, 16_777_215)) }
