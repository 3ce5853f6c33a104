// Marks of scent, packed for the GPU. Tens of thousands are sent on each beat, and a list of plain
// numbers is far quicker to send than a list of records.
import gpu
import shading { Vec2, vec2 }
import ../geometry { Point, Segment, units_per_mm }

// `rank` is the scout's place in the order of drawing. `time` means whatever its user likes.
pub data Thread { from: Vec2, to: Vec2, rank: u32, time: u32 }

const words_per_thread = 3

pub type Packing { words: List<u32> }

// A slot that's never set holds a thread of no length, which draws nothing.
pub fn Packing.new(slots: Size) -> Packing {
  Packing { words: List.filled(slots * words_per_thread, 0) }
}

pub fn Packing.set(edit self, slot: Size, line: Segment, rank: u16, time: u16) {
  first = slot * words_per_thread
  @words[first] = pack(u16(line.from.x), u16(line.from.y))
  @words[first + 1] = pack(u16(line.to.x), u16(line.to.y))
  @words[first + 2] = pack(rank, time)
}

fn pack(high: u16, low: u16) -> u32 { (u32(high) << 16) | low }

pub type Threads { words: gpu.Buffer<u32> }

pub fn Packing.send(self) -> Threads { Threads { words: gpu.Buffer.of(@words) } }

pub fn Threads.count(self) -> Size { @words.size / words_per_thread }

pub fn Threads.at(self, k: Size) -> Thread {
  (words, first) = (@words.items(), k * words_per_thread)
  Thread {
    from: place_in(words[first]),
    to: place_in(words[first + 1]),
    rank: words[first + 2] >> 16,
    time: words[first + 2] & 0xffff,
  }
}

fn place_in(word: u32) -> Vec2 { vec2(F32(word >> 16), F32(word & 0xffff)) / units_per_mm }

test "a thread is read back as it was packed" {
  var packing = Packing(2)
  line = Segment { from: Point { x: 64, y: 12_288 }, to: Point { x: 96, y: 0 } }
  packing.set(1, line, 320, 65_535)
  threads = packing.send()
  expect threads.count() == 2 and threads.at(0).from == threads.at(0).to
  expect threads.at(1) == Thread { from: vec2(1, 192), to: vec2(1.5, 0), rank: 320, time: 65_535 }
}
