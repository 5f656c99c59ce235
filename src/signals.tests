// Makes sound with known faults, for other tests.
import random
import ./blocks { Blocks }
import ./channels { Channels }
import ./measure { Block }

// What became of a healthy pair of channels: each column is how much of the left and the right went
// into that side.
pub table Wiring      | left: (F64, F64) | right: (F64, F64) {
  healthy             | (1.0, 0.0)       | (0.0, 1.0)
  flipped             | (1.0, 0.0)       | (0.0, -1.0)
  dead_left           | (0.0, 0.0)       | (0.0, 1.0)
  dead_right          | (1.0, 0.0)       | (0.0, 0.0)
  weak_left           | (0.25, 0.0)      | (0.0, 1.0)
  weak_right          | (1.0, 0.0)       | (0.0, 0.45)
  very_weak_right     | (1.0, 0.0)       | (0.0, 0.1)
  slightly_weak_right | (1.0, 0.0)       | (0.0, 0.63)
  weak_flipped_right  | (1.0, 0.0)       | (0.0, -0.25)
  sum_difference      | (0.5, 0.5)       | (0.5, -0.5)
  flipped_hiss        | (0.001, 0.0)     | (0.0, -0.001)
  hum_left            | (0.05, -0.05)    | (0.5, 0.5)
  hum_right           | (0.5, 0.5)       | (0.05, -0.05)
  hum_right_in_pause  | (0.0, 0.0)       | (0.05, -0.05)
  hum_in_pause        | (0.017, 0.017)   | (0.05, -0.05)
  muted               | (0.0, 0.0)       | (0.0, 0.0)
}

// Noise that's mostly in the center, and peaks near `peak` before it's miswired.
pub fn noise(wiring: Wiring, frames: Size, peak: F64 = 0.5) -> Channels {
  var rng = random.new(7), channels = Channels {}
  for _ in 0..frames {
    mid = 0.75 * peak * (2.0 * rng.float() - 1.0)
    side = 0.25 * peak * (2.0 * rng.float() - 1.0)
    channels.left.push(wiring.left.0 * (mid + side) + wiring.left.1 * (mid - side))
    channels.right.push(wiring.right.0 * (mid + side) + wiring.right.1 * (mid - side))
  }

  channels
}

// The same, except that sum and difference rises and falls, as it has to if it's to be decoded.
pub fn sure_noise(wiring: Wiring, frames: Size, peak: F64 = 0.5) -> Channels {
  var channels = noise(wiring, frames, peak)
  for at in 0..frames {
    if wiring == :sum_difference and at % 640 >= 320 {
      channels.left[at] *= 0.5
      channels.right[at] *= 0.5
    }
  }

  channels
}

const typical_blocks: List<Block> = Wiring.all.map(wiring => noise(wiring, 960).measured())
const soft_sum_difference = noise(:sum_difference, 960, peak: 0.25).measured()

pub fn packed(list: [Block], block_seconds: F64 = 0.02) -> Blocks {
  var blocks = Blocks(:int32, block_seconds, list.size)
  for block in list { blocks.push(block) }
  blocks
}

// Each part is a wiring, and how many blocks it lasts. Sum and difference rises and falls here too.
pub fn blocks_of(parts: [(Wiring, u8)]) -> List<Block> {
  parts.flat_map(((wiring, count)) => List.filled_by(count, at => {
    if wiring == :sum_difference and at % 4 >= 2 {
      soft_sum_difference
    } else {
      typical_blocks[Int(wiring)]
    }
  }))
}
