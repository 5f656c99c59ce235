// Makes short recordings sample by sample, for the tests of dead sides.
import random

// A block is then 100 ms.
pub const rate = 1600
pub const block_frames = 160

// Noise with one level, in dBFS, for each block. Different seeds give unrelated noise.
pub fn sound(seed: u8, levels: [F64]) -> List<F64> {
  var rng = random.new(seed)
  List.filled_by(levels.size * block_frames, frame => {
    amplitude = 10.0.pow(levels[frame / block_frames] / 20.0)
    if rng.below(2) == 0 { amplitude } else { -amplitude }
  })
}

pub fn steady(seed: u8, level: F64, blocks: Size = 50) -> List<F64> {
  sound(seed, List.filled(blocks, level))
}

// Returns `samples`, with the frames from `first` up to `end` taken from `other`.
pub fn spliced(samples: [F64], first: Size, end: Size, other: [F64]) -> List<F64> {
  samples[..first] + other[first..end] + samples[end..]
}

pub fn zeroed(samples: [F64], first: Size, end: Size) -> List<F64> {
  spliced(samples, first, end, List.filled(end, 0.0))
}
