// Makes short recordings sample by sample, for the tests of dead sides.
import math { tau }
import random
import ./channels { Channels }
import ./measure { Block }

pub const rate = 1600
pub const block_frames = 160
pub const block_seconds = 0.1

// This is in blocks.
pub type Phrase = Int where 4 <= it <= 30

// Noise with one level, in dBFS, for each block. Different seeds give unrelated noise.
pub fn sound(seed: u16, levels: [F64]) -> List<F64> {
  var rng = random.new(seed)
  List.filled_by(levels.size * block_frames, frame => {
    amplitude = 10.0.pow(levels[frame / block_frames] / 20.0)
    if rng.below(2) == 0 { amplitude } else { -amplitude }
  })
}

pub fn steady(seed: u16, level: F64, blocks: Size = 50) -> List<F64> {
  sound(seed, List.filled(blocks, level))
}

pub fn hum(hertz: F64, level: F64, blocks: Size) -> List<F64> {
  amplitude = 10.0.pow(level / 20.0) * 2.0.sqrt()
  List.filled_by(blocks * block_frames, at => amplitude * (tau * hertz * F64(at) / F64(rate)).sin())
}

// Repeats `levels` until there's one for each block.
pub fn cycled(levels: [F64], blocks: Size) -> List<F64> {
  List.filled_by(blocks, at => levels[at % levels.size])
}

// Returns `samples`, with the frames from `first` up to `end` taken from `other`.
pub fn spliced(samples: [F64], first: Size, end: Size, other: [F64]) -> List<F64> {
  samples[..first] + other[first..end] + samples[end..]
}

pub fn zeroed(samples: [F64], first: Size, end: Size) -> List<F64> {
  spliced(samples, first, end, List.filled(end, 0.0))
}

pub fn scaled(samples: [F64], gain: F64) -> List<F64> { samples.map(sample => sample * gain) }

pub fn shifted(samples: [F64], offset: F64) -> List<F64> { samples.map(sample => sample + offset) }

pub fn added(a: [F64], b: [F64]) -> List<F64> { List.filled_by(a.size, at => a[at] + b[at]) }

// A level for each block, from -30 to -12 dBFS.
pub fn swells(seed: u8, blocks: Size) -> List<F64> {
  var rng = random.new(seed)
  List.filled_by(blocks, _ => -30.0 + 18.0 * rng.float())
}

// Two sides of healthy stereo.
pub fn stereo(seed: u8, levels: [F64]) -> (List<F64>, List<F64>) {
  (center, width) = (sound(seed, levels), scaled(sound(seed +% 100, levels), 0.15))
  (added(center, width), added(center, scaled(width, -1.0)))
}

// Measures a take that has `weak` on one side and `live` on the other.
pub fn measured(weak: [F64], live: [F64], is_left_weak: Bool) -> List<Block> {
  List.filled_by(live.size / block_frames, at => {
    (a, b) = (weak[at * block_frames..][..block_frames], live[at * block_frames..][..block_frames])
    (left, right) = if is_left_weak { (a, b) } else { (b, a) }
    Channels { left, right }.measured()
  })
}
