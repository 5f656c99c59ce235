// Sound with its channels apart, and the plain way to store, measure and mix it. The vector loops
// have to give exactly these answers, so this shares none of their code.
import ./measure { Block, Energy, Offsets, Peaks }
import ./mix { Blend, Ramp }
import ./pcm { Encoding }
import ./plain

// Full scale is 1.
pub data Channels { left: List<F64> = [], right: List<F64> = [] }

pub fn decoded(encoding: Encoding, bytes: [u8]) -> Channels {
  samples = plain.samples(encoding, bytes).map(steps => steps / plain.full_scale(encoding))
  Channels {
    left: List.filled_by(samples.size / 2, i => samples[2 * i]),
    right: List.filled_by(samples.size / 2, i => samples[2 * i + 1]),
  }
}

fn stored(encoding: Encoding, sample: F64) -> u32 {
  if encoding == :float32 { return F32(sample).bits() }
  top = plain.full_scale(encoding)
  steps = (sample * top).round_half_even()
  if not (-top <= steps < top) { panic("the sample fits") }
  u32.wrap(steps.to_int() else panic("it's finite"))
}

pub fn Channels.encoded(self, encoding: Encoding) -> List<u8> {
  var bytes = List<u8>()
  size = encoding.frame_size / 2
  for i in 0..@left.size {
    bytes.extend(stored(encoding, @left[i]).le_bytes()[..size])
    bytes.extend(stored(encoding, @right[i]).le_bytes()[..size])
  }

  bytes
}

// The order of the additions decides the last bit. Each of four sums takes every fourth frame.
fn sum(frames: Size, term: fn(Size) -> F64) -> F64 {
  var sums = [0.0; 4]
  for i in 0..frames { sums[i % 4] += term(i) }
  (sums[0] + sums[1]) + (sums[2] + sums[3])
}

fn peak(frames: Size, sample: fn(Size) -> F64) -> F64 {
  var highest = 0.0
  for i in 0..frames { highest = max(highest, sample(i).abs()) }
  highest
}

pub fn Channels.measured(self) -> Block {
  frames = @left.size
  (left_sum, right_sum) = (sum(frames, i => @left[i]), sum(frames, i => @right[i]))
  left = max(sum(frames, i => @left[i] * @left[i]) - left_sum * left_sum / F64(frames), 0.0)
  right = max(sum(frames, i => @right[i] * @right[i]) - right_sum * right_sum / F64(frames), 0.0)
  cross = sum(frames, i => @left[i] * @right[i]) - left_sum * right_sum / F64(frames)
  Block {
    energy: Energy { frames, left, right, cross, together: (left * right).sqrt() },
    peaks: Peaks {
      left: peak(frames, i => @left[i]),
      right: peak(frames, i => @right[i]),
      sum: peak(frames, i => @left[i] + @right[i]),
      difference: peak(frames, i => @left[i] - @right[i]),
    },
    offsets: Offsets { left: F32(left_sum / F64(frames)), right: F32(right_sum / F64(frames)) },
  }
}

fn Channels.faded(self, from: Blend, to: Blend, block_frames: Int) -> List<F64> {
  List.filled_by(@left.size, i => {
    progress = F64(i) * (1.0 / F64(block_frames))
    (from.of_left + (to.of_left - from.of_left) * progress) * @left[i]
      + (from.of_right + (to.of_right - from.of_right) * progress) * @right[i]
  })
}

pub fn Channels.mixed(self, ramp: Ramp, block_frames: Int) -> Channels {
  Channels {
    left: @faded(ramp.from.left, ramp.to.left, block_frames),
    right: @faded(ramp.from.right, ramp.to.right, block_frames),
  }
}
