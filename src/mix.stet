// A two-by-two channel mix, and the vector loop that applies one as it changes.
import ./measure { Peaks }
import ./pcm { Channels }

// How much of each input channel goes into one output channel.
pub data Blend { of_left: F64 = 0.0, of_right: F64 = 0.0 }

pub data Mix { left: Blend, right: Blend }

// A mix that moves in a straight line over one block. It reaches `to` as the next block begins.
pub data Ramp { from: Mix, to: Mix }

pub const unchanged = gains(1.0, 1.0)

pub fn gains(left: F64, right: F64) -> Mix {
  Mix { left: Blend { of_left: left }, right: Blend { of_right: right } }
}

inline fn Blend.toward(self, other: Blend, progress: F64) -> Blend {
  Blend {
    of_left: @of_left + (other.of_left - @of_left) * progress,
    of_right: @of_right + (other.of_right - @of_right) * progress,
  }
}

pub inline fn Mix.toward(self, other: Mix, progress: F64) -> Mix {
  Mix { left: @left.toward(other.left, progress), right: @right.toward(other.right, progress) }
}

pub fn Mix.scaled(self, gain: F64) -> Mix { gains(0.0, 0.0).toward(self, gain) }

// What the two weights have in common acts on the channels' sum or difference, and the rest acts on
// one channel. So this bound is exact for every repair, and only loose between two of them.
fn Blend.peak_bound(self, peaks: Peaks) -> F64 {
  common = min(@of_left.abs(), @of_right.abs())
  combined = if (@of_left < 0.0) == (@of_right < 0.0) { peaks.sum } else { peaks.difference }
  common * combined
    + (@of_left.abs() - common) * peaks.left
    + (@of_right.abs() - common) * peaks.right
}

// No sample that this mix makes from a block with these peaks has a larger magnitude.
pub fn Mix.peak_bound(self, peaks: Peaks) -> F64 {
  max(@left.peak_bound(peaks), @right.peak_bound(peaks))
}

// Mixes one block in place. A recording's last block may have fewer than `block_frames`, and then
// the ramp is cut off rather than hurried.
pub fn Ramp.apply(self, block_frames: Int, edit channels: Channels) {
  mix_frames(self, 1.0 / F64(block_frames), edit channels.left, edit channels.right)
}

simd fn mix_frames(ramp: Ramp, progress_per_frame: F64, edit left: [F64], edit right: [F64]) {
  require right.size == left.size, left.size <= i32.max_value()

  for i in 0..left.size {
    // AVX2 can convert an i32 to a float, but not an Int.
    now = ramp.from.toward(ramp.to, F64(i32(i)) * progress_per_frame)
    (left[i], right[i]) = (
      now.left.of_left * left[i] + now.left.of_right * right[i],
      now.right.of_left * left[i] + now.right.of_right * right[i],
    )
  }
}
