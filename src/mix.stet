// A two-by-two channel mix, and the vector loops that apply one as it changes.
import ./measure { Energy, Peaks, Totals }
import ./pcm { Encoding, Row, lanes, row_frames, row_of }

// How much of each input channel goes into one output channel.
pub data Blend { of_left: F64 = 0.0, of_right: F64 = 0.0 }

pub data Mix { left: Blend, right: Blend }

// A mix that moves in a straight line over one block. It reaches `to` as the next block begins.
pub data Ramp { from: Mix, to: Mix }

pub const unchanged = gains(1.0, 1.0)

pub fn gains(left: F64, right: F64) -> Mix {
  Mix { left: Blend { of_left: left }, right: Blend { of_right: right } }
}

inline fn Blend.toward(self, other: Blend, progress: F64) -> Blend {
  Blend {
    of_left: @of_left + (other.of_left - @of_left) * progress,
    of_right: @of_right + (other.of_right - @of_right) * progress,
  }
}

pub inline fn Mix.toward(self, other: Mix, progress: F64) -> Mix {
  Mix { left: @left.toward(other.left, progress), right: @right.toward(other.right, progress) }
}

pub fn Mix.scaled(self, gain: F64) -> Mix { gains(0.0, 0.0).toward(self, gain) }

// What the two weights have in common acts on the channels' sum or difference, and the rest acts on
// one channel. So this bound is exact for every repair, and only loose between two of them.
fn Blend.peak_bound(self, peaks: Peaks) -> F64 {
  common = min(@of_left.abs(), @of_right.abs())
  combined = if (@of_left < 0.0) == (@of_right < 0.0) { peaks.sum } else { peaks.difference }
  common * combined
    + (@of_left.abs() - common) * peaks.left
    + (@of_right.abs() - common) * peaks.right
}

// No sample that this mix makes from a block with these peaks has a larger magnitude.
pub fn Mix.peak_bound(self, peaks: Peaks) -> F64 {
  max(@left.peak_bound(peaks), @right.peak_bound(peaks))
}

// The sum of the products of what two blends make from sound with this energy.
fn Blend.product(self, other: Blend, energy: Energy) -> F64 {
  @of_left * other.of_left * energy.left
    + @of_right * other.of_right * energy.right
    + (@of_left * other.of_right + @of_right * other.of_left) * energy.cross
}

// Returns the energy of what this mix makes from sound with that energy. A mix that doesn't change
// is linear, so this needs no samples. It leaves out `together`, which would need every block.
pub fn Mix.applied_to(self, energy: Energy) -> Energy {
  Energy {
    frames: energy.frames,
    left: max(@left.product(@left, energy), 0.0),
    right: max(@right.product(@right, energy), 0.0),
    cross: @left.product(@right, energy),
  }
}

// A ramp that's under way, in the lanes of a row. Each sample is weighted by `own`, and the other
// one in its frame by `other`. `frame` counts from the start of the block.
type Fader {
  own: Row,
  own_change: Row,
  other: Row,
  other_change: Row,
  progress_per_frame: F64,
  frame: Row = [0.0, 0.0, 1.0, 1.0, 2.0, 2.0, 3.0, 3.0],
}

inline fn Fader.new(ramp: Ramp, block_frames: Int) -> Fader {
  Ramp { from, to } = ramp
  Fader {
    own: row_of(from.left.of_left, from.right.of_right),
    own_change: row_of(
      to.left.of_left - from.left.of_left,
      to.right.of_right - from.right.of_right,
    ),
    other: row_of(from.left.of_right, from.right.of_left),
    other_change: row_of(
      to.left.of_right - from.left.of_right,
      to.right.of_left - from.right.of_left,
    ),
    progress_per_frame: 1.0 / F64(block_frames),
  }
}

// Mixes the block's next row.
inline fn Fader.mix(edit self, row: Row) -> Row {
  others = pcm.swapped(row)
  var mixed = [0.0; lanes]
  for k in 0..lanes {
    progress = @frame[k] * @progress_per_frame
    mixed[k] = (@own[k] + @own_change[k] * progress) * row[k]
      + (@other[k] + @other_change[k] * progress) * others[k]
    @frame[k] += F64(row_frames)
  }

  mixed
}

// Mixes one block in place, and returns its new peak. That's none if a sample can't be stored, and
// then the bytes mustn't be used. A recording's last block may have fewer than `block_frames`, and
// then the ramp is cut off rather than hurried.
pub simd fn Ramp.apply(self, encoding: Encoding, block_frames: Int, edit bytes: [u8]) -> F64? {
  var fader = Fader(self, block_frames)
  (low, high) =
    encoding.specialize(known => pcm.edit_rows(known, edit bytes, row => fader.mix(row)))
  if encoding.can_store(low, high) { max(-low, high) / encoding.full_scale } else { none }
}

// Returns the energy of what `apply` makes of a block, before that's rounded.
pub simd fn Ramp.measure(self, encoding: Encoding, block_frames: Int, bytes: [u8]) -> Energy {
  var fader = Fader(self, block_frames), totals = Totals()
  encoding.specialize(known => pcm.each_row(known, bytes, row => totals.add(fader.mix(row), false)))
  totals.block(bytes.size / encoding.frame_size, encoding).energy
}
