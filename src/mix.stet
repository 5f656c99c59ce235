// A two-by-two channel mix, and the vector loops that apply one as it changes.
part mix_rules, proofs/mix

import ./measure { Energy, Peaks, Side, Totals }
import ./pcm { Encoding, Row, higher, lanes, lower, row_frames, row_of }

// How much of each input channel goes into one output channel.
pub data Blend { of_left: F64 = 0.0, of_right: F64 = 0.0 }

pub data Mix { left: Blend, right: Blend }

// A mix that moves in a straight line over one block. It reaches `to` as the next block begins.
pub data Ramp { from: Mix, to: Mix }

pub const unchanged = gains(1.0, 1.0)

pub fn gains(left: F64, right: F64) -> Mix {
  Mix { left: Blend { of_left: left }, right: Blend { of_right: right } }
}

inline fn Blend.toward(self, other: Blend, progress: F64) -> Blend {
  Blend {
    of_left: @of_left + (other.of_left - @of_left) * progress,
    of_right: @of_right + (other.of_right - @of_right) * progress,
  }
}

pub inline fn Mix.toward(self, other: Mix, progress: F64) -> Mix {
  Mix { left: @left.toward(other.left, progress), right: @right.toward(other.right, progress) }
}

pub fn Mix.scaled(self, gain: F64) -> Mix { gains(0.0, 0.0).toward(self, gain) }

// What the two weights have in common acts on the channels' sum or difference, and the rest acts on
// one channel. So this bound is exact for every repair, and only loose between two of them.
fn Blend.peak_bound(self, peaks: Peaks) -> F64 {
  common = min(@of_left.abs(), @of_right.abs())
  combined = if (@of_left < 0.0) == (@of_right < 0.0) { peaks.sum } else { peaks.difference }
  common * combined
    + (@of_left.abs() - common) * peaks.left
    + (@of_right.abs() - common) * peaks.right
}

// No sample that this mix makes from a block with these peaks has a larger magnitude.
pub fn Mix.peak_bound(self, peaks: Peaks) -> F64 {
  max(@left.peak_bound(peaks), @right.peak_bound(peaks))
}

// The sum of the products of what two blends make from sound with this energy.
fn Blend.product(self, other: Blend, energy: Energy) -> F64 {
  @of_left * other.of_left * energy.left
    + @of_right * other.of_right * energy.right
    + (@of_left * other.of_right + @of_right * other.of_left) * energy.cross
}

// Returns the energy of what this mix makes from sound with that energy. A mix that doesn't change
// is linear, so this needs no samples. It leaves out `together`, which would need every block.
pub fn Mix.applied_to(self, energy: Energy) -> Energy {
  Energy {
    frames: energy.frames,
    left: max(@left.product(@left, energy), 0.0),
    right: max(@right.product(@right, energy), 0.0),
    cross: @left.product(@right, energy),
  }
}

// Whether no weight is more than this, either way.
pub fn Mix.is_within(self, most: F64) -> Bool {
  @left.of_left.abs() <= most
    and @left.of_right.abs() <= most
    and @right.of_left.abs() <= most
    and @right.of_right.abs() <= most
}

// A ramp that's under way, in the lanes of a row. Each sample is weighted by `own`, and the other
// one in its frame by `other`. `frame` counts from the start of the block.
type Fader {
  own: Row,
  own_change: Row,
  other: Row,
  other_change: Row,
  progress_per_frame: F64,
  frame: Row = [0.0, 0.0, 1.0, 1.0, 2.0, 2.0, 3.0, 3.0],
}

inline fn Fader.new(ramp: Ramp, block_frames: Size) -> Fader {
  claim result.is_at(ramp, block_frames, 0)

  Ramp { from, to } = ramp
  Fader {
    own: row_of(from.left.of_left, from.right.of_right),
    own_change: row_of(
      to.left.of_left - from.left.of_left,
      to.right.of_right - from.right.of_right,
    ),
    other: row_of(from.left.of_right, from.right.of_left),
    other_change: row_of(
      to.left.of_right - from.left.of_right,
      to.right.of_left - from.right.of_left,
    ),
    progress_per_frame: 1.0 / F64(block_frames),
  }
}

// Mixes the block's next row.
inline fn Fader.mix(edit self, row: Row) -> Row {
  claim identical(self, Fader { ..old self, frame: @frame })
  claim every k in 0..lanes {
    identical(@frame[k], (old @frame)[k] + F64(row_frames))
      and identical(result[k], (old self).lane(k, row[k], row[k ^ 1]))
  }

  others = pcm.swapped(row)
  var mixed = [0.0; lanes]
  for k in 0..lanes {
    progress = @frame[k] * @progress_per_frame
    mixed[k] = (@own[k] + @own_change[k] * progress) * row[k]
      + (@other[k] + @other_change[k] * progress) * others[k]
    @frame[k] += F64(row_frames)
  }

  mixed
}

// The lowest and highest samples so far, and 0, in each lane.
type Extremes { lows: Row = [0.0; lanes], highs: Row = [0.0; lanes] }

inline fn Extremes.add(edit self, row: Row) {
  proved require @are_numbers()
  claim @are_numbers()
  claim every k in 0..lanes { @include(row[k]) }
  claim every sample: F64 {
    if (old self).include(sample) { @include(sample) }
  }

  for k in 0..lanes {
    (@lows[k], @highs[k]) = (lower(row[k], @lows[k]), higher(row[k], @highs[k]))
  }
}

inline fn Extremes.overall(self) -> (F64, F64) {
  proved require @are_numbers()
  claim result.0 <= 0.0 <= result.1
  claim every k in 0..lanes { result.0 <= @lows[k] and @highs[k] <= result.1 }

  var low = 0.0, high = 0.0
  for k in 0..lanes {
    (low, high) = (lower(low, @lows[k]), higher(high, @highs[k]))
  }

  (low, high)
}

// Mixes the next row in place. Only its first `count` bytes are the block's.
inline fn Fader.edit_row(
  edit self,
  encoding: Encoding,
  edit bytes: [u8],
  count: Int,
  edit extremes: Extremes,
  place: ProofOnly<Place>,
) {
  proved require @is_at(place.ramp, place.block_frames, place.row) and extremes.are_numbers()
  proved require place.holds(encoding, bytes, count)
  claim @is_at(place.ramp, place.block_frames, place.row + 1) and extremes.are_numbers()
  claim every at in 0..count { bytes[at] == place.byte(encoding, at) }
  claim every k in 0..count / encoding.sample_size() { extremes.include(place.sample(encoding, k)) }
  claim every sample: F64 {
    if (old extremes).include(sample) { extremes.include(sample) }
  }

  loaded = pcm.load_row(encoding, bytes)
  row = @mix(loaded)
  proof fader_moves_on(old self, self, place)
  prove every k in 0..count / encoding.sample_size() {
    identical(row[k], place.sample(encoding, k))
  } by {
    lane_is_mixed(old self, place, encoding, bytes, count, k)
  }

  extremes.add(row)
  pcm.store_row(encoding, row, edit bytes)
}

inline fn Ramp.edit_rows(
  self,
  encoding: Encoding,
  block_frames: Size,
  edit bytes: [u8],
) -> (F64, F64) {
  proved require bytes.size % encoding.frame_size == 0 and bytes.size <= 1 << 32
  claim @made(encoding, block_frames, old bytes, bytes)
  claim @stays_between(encoding, block_frames, old bytes, result.0, result.1)

  size = row_frames * encoding.frame_size
  var fader = Fader(self, block_frames), extremes = Extremes {}, at: Size = 0
  spec var rows = 0
  while at + size <= bytes.size {
    invariant at == rows * size
      and rows >= 0
      and at <= bytes.size
      and fader.is_at(self, block_frames, rows)
      and extremes.are_numbers()
    invariant every i in 0..at { bytes[i] == @byte(encoding, block_frames, old bytes, i) }
    invariant every index in 0..rows * lanes {
      extremes.include(@sample(encoding, block_frames, old bytes, index))
    }

    fader.edit_row(
      encoding,
      edit bytes[at..at + size],
      size,
      edit extremes,
      proof_only(Place { ramp: self, block_frames, block: old bytes, row: rows }),
    )
    at += size
    spec rows += 1
  }

  if at < bytes.size {
    var last = pcm.padded(bytes[at..])
    left_over = bytes.size - at
    fader.edit_row(
      encoding,
      edit last,
      left_over,
      edit extremes,
      proof_only(Place { ramp: self, block_frames, block: old bytes, row: rows }),
    )
    bytes[at..].copy_from(last[..left_over])
  }

  extremes.overall()
}

// Mixes one block in place, and returns its new peak. That's none if a sample can't be stored, and
// then the bytes mustn't be used. A recording's last block may have fewer than `block_frames`, and
// then the ramp is cut off rather than hurried.
pub simd fn Ramp.apply(self, encoding: Encoding, block_frames: Size, edit bytes: [u8]) -> F64? {
  require bytes.size % encoding.frame_size == 0
  require bytes.size <= block_frames * encoding.frame_size <= 1 << 32
  claim @made(encoding, block_frames, old bytes, bytes)
  claim if result is not none and @is_moderate() {
    @agrees(encoding, block_frames, old bytes, bytes)
  }

  claim if result is some(peak) and encoding == :float32 {
    stay_within(bytes, F32(-peak), F32(peak))
  }

  (low, high) = encoding.specialize(known => @edit_rows(known, block_frames, edit bytes))
  if not encoding.can_store(low, high) { return none }

  proof block_agrees(self, encoding, block_frames, old bytes, bytes, low, high)
  max(-low, high) / encoding.full_scale
}

// Returns the energy of what `apply` makes of a block, before that's rounded.
pub simd fn Ramp.measure(self, encoding: Encoding, block_frames: Size, bytes: [u8]) -> Energy {
  var fader = Fader(self, block_frames), totals = Totals()
  encoding.specialize(known => pcm.each_row(known, bytes, row => totals.add(fader.mix(row), false)))
  totals.block(bytes.size / encoding.frame_size, encoding).energy
}
