// Boils a block of frames down to the few numbers that diagnosing and planning need.
import ./pcm { Channels }

// Anything under -60 dBFS counts as silence.
pub const silent_power = 1e-6

pub type Side = left | right

pub fn Side.other(self) -> Side {
  if self == :left { :right } else { :left }
}

// Sums of squares and products of the samples. Each block's mean is taken out first, since a
// constant offset makes no sound.
pub data Energy {
  frames: Int = 0,
  left: F64 = 0.0,
  right: F64 = 0.0,
  cross: F64 = 0.0,     // of left times right
  together: F64 = 0.0,  // the sum over blocks of the geometric mean of left and right
}

// The largest magnitudes of the two channels, of their sum and of their difference.
pub data Peaks { left: F64, right: F64, sum: F64, difference: F64 }

pub fn Peaks.highest(self) -> F64 { max(@left, @right) }

pub fn Peaks.on(self, side: Side) -> F64 {
  if side == :left { @left } else { @right }
}

pub data Block { energy: Energy, peaks: Peaks }

// A float sample was infinite, or not a number.
pub data NotFinite {}

pub fn decibels(power_ratio: F64) -> F64 { 10.0 * power_ratio.log10() }

pub fn Energy.add(edit self, other: Energy) {
  @frames += other.frames
  @left += other.left
  @right += other.right
  @cross += other.cross
  @together += other.together
}

pub fn total(energies: [Energy]) -> Energy {
  var sum = Energy {}
  for energy in energies { sum.add(energy) }
  sum
}

pub fn Energy.is_silent(self) -> Bool { max(@left, @right) <= silent_power * F64(@frames) }

pub fn Energy.has_silent_side(self) -> Bool { min(@left, @right) <= silent_power * F64(@frames) }

// One side's mean power.
pub fn Energy.level(self, side: Side) -> F64 {
  (if side == :left { @left } else { @right }) / F64(@frames)
}

pub fn Energy.weaker_side(self) -> Side {
  if @left > @right { :right } else { :left }
}

// How many decibels louder the left is than the right. It's infinite if one side has no signal.
pub fn Energy.balance(self) -> F64 { decibels(@left / @right) }

// 1 if the channels have the same waveform, -1 if one is upside down, and 0 if they're unrelated.
pub fn Energy.correlation(self) -> F64 { @normalized(@cross) }

// 1 if the channels grow loud and quiet together, whatever their waveforms, and 0 if they take
// turns.
pub fn Energy.tracking(self) -> F64 { @normalized(@together) }

fn Energy.normalized(self, product: F64) -> F64 {
  scale = (@left * @right).sqrt()
  if scale > 0.0 { product / scale } else { 0.0 }
}

const lanes = 4

type Row = [F64; lanes]

// Running sums and peaks. Each lane takes every fourth frame.
type Totals {
  left: Row = [0.0; lanes],
  right: Row = [0.0; lanes],
  left_squares: Row = [0.0; lanes],
  right_squares: Row = [0.0; lanes],
  products: Row = [0.0; lanes],
  left_peak: Row = [0.0; lanes],
  right_peak: Row = [0.0; lanes],
  sum_peak: Row = [0.0; lanes],
  difference_peak: Row = [0.0; lanes],
}

inline fn higher(peak: F64, sample: F64) -> F64 {
  if peak > sample.abs() { peak } else { sample.abs() }
}

inline fn Totals.add(edit self, lane: Int, left: F64, right: F64) {
  @left[lane] += left
  @right[lane] += right
  @left_squares[lane] += left * left
  @right_squares[lane] += right * right
  @products[lane] += left * right
  @left_peak[lane] = higher(@left_peak[lane], left)
  @right_peak[lane] = higher(@right_peak[lane], right)
  @sum_peak[lane] = higher(@sum_peak[lane], left + right)
  @difference_peak[lane] = higher(@difference_peak[lane], left - right)
}

simd fn totals_of(left: [F64], right: [F64]) -> Totals {
  require right.size == left.size

  var totals = Totals {}, at: Size = 0
  while at + lanes <= left.size {
    for lane in 0..lanes { totals.add(lane, left[at + lane], right[at + lane]) }
    at += lanes
  }

  // The last row is padded with zeros, which change no sum or peak.
  var last_left = [0.0; lanes], last_right = [0.0; lanes]
  last_left[..left.size - at].copy_from(left[at..])
  last_right[..left.size - at].copy_from(right[at..])
  for lane in 0..lanes { totals.add(lane, last_left[lane], last_right[lane]) }
  totals
}

fn sum_of(row: Row) -> F64 { (row[0] + row[1]) + (row[2] + row[3]) }
fn peak_of(row: Row) -> F64 { max(max(row[0], row[1]), max(row[2], row[3])) }

pub fn block(channels: Channels) -> Block {
  require channels.left.size > 0

  frames = channels.left.size
  totals = totals_of(channels.left, channels.right)
  (left_sum, right_sum) = (sum_of(totals.left), sum_of(totals.right))
  if not (left_sum + right_sum).is_finite() { fail NotFinite {} }

  // Rounding can leave a constant signal's energy just under zero.
  left = max(sum_of(totals.left_squares) - left_sum * left_sum / F64(frames), 0.0)
  right = max(sum_of(totals.right_squares) - right_sum * right_sum / F64(frames), 0.0)
  cross = sum_of(totals.products) - left_sum * right_sum / F64(frames)
  Block {
    energy: Energy { frames, left, right, cross, together: (left * right).sqrt() },
    peaks: Peaks {
      left: peak_of(totals.left_peak),
      right: peak_of(totals.right_peak),
      sum: peak_of(totals.sum_peak),
      difference: peak_of(totals.difference_peak),
    },
  }
}
