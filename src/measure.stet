// Boils a block of frames down to the few numbers that diagnosing and planning need.
import ./pcm { Encoding, Row, WholeRow, higher, lanes, row_frames }

// Anything under -60 dBFS counts as silence.
pub const silent_power = 1e-6

// Levels aren't told apart below -120 dBFS, so a side with no signal at all counts as that.
pub const faintest_power = 1e-12

pub type Side = left | right

pub fn Side.other(self) -> Side {
  if self == :left { :right } else { :left }
}

// Sums of squares and products of the samples. Each block's mean is taken out first, since a
// constant offset makes no sound.
pub data Energy {
  frames: Int = 0,
  left: F64 = 0.0,
  right: F64 = 0.0,
  cross: F64 = 0.0,     // of left times right
  together: F64 = 0.0,  // the sum over blocks of the geometric mean of left and right
}

// The largest magnitudes of the two channels, of their sum and of their difference.
pub data Peaks { left: F64, right: F64, sum: F64, difference: F64 }

pub fn Peaks.highest(self) -> F64 { max(@left, @right) }

pub fn Peaks.on(self, side: Side) -> F64 {
  if side == :left { @left } else { @right }
}

// Whether a frame is within these peaks, and they're within full scale.
pub spec fn Peaks.hold(self, left: F64, right: F64) -> Bool {
  left.abs() <= @left <= 1.0
    and right.abs() <= @right <= 1.0
    and (left + right).abs() <= @sum <= 2.0
    and (left - right).abs() <= @difference <= 2.0
}

// Each channel's mean. It's only compared with a limit, so it needs few digits.
pub data Offsets { left: F32 = 0.0, right: F32 = 0.0 }

pub data Block { energy: Energy, peaks: Peaks, offsets: Offsets = Offsets {} }

// A float sample was infinite, or not a number.
pub data NotFinite {}

pub fn decibels(power_ratio: F64) -> F64 { 10.0 * power_ratio.log10() }

pub fn Energy.add(edit self, other: Energy) {
  @frames += other.frames
  @left += other.left
  @right += other.right
  @cross += other.cross
  @together += other.together
}

pub fn total(energies: [Energy]) -> Energy {
  var sum = Energy {}
  for energy in energies { sum.add(energy) }
  sum
}

pub fn Energy.is_silent(self) -> Bool { max(@left, @right) <= silent_power * F64(@frames) }

pub fn Energy.has_silent_side(self) -> Bool { min(@left, @right) <= silent_power * F64(@frames) }

// One side's mean power.
pub fn Energy.level(self, side: Side) -> F64 {
  (if side == :left { @left } else { @right }) / F64(@frames)
}

pub fn Energy.louder_level(self) -> F64 { max(@level(:left), @level(:right)) }

pub spec fn Energy.is_stronger(self, side: Side) -> Bool {
  if side == :left { @left > @right } else { @right > @left }
}

pub fn Energy.weaker_side(self) -> Side {
  claim not @is_stronger(result)

  if @left > @right { :right } else { :left }
}

// How many decibels louder the left is than the right. It's infinite if one side has no signal.
pub fn Energy.balance(self) -> F64 { decibels(@left / @right) }

// What the weaker side's samples have to be multiplied by, to match the other's level.
pub fn Energy.evening_gain(self) -> F64 { (max(@left, @right) / min(@left, @right)).sqrt() }

// 1 if the channels have the same waveform, -1 if one is upside down, and 0 if they're unrelated.
pub fn Energy.correlation(self) -> F64 { @normalized(@cross) }

// 1 if the channels grow loud and quiet together, whatever their waveforms, and 0 if they take
// turns.
pub fn Energy.tracking(self) -> F64 { @normalized(@together) }

fn Energy.normalized(self, product: F64) -> F64 {
  scale = (@left * @right).sqrt()
  if scale > 0.0 { product / scale } else { 0.0 }
}

// Running sums and peaks, in the lanes of a row. `combined` has the peak of the two channels' sum
// in its left lanes, and of their difference in its right ones.
pub type Totals {
  sums: Row = [0.0; lanes],
  squares: Row = [0.0; lanes],
  products: Row = [0.0; lanes],
  peaks: Row = [0.0; lanes],
  combined: Row = [0.0; lanes],
}

pub inline fn Totals.new() -> Totals { Totals {} }

// `is_short` says that the samples have at most 26 significant bits. Their products are then exact,
// so a fused multiply-add gives the same sum.
pub inline fn Totals.add(edit self, row: Row, is_short: Bool) {
  (others, signs) = (pcm.swapped(row), pcm.row_of(1.0, -1.0))
  for k in 0..lanes {
    @sums[k] += row[k]
    if is_short {
      @squares[k] = row[k].mul_add(row[k], @squares[k])
      @products[k] = row[k].mul_add(others[k], @products[k])
    } else {
      @squares[k] += row[k] * row[k]
      @products[k] += row[k] * others[k]
    }

    @peaks[k] = higher(@peaks[k], row[k].abs())
    @combined[k] = higher(@combined[k], row[k].mul_add(signs[k], others[k]).abs())
  }
}

// These take the left lanes from 0, and the right ones from 1.
inline fn sum_of(row: Row, from: Int) -> F64 {
  (row[from] + row[from + 2]) + (row[from + 4] + row[from + 6])
}

inline fn peak_of(row: Row, from: Int) -> F64 {
  higher(higher(row[from], row[from + 2]), higher(row[from + 4], row[from + 6]))
}

// Returns the block of `frames` frames that were added, on a scale where 1 is full.
pub inline fn Totals.block(self, frames: Int, encoding: Encoding) -> Block {
  step = 1.0 / encoding.full_scale  // A power of two, so scaling by it is exact.
  (left_sum, right_sum) = (sum_of(@sums, 0) * step, sum_of(@sums, 1) * step)
  if not (left_sum + right_sum).is_finite() { fail NotFinite {} }

  // Rounding can leave a constant signal's energy just under zero.
  left = max(sum_of(@squares, 0) * step * step - left_sum * left_sum / F64(frames), 0.0)
  right = max(sum_of(@squares, 1) * step * step - right_sum * right_sum / F64(frames), 0.0)
  cross = sum_of(@products, 0) * step * step - left_sum * right_sum / F64(frames)
  Block {
    energy: Energy { frames, left, right, cross, together: (left * right).sqrt() },
    peaks: Peaks {
      left: peak_of(@peaks, 0) * step,
      right: peak_of(@peaks, 1) * step,
      sum: peak_of(@combined, 0) * step,
      difference: peak_of(@combined, 1) * step,
    },
    offsets: Offsets { left: F32(left_sum / F64(frames)), right: F32(right_sum / F64(frames)) },
  }
}

// The same totals in whole numbers, which take about half as many instructions. The last three have
// a lane for each frame.
type WholeTotals {
  sums: [i32; 2 * lanes] = [0; 2 * lanes],
  peaks: [u32; 2 * lanes] = [0; 2 * lanes],
  combined: [u32; 2 * lanes] = [0; 2 * lanes],
  left_squares: [Int; lanes] = [0; lanes],
  right_squares: [Int; lanes] = [0; lanes],
  products: [Int; lanes] = [0; lanes],
  rows: Size = 0,
}
  where rows <= most_whole_rows
    and every k in 0..2 * lanes { -rows * 0x80_0000 <= sums[k] <= rows * 0x7f_ffff }
    and every k in 0..lanes {
      -rows * largest_product <= left_squares[k] <= rows * largest_product
        and -rows * largest_product <= right_squares[k] <= rows * largest_product
        and -rows * largest_product <= products[k] <= rows * largest_product
    }

// The sum of this many samples of 24 bits fits in a lane.
const most_whole_rows = 256
const most_whole_frames = most_whole_rows * lanes
const largest_product = 1 << 46

inline fn WholeTotals.add(edit self, row: WholeRow) {
  require @rows < most_whole_rows

  var others: WholeRow = [0; 2 * lanes]
  for k in 0..2 * lanes { others[k] = row[k ^ 1] }
  for k in 0..2 * lanes {
    @sums[k] += row[k]
    @peaks[k] = max(@peaks[k], row[k].abs())
    @combined[k] =
      max(@combined[k], (if k % 2 == 0 { row[k] + others[k] } else { row[k] - others[k] }).abs())
  }

  for k in 0..lanes {
    (left, right) = (Int(row[2 * k]), Int(others[2 * k]))
    @left_squares[k] += left * left
    @right_squares[k] += right * right
    @products[k] += left * right
  }

  @rows += 1
}

// Returns just what adding the samples as floats would have, or none if that would have rounded.
// At 48 kHz, it takes 24-bit sound within 3 dB of full scale for a whole block.
inline fn WholeTotals.as_floats(self) -> Totals? {
  var totals = Totals {}, highest = 0.0
  for k in 0..lanes {
    totals.sums[k] = F64(@sums[k]) + F64(@sums[k + lanes])
    totals.peaks[k] = F64(max(@peaks[k], @peaks[k + lanes]))
    totals.combined[k] = F64(max(@combined[k], @combined[k + lanes]))
  }

  for k in 0..row_frames {
    totals.squares[2 * k] = F64(@left_squares[k] + @left_squares[k + row_frames])
    totals.squares[2 * k + 1] = F64(@right_squares[k] + @right_squares[k + row_frames])
    totals.products[2 * k] = F64(@products[k] + @products[k + row_frames])
  }

  for k in 0..lanes { highest = higher(highest, totals.squares[k]) }
  if highest < F64(1 << 53) { totals } else { none }
}

pub simd fn block(encoding: Encoding, bytes: [u8]) -> Block {
  require bytes.size >= encoding.frame_size

  encoding.specialize(known => {
    frames = bytes.size / known.frame_size
    if known is :int16 | :int24 and frames <= most_whole_frames {
      var whole = WholeTotals {}
      pcm.each_whole_row(known, bytes, row => whole.add(row))
      if whole.as_floats() is some(totals) { return totals.block(frames, known) }
    }

    var totals = Totals {}
    pcm.each_row(known, bytes, row => totals.add(row, known != :int32))
    totals.block(frames, known)
  })
}
