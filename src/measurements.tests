// Makes up measurements and spans that have no samples behind them, for other tests.
import ./repair { Decision }
import ./measure { Block, Energy, Peaks }
import ./stretch { Stretch }

pub fn power_of(decibels: F64) -> F64 { 10.0.pow(decibels / 10.0) }

// `left` and `right` are mean powers. The sides grow loud and quiet together.
pub fn energy_with(left: F64, right: F64, correlation: F64 = 0.0, frames: Int = 1) -> Energy {
  (left_sum, right_sum) = (F64(frames) * left, F64(frames) * right)
  together = (left_sum * right_sum).sqrt()
  Energy { frames, left: left_sum, right: right_sum, cross: correlation * together, together }
}

pub fn block_with(left: F64, right: F64, correlation: F64 = 0.0) -> Block {
  Block {
    energy: energy_with(left, right, correlation, frames: 160),
    peaks: Peaks { left: left.sqrt(), right: right.sqrt(), sum: 0.0, difference: 0.0 },
  }
}

// The left's level is in dBFS, and the right is `gap` decibels below it.
pub fn block_at(level: F64, gap: F64, correlation: F64 = 0.0) -> Block {
  block_with(power_of(level), power_of(level - gap), correlation)
}

pub fn silent_blocks(count: Size) -> List<Block> { List.filled(count, block_at(-90.0, 0.0)) }

// Sound whose level swings by 6 dB, up to `level`.
pub fn swaying(level: F64, gap: F64, correlation: F64, count: Size) -> List<Block> {
  List.filled_by(count, at => block_at(level - 2.0 * F64(at % 4), gap, correlation))
}

// These are in decibels below full scale.
pub type Level = Int where 8 <= it <= 56
pub type TakeLevel = Int where 6 <= it <= 30

// This is how many decibels the left is above the right.
pub type Balance = Int where -50 <= it <= 50

// This is in elevenths, which keep clear of the thresholds, where rounding decides.
pub type Correlation = Int where -11 <= it <= 11

// `level` is the louder side's, in decibels below full scale.
pub fn take_of(level: Int, balance: Balance, correlation: Correlation, count: Size) -> List<Block> {
  swaying(F64(min(balance, 0) - level), 0.999 * F64(balance), F64(correlation) / 11.0, count)
}

// One of the editor's spans.
pub fn span(first: Size, end: Size, decided: Decision = :keep) -> Stretch {
  Stretch { first, end, finding: :decided(decided) }
}
