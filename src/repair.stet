// The repairs, whether the program or the editor chooses them, and the mix that each stands for.
import ./measure { Side }
import ./mix { Blend, Mix }

// What a side's samples are multiplied by, which is from 0 to 40 dB. A gap of just 40 dB may be
// measured as a little more, so there's room for rounding.
pub type Gain = F64 where 1.0 <= it <= 100.000001

// `decibels` is the amount that's reported.
pub data Raise { side: Side, gain: Gain, decibels: F64 }

pub fn Raise.by(side: Side, gain: Gain) -> Raise {
  Raise { side, gain, decibels: measure.decibels(gain * gain) }
}

pub type Repair =
  | invert(Side)
  | raise(Raise)
  | invert_and_raise(Side, Raise)
  | copy_from(Side)
  | swap_sides
  | decode(sum: Side)

// What the editor can decide for a span.
pub type Decision = keep | repair(Repair)

fn polarity(side: Side, inverted: Side) -> F64 {
  if side == inverted { -1.0 } else { 1.0 }
}

fn Raise.gain_on(self, side: Side) -> F64 {
  if side == @side { @gain } else { 1.0 }
}

// What a repair's words ask of one side of a frame.
pub spec fn Repair.asks_for(self, side: Side, left: F64, right: F64) -> F64 {
  (own, other) = if side == :left { (left, right) } else { (right, left) }
  match self {
    :invert(inverted) => if side == inverted { -own } else { own }
    :raise(raise) => if side == raise.side { raise.gain * own } else { own }
    :invert_and_raise(inverted, raise) => {
      gain = if side == raise.side { raise.gain } else { 1.0 }
      (if side == inverted { -gain } else { gain }) * own
    }
    :copy_from(source) => if side == source { own } else { other }
    :swap_sides => other
    :decode(sum) => {
      (mid, difference) = if sum == :left { (left, right) } else { (right, left) }
      if side == :left { mid + difference } else { mid - difference }
    }
  }
}

pub fn Repair.mix(self) -> Mix {
  // Each weight is what the words ask of a frame that has only that side.
  claim every side: Side {
    blend = if side == :left { result.left } else { result.right }
    blend.of_left == @asks_for(side, 1.0, 0.0) and blend.of_right == @asks_for(side, 0.0, 1.0)
  }

  (left, right) = (mix.unchanged.left, mix.unchanged.right)
  sum = Blend { of_left: 1.0, of_right: 1.0 }
  match self {
    :invert(side) => mix.gains(polarity(:left, side), polarity(:right, side))
    :raise(raise) => mix.gains(raise.gain_on(:left), raise.gain_on(:right))
    :invert_and_raise(side, raise) => mix.gains(
      polarity(:left, side) * raise.gain_on(:left),
      polarity(:right, side) * raise.gain_on(:right),
    )
    :copy_from(:left) => Mix { left, right: left }
    :copy_from(:right) => Mix { left: right, right }
    :swap_sides => Mix { left: right, right: left }
    :decode(:left) => Mix { left: sum, right: Blend { of_left: 1.0, of_right: -1.0 } }
    :decode(:right) => Mix { left: sum, right: Blend { of_left: -1.0, of_right: 1.0 } }
  }
}
