// What the editor can decide for a span, and the mix that each decision stands for.
import ./measure { Side }
import ./mix { Blend, Mix }

// What a side's samples are multiplied by, which is from 0 to 40 dB. A gap of just 40 dB may be
// measured as a little more, so there's room for rounding.
pub type Gain = F64 where 1.0 <= it <= 100.000001

pub data Raise { side: Side, gain: Gain }

pub type Repair =
  | invert(Side)
  | raise(Raise)
  | invert_and_raise(Side, Raise)
  | copy_from(Side)
  | swap_sides
  | decode(sum: Side)

pub type Decision = keep | repair(Repair)

fn polarity(side: Side, inverted: Side) -> F64 {
  if side == inverted { -1.0 } else { 1.0 }
}

fn Raise.gain_on(self, side: Side) -> F64 {
  if side == @side { @gain } else { 1.0 }
}

pub fn Repair.mix(self) -> Mix {
  (left, right) = (mix.unchanged.left, mix.unchanged.right)
  sum = Blend { of_left: 1.0, of_right: 1.0 }
  match self {
    :invert(side) => mix.gains(polarity(:left, side), polarity(:right, side))
    :raise(raise) => mix.gains(raise.gain_on(:left), raise.gain_on(:right))
    :invert_and_raise(side, raise) => mix.gains(
      polarity(:left, side) * raise.gain_on(:left),
      polarity(:right, side) * raise.gain_on(:right),
    )
    :copy_from(:left) => Mix { left, right: left }
    :copy_from(:right) => Mix { left: right, right }
    :swap_sides => Mix { left: right, right: left }
    :decode(:left) => Mix { left: sum, right: Blend { of_left: 1.0, of_right: -1.0 } }
    :decode(:right) => Mix { left: sum, right: Blend { of_left: -1.0, of_right: 1.0 } }
  }
}
