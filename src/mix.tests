import ./channels { Channels, decoded }
import ./plain
import ./signals { Wiring, noise }

// Each weight is from -4 to 4.
fn mix_of(weights: [i8; 4]) -> Mix {
  [a, b, c, d] = weights.map(weight => F64(weight) / 32.1) else panic("there are four")
  Mix { left: Blend { of_left: a, of_right: b }, right: Blend { of_left: c, of_right: d } }
}

test "a ramp starts at its first mix, and moves evenly" {
  var bytes = Channels { left: [1.0, 1.0, 1.0, 1.0], right: [1.0, 1.0, 1.0, 1.0] }.encoded(:float32)
  expect Ramp { from: unchanged, to: gains(1.0, -1.0) }.apply(:float32, 4, edit bytes) == 1.0
  expect decoded(:float32, bytes)
    == Channels { left: [1.0, 1.0, 1.0, 1.0], right: [1.0, 0.5, 0.0, -0.5] }
}

test "a sample is rounded to the nearest step, and refused if that doesn't fit" {
  encoding = each(Encoding.int16, Encoding.int24, Encoding.int32)
  top = plain.full_scale(encoding)
  steps = each(0.4, 0.6, -0.6, top - 0.6, top - 0.4, -top - 0.4, -top - 0.6, 1e30, -1e30)
  steady = if each(true, false) { gains(steps, 0.0) } else { gains(0.0, steps) }

  one_step = List.filled(each(1, row_frames), 1.0 / top)
  var bytes = Channels { left: one_step, right: one_step }.encoded(encoding)
  fits = Ramp { from: steady, to: steady }.apply(encoding, row_frames, edit bytes) is not none
  expect fits == (-top <= steps.round() < top)

  back = plain.samples(encoding, bytes)
  if fits { expect back[0] + back[1] == steps.round() }
}

test "the vector loops agree with the plain version" (
  encoding: Encoding,
  wiring: Wiring,
  from: [i8; 4],
  to: [i8; 4],
  frames: u8,
  missing: u8,
) {
  var bytes = noise(wiring, frames, peak: 0.125).encoded(encoding)
  ramp = Ramp { from: mix_of(from), to: mix_of(to) }
  block_frames = max(Int(frames) + Int(missing), 1)
  exact = plain.mixed(plain.samples(encoding, bytes), ramp, block_frames)
  mixed = decoded(encoding, bytes).mixed(ramp, block_frames)

  if frames > 0 {
    expect ramp.measure(encoding, block_frames, bytes) == mixed.measured().energy
  }

  peak = ramp.apply(encoding, block_frames, edit bytes)
  expect peak == if frames > 0 { mixed.measured().peaks.highest() } else { 0.0 }
  expect plain.agree(plain.samples(encoding, bytes), exact)
  expect bytes == mixed.encoded(encoding)
}

test "no mixed sample exceeds the peak bound" (weights: [i8; 4], frames: [(i16, i16); 3]) {
  var bytes = Channels {
    left: frames.map(frame => F64(frame.0)),
    right: frames.map(frame => F64(frame.1)),
  }.encoded(:float32)

  steady = mix_of(weights)
  bound = steady.peak_bound(measure.block(:float32, bytes).peaks)

  peak = Ramp { from: steady, to: steady }.apply(:float32, 3, edit bytes)
  expect peak is some(highest) and highest <= bound + 1e-9
}
