import ./measure
import ./pcm { Encoding }
import ./plain
import ./signals { Wiring, noise }

// Each weight is from -4 to 4.
fn mix_of(weights: [i8; 4]) -> Mix {
  [a, b, c, d] = weights.map(weight => F64(weight) / 32.1) else panic("there are four")
  Mix { left: Blend { of_left: a, of_right: b }, right: Blend { of_left: c, of_right: d } }
}

test "a ramp starts at its first mix, and moves evenly" {
  var channels = Channels { left: [1.0, 1.0, 1.0, 1.0], right: [1.0, 1.0, 1.0, 1.0] }
  Ramp { from: unchanged, to: gains(1.0, -1.0) }.apply(4, edit channels)
  expect channels == Channels { left: [1.0, 1.0, 1.0, 1.0], right: [1.0, 0.5, 0.0, -0.5] }
}

test "the vector loops agree with the plain version" (
  encoding: Encoding,
  wiring: Wiring,
  from: [i8; 4],
  to: [i8; 4],
  frames: u8,
  missing: u8,
) {
  var channels = noise(wiring, frames, peak: 0.125)
  var bytes = List.filled(Int(frames) * encoding.frame_size, u8(0))
  expect channels.encode(encoding, edit bytes)
  ramp = Ramp { from: mix_of(from), to: mix_of(to) }
  block_frames = max(Int(frames) + Int(missing), 1)
  exact = plain.mixed(plain.samples(encoding, bytes), ramp, block_frames)

  channels.decode(encoding, bytes)
  ramp.apply(block_frames, edit channels)
  expect channels.encode(encoding, edit bytes)
  expect plain.agree(plain.samples(encoding, bytes), exact)
}

test "no mixed sample exceeds the peak bound" (weights: [i8; 4], frames: [(i16, i16); 3]) {
  var channels = Channels {
    left: frames.map(frame => F64(frame.0)),
    right: frames.map(frame => F64(frame.1)),
  }

  steady = mix_of(weights)
  bound = steady.peak_bound(measure.block(channels).peaks)

  Ramp { from: steady, to: steady }.apply(3, edit channels)
  expect (channels.left + channels.right).all(sample => sample.abs() <= bound + 1e-9)
}
