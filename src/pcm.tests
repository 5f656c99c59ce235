fn decoded(encoding: Encoding, bytes: [u8]) -> Channels {
  var channels = Channels { left: [9.0, 9.0], right: [9.0, 9.0] }
  channels.decode(encoding, bytes)
  channels
}

test "each encoding's bytes mean what the format says" {
  expected = Channels { left: [-1.0], right: [0.5] }
  expect decoded(:int16, [0, 0x80, 0, 0x40]) == expected
  expect decoded(:int24, [0, 0, 0x80, 0, 0, 0x40]) == expected
  expect decoded(:int32, [0, 0, 0, 0x80, 0, 0, 0, 0x40]) == expected
  expect decoded(:float32, [0, 0, 0x80, 0xbf, 0, 0, 0, 0x3f]) == expected
}

test "encoding undoes decoding" (encoding: Encoding, frames: List<[u8; 8]>) {
  bytes = frames.flat_map(frame => copy frame[..encoding.frame_size])
  channels = decoded(encoding, bytes)
  var again = List.filled(bytes.size, u8(0))
  expect channels.encode(encoding, edit again)

  // All NaNs are written alike. A recording that has one is refused before anything is encoded.
  expect again == bytes or (channels.left + channels.right).any(sample => sample.is_nan())
}

test "a sample is rounded to the nearest step, and refused if that doesn't fit" {
  encoding = each(Encoding.int16, Encoding.int24, Encoding.int32)
  bits = 4 * encoding.frame_size
  top = F64(1 << (bits - 1))
  steps = each(0.4, 0.6, -0.6, top - 0.6, top - 0.4, -top - 0.4, -top - 0.6, 1e30, -1e30)
  var channels = Channels { left: [0.0], right: [steps / top] }
  if each(true, false) { swap(edit channels.left, edit channels.right) }

  var bytes = List.filled(encoding.frame_size, u8(0))
  fits = channels.encode(encoding, edit bytes)
  expect fits == (-top <= steps.round() < top)

  back = decoded(encoding, bytes)
  if fits { expect (back.left[0] + back.right[0]) * top == steps.round() }
}
