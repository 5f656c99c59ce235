fn rows_in(encoding: Encoding, bytes: [u8]) -> List<List<F64>> {
  var rows = List<List<F64>>()
  each_row(encoding, bytes, row => rows.push(row.map(sample => sample / encoding.full_scale)))
  rows
}

test "each encoding's bytes mean what the format says" {
  expected: List<List<F64>> = [[-1.0, 0.5, 0.0, 0.0, 0.0, 0.0, 0.0, 0.0]]
  expect rows_in(:int16, [0, 0x80, 0, 0x40]) == expected
  expect rows_in(:int24, [0, 0, 0x80, 0, 0, 0x40]) == expected
  expect rows_in(:int32, [0, 0, 0, 0x80, 0, 0, 0, 0x40]) == expected
  expect rows_in(:float32, [0, 0, 0x80, 0xbf, 0, 0, 0, 0x3f]) == expected
}

test "encoding undoes decoding" (encoding: Encoding, frames: List<[u8; 8]>) {
  bytes = frames.flat_map(frame => copy frame[..encoding.frame_size])
  var again = copy bytes
  (low, high) = edit_rows(encoding, edit again, row => row)
  expect encoding.can_store(low, high)

  // All NaNs are written alike. A recording that has one is refused before anything is encoded.
  expect again == bytes or rows_in(encoding, bytes).any(row => row.any(sample => sample.is_nan()))
}

test "a sample is rounded to the nearest step, and refused if that doesn't fit" {
  encoding = each(Encoding.int16, Encoding.int24, Encoding.int32)
  bits = 4 * encoding.frame_size
  top = F64(1 << (bits - 1))
  steps = each(0.4, 0.6, -0.6, top - 0.6, top - 0.4, -top - 0.4, -top - 0.6, 1e30, -1e30)
  changed = if each(true, false) { row_of(steps, 0.0) } else { row_of(0.0, steps) }

  var bytes = List.filled(each(1, row_frames) * encoding.frame_size, u8(0))
  (low, high) = edit_rows(encoding, edit bytes, _ => changed)
  fits = encoding.can_store(low, high)
  expect fits == (-top <= steps.round() < top)

  back = rows_in(encoding, bytes)[0]
  if fits { expect (back[0] + back[1]) * top == steps.round() }
}
