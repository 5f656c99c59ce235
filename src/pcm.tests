fn rows_in(encoding: Encoding, bytes: [u8]) -> List<List<F64>> {
  var rows = List<List<F64>>()
  each_row(encoding, bytes, row => rows.push(row.map(sample => sample / encoding.full_scale)))
  rows
}

test "each encoding's bytes mean what the format says" {
  expected: List<List<F64>> = [[-1.0, 0.5, 0.0, 0.0, 0.0, 0.0, 0.0, 0.0]]
  expect rows_in(:int16, [0, 0x80, 0, 0x40]) == expected
  expect rows_in(:int24, [0, 0, 0x80, 0, 0, 0x40]) == expected
  expect rows_in(:int32, [0, 0, 0, 0x80, 0, 0, 0, 0x40]) == expected
  expect rows_in(:float32, [0, 0, 0x80, 0xbf, 0, 0, 0, 0x3f]) == expected
}

test "encoding undoes decoding" (encoding: Encoding, frames: [[u8; 8]; row_frames]) {
  bytes = frames.flat_map(frame => copy frame[..encoding.frame_size])
  row = load_row(encoding, bytes)
  var again = List.filled(bytes.size, u8(0))
  store_row(encoding, row, edit again)
  expect row.all(sample => encoding.can_store(sample, sample))

  // All NaNs are written alike. A recording that has one is refused before anything is encoded.
  expect again == bytes or row.any(sample => sample.is_nan())
}

test "a half is rounded to the even step" (whole: i32, is_short: Bool) {
  below = F64(min(if is_short { whole % 4 } else { whole }, 0x7fff_fffe))
  for sample in [below, below + 0.25, (below + 0.5).nextafter(below), below + 0.5, below + 0.75] {
    expect F64(rounded(sample)) == sample.round_half_even()
  }
}
