// How samples are stored. A frame is one pair of samples, left and then right.

// `full_scale` is what's stored for a sample of 1.
pub table Encoding | frame_size: Size | full_scale: F64 | title: Str {
  int16            | 4                | 32768.0         | "16-bit"
  int24            | 6                | 8388608.0       | "24-bit"
  int32            | 8                | 2147483648.0    | "32-bit"
  float32          | 8                | 1.0             | "32-bit float"
}

// The highest sample that doesn't clip. Integers stop one step short of full scale.
pub fn ceiling(encoding: Encoding) -> F64 {
  if encoding == :float32 { 1.0 } else { 1.0 - 1.0 / encoding.full_scale }
}

// Whether samples from `low` to `high`, on the encoding's own scale, can be rounded and stored.
pub fn Encoding.can_store(self, low: F64, high: F64) -> Bool {
  self == :float32 or (-@full_scale - 0.5 <= low and high < @full_scale - 0.5)
}

// Calls `f` with the encoding as a constant, so that each one gets vector loops of its own.
pub inline fn Encoding.specialize<R, E>(self, f: fn(Encoding) -> R fails E) -> R {
  match self {
    :int16 => f(:int16)
    :int24 => f(:int24)
    :int32 => f(:int32)
    :float32 => f(:float32)
  }
}

pub const row_frames = 4
pub const lanes = 2 * row_frames

// A few frames as one vector, with left samples in the even lanes. They're on the encoding's own
// scale, and an F64 holds any of them exactly.
pub type Row = [F64; lanes]

pub inline fn row_of(left: F64, right: F64) -> Row {
  [left, right, left, right, left, right, left, right]
}

// Puts each sample in the lane of the other one in its frame.
pub inline fn swapped(row: Row) -> Row {
  var others = [0.0; lanes]
  for k in 0..lanes { others[k] = row[k ^ 1] }
  others
}

// Unlike `max` and `min`, these are one instruction each, as they make no promise about a NaN.
pub inline fn higher(a: F64, b: F64) -> F64 {
  if a > b { a } else { b }
}

pub inline fn lower(a: F64, b: F64) -> F64 {
  if a < b { a } else { b }
}

pub type Whole = i32 where -0x80_0000 <= it < 0x80_0000

inline fn load_int24(bytes: [u8], at: Int) -> Whole {
  i32.wrap(u32(bytes[at]) << 8 | u32(bytes[at + 1]) << 16 | u32(bytes[at + 2]) << 24) >> 8
}

inline fn load_row(encoding: Encoding, bytes: [u8]) -> Row {
  var row = [0.0; lanes]
  match encoding {
    :int16 => for k in 0..lanes { row[k] = F64(i32(i16.wrap(bytes.load_le16(2 * k)))) }
    :int24 => for k in 0..lanes { row[k] = F64(load_int24(bytes, 3 * k)) }
    :int32 => for k in 0..lanes { row[k] = F64(i32.wrap(bytes.load_le32(4 * k))) }
    :float32 => for k in 0..lanes { row[k] = F64(F32.from_bits(bytes.load_le32(4 * k))) }
  }

  row
}

// Rounds to a whole number, and returns its low bits. Floats near the bias are exactly 1 apart, so
// the addition does the rounding.
inline fn rounded(sample: F64) -> u32 { u32.wrap((sample + F64(3 << 51)).bits()) }

inline fn store_row(encoding: Encoding, row: Row, edit bytes: [u8]) {
  var words = [u32(0); lanes]
  if encoding == :float32 {
    for k in 0..lanes { words[k] = F32(row[k]).bits() }
  } else {
    for k in 0..lanes { words[k] = rounded(row[k]) }
  }

  match encoding {
    :int16 => for k in 0..lanes { bytes.store_le16(2 * k, u16.wrap(words[k])) }
    :int24 => for k in 0..lanes {
      bytes[3 * k] = u8.wrap(words[k])
      bytes[3 * k + 1] = u8.wrap(words[k] >> 8)
      bytes[3 * k + 2] = u8.wrap(words[k] >> 16)
    }
    :int32 | :float32 => for k in 0..lanes { bytes.store_le32(4 * k, words[k]) }
  }
}

// Pads the frames of an incomplete row with zeros.
inline fn padded(bytes: [u8]) -> [u8; 64] {
  var whole = [u8(0); 64]
  whole[..bytes.size].copy_from(bytes)
  whole
}

// Passes on the frames a row at a time. The last row is padded with zeros.
pub inline fn each_row(encoding: Encoding, bytes: [u8], handle: fn(Row)) {
  size = row_frames * encoding.frame_size
  var at: Size = 0
  while at + size <= bytes.size {
    handle(load_row(encoding, bytes[at..at + size]))
    at += size
  }

  if at < bytes.size { handle(load_row(encoding, padded(bytes[at..]))) }
}

// Replaces each row with what `change` makes of it, rounded to the nearest step. Returns the lowest
// and highest of those samples and 0. The bytes mustn't be used unless the encoding can store them.
pub inline fn edit_rows(
  encoding: Encoding,
  edit bytes: [u8],
  change: fn(Row) -> Row,
) -> (F64, F64) {
  size = row_frames * encoding.frame_size
  var at: Size = 0, lows = [0.0; lanes], highs = [0.0; lanes]
  while at + size <= bytes.size {
    row = change(load_row(encoding, bytes[at..at + size]))
    for k in 0..lanes {
      (lows[k], highs[k]) = (lower(lows[k], row[k]), higher(highs[k], row[k]))
    }

    store_row(encoding, row, edit bytes[at..at + size])
    at += size
  }

  if at < bytes.size {
    var last = padded(bytes[at..])
    row = change(load_row(encoding, last))
    for k in 0..lanes {
      (lows[k], highs[k]) = (lower(lows[k], row[k]), higher(highs[k], row[k]))
    }

    store_row(encoding, row, edit last)
    left_over = bytes.size - at
    bytes[at..].copy_from(last[..left_over])
  }

  var low = 0.0, high = 0.0
  for k in 0..lanes { (low, high) = (lower(low, lows[k]), higher(high, highs[k])) }
  (low, high)
}

// Twice as many frames as a `Row`, for the encodings of up to 24 bits.
pub type WholeRow = [Whole; 2 * lanes]

inline fn load_whole_row(encoding: Encoding, bytes: [u8]) -> WholeRow {
  var row: WholeRow = [0; 2 * lanes]
  if encoding == :int16 {
    for k in 0..2 * lanes { row[k] = i32(i16.wrap(bytes.load_le16(2 * k))) }
  } else {
    for k in 0..2 * lanes { row[k] = load_int24(bytes, 3 * k) }
  }

  row
}

// Like `each_row`, for 16 or 24 bits.
pub inline fn each_whole_row(encoding: Encoding, bytes: [u8], handle: fn(WholeRow)) {
  size = 2 * row_frames * encoding.frame_size
  var at: Size = 0

  // Loading a whole vector, though that's more than the row, leaves one shuffle to do.
  while encoding == :int24 and at + 64 <= bytes.size {
    var vector = [u8(0); 64]
    for k in 0..64 { vector[k] = bytes[at + k] }
    handle(load_whole_row(encoding, vector))
    at += size
  }

  while at + size <= bytes.size {
    handle(load_whole_row(encoding, bytes[at..at + size]))
    at += size
  }

  if at < bytes.size { handle(load_whole_row(encoding, padded(bytes[at..]))) }
}
