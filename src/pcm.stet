// How samples are stored. A frame is one pair of samples, left and then right.

// `full_scale` is what's stored for a sample of 1.
pub table Encoding | frame_size: Size | full_scale: F64 | title: Str {
  int16            | 4                | 32768.0         | "16-bit"
  int24            | 6                | 8388608.0       | "24-bit"
  int32            | 8                | 2147483648.0    | "32-bit"
  float32          | 8                | 1.0             | "32-bit float"
}

pub spec fn Encoding.sample_size(self) -> Int {
  match self {
    :int16 => 2
    :int24 => 3
    :int32 | :float32 => 4
  }
}

// What a sample's bytes mean, lowest first. Those past its size don't count.
spec fn whole_of(encoding: Encoding, a: u8, b: u8, c: u8, d: u8) -> i32 {
  match encoding {
    :int16 => i32(a + 0x100 * b - if b < 0x80 { 0 } else { 1 << 16 })
    :int24 => i32(a + 0x100 * b + 0x1_0000 * c - if c < 0x80 { 0 } else { 1 << 24 })
    else => i32(a + 0x100 * b + 0x1_0000 * c + 0x100_0000 * d - if d < 0x80 { 0 } else { 1 << 32 })
  }
}

spec fn float_of(a: u8, b: u8, c: u8, d: u8) -> F32 {
  F32.from_bits(u32(a + 0x100 * b + 0x1_0000 * c + 0x100_0000 * d))
}

spec fn byte_at(bytes: [u8], at: Int) -> u8 { bytes.get(at) else 0 }

pub spec fn whole_at(encoding: Encoding, bytes: [u8], at: Int) -> i32 {
  whole_of(
    encoding,
    byte_at(bytes, at),
    byte_at(bytes, at + 1),
    byte_at(bytes, at + 2),
    byte_at(bytes, at + 3),
  )
}

pub spec fn float_at(bytes: [u8], at: Int) -> F32 {
  float_of(
    byte_at(bytes, at),
    byte_at(bytes, at + 1),
    byte_at(bytes, at + 2),
    byte_at(bytes, at + 3),
  )
}

// The sample whose first byte is at `at`, on the encoding's own scale.
pub spec fn sample_at(encoding: Encoding, bytes: [u8], at: Int) -> F64 {
  if encoding == :float32 { F64(float_at(bytes, at)) } else { F64(whole_at(encoding, bytes, at)) }
}

// The highest sample that doesn't clip. Integers stop one step short of full scale.
pub fn ceiling(encoding: Encoding) -> F64 {
  claim 0.5 <= result <= 1.0
  claim encoding.can_store(
    (-1.0 - 1e-10) * encoding.full_scale,
    (result + 1e-10) * encoding.full_scale,
  )

  if encoding == :float32 { 1.0 } else { 1.0 - 1.0 / encoding.full_scale }
}

// Whether samples from `low` to `high`, on the encoding's own scale, can be rounded and stored. It
// stops just short of half a step, to leave the proof some room for rounding.
pub fn Encoding.can_store(self, low: F64, high: F64) -> Bool {
  self == :float32 or (-@full_scale - 0.499 <= low and high <= @full_scale - 0.501)
}

// Calls `f` with the encoding as a constant, so that each one gets vector loops of its own.
pub inline fn Encoding.specialize<R, E>(self, f: fn(Encoding) -> R fails E) -> R {
  match self {
    :int16 => f(:int16)
    :int24 => f(:int24)
    :int32 => f(:int32)
    :float32 => f(:float32)
  }
}

pub const row_frames = 4
pub const lanes = 2 * row_frames

// A few frames as one vector, with left samples in the even lanes. They're on the encoding's own
// scale, and an F64 holds any of them exactly.
pub type Row = [F64; lanes]

pub inline fn row_of(left: F64, right: F64) -> Row {
  [left, right, left, right, left, right, left, right]
}

// Puts each sample in the lane of the other one in its frame.
pub inline fn swapped(row: Row) -> Row {
  claim every k in 0..lanes { identical(result[k], row[k ^ 1]) }

  var others = [0.0; lanes]
  for k in 0..lanes { others[k] = row[k ^ 1] }
  others
}

// Unlike `max` and `min`, these are one instruction each, as they make no promise about a NaN.
pub inline fn higher(a: F64, b: F64) -> F64 {
  if a > b { a } else { b }
}

pub inline fn lower(a: F64, b: F64) -> F64 {
  if a < b { a } else { b }
}

pub type Whole = i32 where -0x80_0000 <= it < 0x80_0000

inline fn load_int24(bytes: [u8], at: Int) -> Whole {
  i32.wrap(u32(bytes[at]) << 8 | u32(bytes[at + 1]) << 16 | u32(bytes[at + 2]) << 24) >> 8
}

pub inline fn load_row(encoding: Encoding, bytes: [u8]) -> Row {
  claim every k in 0..lanes {
    identical(result[k], sample_at(encoding, bytes, k * encoding.sample_size()))
  }

  var row = [0.0; lanes]
  match encoding {
    :int16 => for k in 0..lanes { row[k] = F64(i32(i16.wrap(bytes.load_le16(2 * k)))) }
    :int24 => for k in 0..lanes { row[k] = F64(load_int24(bytes, 3 * k)) }
    :int32 => for k in 0..lanes { row[k] = F64(i32.wrap(bytes.load_le32(4 * k))) }
    :float32 => for k in 0..lanes { row[k] = F64(F32.from_bits(bytes.load_le32(4 * k))) }
  }

  row
}

// Rounds to the nearest whole number, and a half to the even one. The prover can't follow
// `round_half_even` into an integer.
inline fn rounded(sample: F64) -> i32 {
  claim if -2147483648.499 <= sample <= 2147483647.499 { (F64(result) - sample).abs() <= 0.5001 }

  above = (sample + 0.5).floor()
  whole = i32(above.to_int_clamped(-0x8000_0000, 0x7fff_ffff))
  prove if -2147483648.499 <= sample <= 2147483647.499 { F64(whole) == above }
  prove if -2147483648.499 <= sample <= 2147483647.499 and above - sample >= 0.5 {
    (F64(whole - 1) - sample).abs() <= 0.5001
  }

  if above - sample >= 0.5 { whole - (whole & 1) } else { whole }
}

inline fn word_for(encoding: Encoding, sample: F64) -> u32 {
  if encoding == :float32 { F32(sample).bits() } else { u32.wrap(rounded(sample)) }
}

// One of the bytes that store a sample, counting from the lowest.
pub spec fn stored_byte(encoding: Encoding, sample: F64, place: Int) -> u8 {
  word = word_for(encoding, sample)
  match place {
    0 => u8.wrap(word)
    1 => u8.wrap(word >> 8)
    2 => u8.wrap(word >> 16)
    else => u8.wrap(word >> 24)
  }
}

// What a sample reads back as, once it has been stored.
pub spec fn as_stored(encoding: Encoding, sample: F64) -> F64 {
  (a, b) = (stored_byte(encoding, sample, 0), stored_byte(encoding, sample, 1))
  (c, d) = (stored_byte(encoding, sample, 2), stored_byte(encoding, sample, 3))
  if encoding == :float32 { F64(float_of(a, b, c, d)) } else { F64(whole_of(encoding, a, b, c, d)) }
}

// A sample that fits doesn't wrap around or flatten. It's only rounded.
pub proof fn storing_only_rounds(encoding: Encoding, sample: F64) {
  require encoding.can_store(sample, sample)
  claim if encoding == :float32 {
    identical(as_stored(encoding, sample), F64(F32(sample)))
  } else {
    (as_stored(encoding, sample) - sample).abs() <= 0.5001
  }

  if encoding == :int16 { prove -0x8000 <= rounded(sample) < 0x8000 }
  if encoding == :int24 { prove -0x80_0000 <= rounded(sample) < 0x80_0000 }
  if encoding != :float32 {
    prove identical(as_stored(encoding, sample), F64(rounded(sample)))
  }
}

pub inline fn store_row(encoding: Encoding, row: Row, edit bytes: [u8]) {
  claim every at in 0..lanes * encoding.sample_size() {
    at < bytes.size
      and bytes[at]
        == stored_byte(encoding, row[at / encoding.sample_size()], at % encoding.sample_size())
  }

  var words = [u32(0); lanes]
  for k in 0..lanes { words[k] = word_for(encoding, row[k]) }
  match encoding {
    :int16 => for k in 0..lanes { bytes.store_le16(2 * k, u16.wrap(words[k])) }
    :int24 => for k in 0..lanes {
      bytes[3 * k] = u8.wrap(words[k])
      bytes[3 * k + 1] = u8.wrap(words[k] >> 8)
      bytes[3 * k + 2] = u8.wrap(words[k] >> 16)
    }
    :int32 | :float32 => for k in 0..lanes { bytes.store_le32(4 * k, words[k]) }
  }
}

// Pads the frames of an incomplete row with zeros.
pub inline fn padded(bytes: [u8]) -> [u8; 64] {
  claim result[..bytes.size] == bytes

  var whole = [u8(0); 64]
  whole[..bytes.size].copy_from(bytes)
  whole
}

// Passes on the frames a row at a time. The last row is padded with zeros.
pub inline fn each_row(encoding: Encoding, bytes: [u8], handle: fn(Row)) {
  size = row_frames * encoding.frame_size
  var at: Size = 0
  while at + size <= bytes.size {
    handle(load_row(encoding, bytes[at..at + size]))
    at += size
  }

  if at < bytes.size { handle(load_row(encoding, padded(bytes[at..]))) }
}

// Twice as many frames as a `Row`, for the encodings of up to 24 bits.
pub type WholeRow = [Whole; 2 * lanes]

inline fn load_whole_row(encoding: Encoding, bytes: [u8]) -> WholeRow {
  var row: WholeRow = [0; 2 * lanes]
  if encoding == :int16 {
    for k in 0..2 * lanes { row[k] = i32(i16.wrap(bytes.load_le16(2 * k))) }
  } else {
    for k in 0..2 * lanes { row[k] = load_int24(bytes, 3 * k) }
  }

  row
}

// Like `each_row`, for 16 or 24 bits.
pub inline fn each_whole_row(encoding: Encoding, bytes: [u8], handle: fn(WholeRow)) {
  size = 2 * row_frames * encoding.frame_size
  var at: Size = 0

  // Loading a whole vector, though that's more than the row, leaves one shuffle to do.
  while encoding == :int24 and at + 64 <= bytes.size {
    var vector = [u8(0); 64]
    for k in 0..64 { vector[k] = bytes[at + k] }
    handle(load_whole_row(encoding, vector))
    at += size
  }

  while at + size <= bytes.size {
    handle(load_whole_row(encoding, bytes[at..at + size]))
    at += size
  }

  if at < bytes.size { handle(load_whole_row(encoding, padded(bytes[at..]))) }
}
