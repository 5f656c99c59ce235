// How samples are stored. A frame is one pair of samples, left and then right.

pub table Encoding | frame_size: Size | title: Str {
  int16            | 4                | "16-bit"
  int24            | 6                | "24-bit"
  int32            | 8                | "32-bit"
  float32          | 8                | "32-bit float"
}

// The highest sample that doesn't clip. Integers stop one step short of full scale.
pub table ceiling(encoding: Encoding) -> F64 {
  :int16   => 1.0 - step(16)
  :int24   => 1.0 - step(24)
  :int32   => 1.0 - step(32)
  :float32 => 1.0
}

inline fn step(bits: Int) -> F64 { 1.0 / F64(1 << (bits - 1)) }

// Frames with their channels apart, which is how the vector loops want them. Full scale is 1, and
// an F64 holds a sample of any encoding exactly.
pub data Channels { left: List<F64> = [], right: List<F64> = [] }

// Replaces the samples with the frames in `bytes`, reusing their memory.
pub fn Channels.decode(edit self, encoding: Encoding, bytes: [u8]) {
  frames = bytes.size / encoding.frame_size
  resize(edit @left, frames)
  resize(edit @right, frames)
  match encoding {
    :int16 => decode_int16(bytes, edit @left, edit @right)
    :int24 => decode_int24(bytes, edit @left, edit @right)
    :int32 => decode_int32(bytes, edit @left, edit @right)
    :float32 => decode_float32(bytes, edit @left, edit @right)
  }
}

// Writes the samples over `bytes`, each rounded to the nearest step. Returns false if one doesn't
// fit in an integer encoding, and then the bytes mustn't be used.
pub fn Channels.encode(self, encoding: Encoding, edit bytes: [u8]) -> Bool {
  match encoding {
    :int16 => encode_int16(@left, @right, edit bytes)
    :int24 => encode_int24(@left, @right, edit bytes)
    :int32 => encode_int32(@left, @right, edit bytes)
    :float32 => {
      encode_float32(@left, @right, edit bytes)
      true
    }
  }
}

fn resize(edit samples: List<F64>, size: Size) {
  samples.truncate(size)
  samples.grow_to(size, 0.0)
}

simd fn decode_int16(bytes: [u8], edit left: [F64], edit right: [F64]) {
  require right.size == left.size, bytes.size == 4 * left.size

  for i in 0..left.size {
    frame = i32.wrap(bytes.load_le32(4 * i))
    left[i] = F64((frame <<% 16) >> 16) * step(16)
    right[i] = F64(frame >> 16) * step(16)
  }
}

simd fn decode_int24(bytes: [u8], edit left: [F64], edit right: [F64]) {
  require right.size == left.size, bytes.size == 6 * left.size

  // The two loads overlap, so that neither leaves the frame.
  for i in 0..left.size {
    left[i] = F64((i32.wrap(bytes.load_le32(6 * i)) <<% 8) >> 8) * step(24)
    right[i] = F64(i32.wrap(bytes.load_le32(6 * i + 2)) >> 8) * step(24)
  }
}

simd fn decode_int32(bytes: [u8], edit left: [F64], edit right: [F64]) {
  require right.size == left.size, bytes.size == 8 * left.size

  for i in 0..left.size {
    left[i] = F64(i32.wrap(bytes.load_le32(8 * i))) * step(32)
    right[i] = F64(i32.wrap(bytes.load_le32(8 * i + 4))) * step(32)
  }
}

simd fn decode_float32(bytes: [u8], edit left: [F64], edit right: [F64]) {
  require right.size == left.size, bytes.size == 8 * left.size

  for i in 0..left.size {
    left[i] = F64(F32.from_bits(bytes.load_le32(8 * i)))
    right[i] = F64(F32.from_bits(bytes.load_le32(8 * i + 4)))
  }
}

// Whether every sample rounds to an integer of this many bits.
simd fn all_fit(samples: [F64], bits: Int) -> Bool {
  (low, high) = (-1.0 - step(bits) / 2.0, 1.0 - step(bits) / 2.0)
  var misfit: u64 = 0
  for sample in samples {
    misfit |= if (low <= sample) & (sample < high) { 0 } else { 1 }
  }

  misfit == 0
}

// Rounds to a whole number of steps, and returns its low `bits` bits. Floats near the bias are
// exactly one step apart, so the addition does the rounding. AVX2 has no instruction that converts
// an F64 to a 64-bit integer.
inline fn quantize(sample: F64, bits: Int) -> u64 {
  bias = F64(3 << 51) * step(bits)
  (sample + bias).bits() & ((u64(1) << bits) - 1)
}

inline fn pack_frame(left: F64, right: F64, bits: Int) -> u64 {
  quantize(left, bits) | (quantize(right, bits) <<% bits)
}

simd fn encode_int16(left: [F64], right: [F64], edit bytes: [u8]) -> Bool {
  require right.size == left.size, bytes.size == 4 * left.size

  for i in 0..left.size {
    bytes.store_le32(4 * i, u32.wrap(pack_frame(left[i], right[i], 16)))
  }

  all_fit(left, 16) and all_fit(right, 16)
}

simd fn encode_int24(left: [F64], right: [F64], edit bytes: [u8]) -> Bool {
  require right.size == left.size, bytes.size == 6 * left.size

  for i in 0..left.size {
    frame = pack_frame(left[i], right[i], 24)
    bytes.store_le32(6 * i, u32.wrap(frame))
    bytes.store_le16(6 * i + 4, u16.wrap(frame >> 32))
  }

  // Checking inside that loop would stop it from being vectorized.
  all_fit(left, 24) and all_fit(right, 24)
}

simd fn encode_int32(left: [F64], right: [F64], edit bytes: [u8]) -> Bool {
  require right.size == left.size, bytes.size == 8 * left.size

  for i in 0..left.size { bytes.store_le64(8 * i, pack_frame(left[i], right[i], 32)) }
  all_fit(left, 32) and all_fit(right, 32)
}

simd fn encode_float32(left: [F64], right: [F64], edit bytes: [u8]) {
  require right.size == left.size, bytes.size == 8 * left.size

  for i in 0..left.size {
    bytes.store_le32(8 * i, F32(left[i]).bits())
    bytes.store_le32(8 * i + 4, F32(right[i]).bits())
  }
}
