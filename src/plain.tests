// The plain version: one sample at a time, with none of the program's vector code or helpers.
import ./mix { Blend, Ramp }
import ./pcm { Encoding }

table sample_size(encoding: Encoding) -> Int {
  :int16             => 2
  :int24             => 3
  :int32 or :float32 => 4
}

// How many steps there are between zero and full scale.
pub table full_scale(encoding: Encoding) -> F64 {
  :int16             => 32768.0
  :int24 or :float32 => 8388608.0
  :int32             => 2147483648.0
}

// Returns the samples in steps, left and right by turns.
pub fn samples(encoding: Encoding, bytes: [u8]) -> List<F64> {
  bytes.chunks(sample_size(encoding)).map(sample => {
    var number = 0
    for byte in reverse sample { number = number * 256 + byte }
    if encoding == :float32 {
      F64(F32.from_bits(u32(number))) * full_scale(encoding)
    } else if F64(number) >= full_scale(encoding) {
      F64(number) - 2.0 * full_scale(encoding)
    } else {
      F64(number)
    }
  })
}

fn blended(blend: Blend, frame: [F64]) -> F64 {
  blend.of_left * frame[0] + blend.of_right * frame[1]
}

// Fades out what the first mix makes, and fades in what the second makes. Nothing is rounded.
pub fn mixed(input: [F64], ramp: Ramp, block_frames: Int) -> List<F64> {
  var output = List<F64>()
  for i in 0..input.size / 2 {
    (frame, share) = (input[2 * i..2 * i + 2], F64(i) / F64(block_frames))
    for (from, to) in [(ramp.from.left, ramp.to.left), (ramp.from.right, ramp.to.right)] {
      output.push((1.0 - share) * blended(from, frame) + share * blended(to, frame))
    }
  }

  output
}

// Rounding accounts for half a step. So samples that pass are at most one step from the plain
// version's, however that's rounded.
pub fn agree(actual: [F64], exact: [F64]) -> Bool {
  actual.size == exact.size and every i in 0..exact.size { (actual[i] - exact[i]).abs() <= 0.501 }
}
