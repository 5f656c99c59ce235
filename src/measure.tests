import random
import ./channels { Channels, decoded }

// Adds the samples as they are, with no encoding to round them.
fn energy_of(left: List<F64>, right: List<F64>) -> Energy {
  var totals = Totals {}
  for i in 0..left.size {
    totals.add([left[i], right[i], 0.0, 0.0, 0.0, 0.0, 0.0, 0.0], false)
  }

  totals.block(left.size, :float32).energy
}

fn plain_peak(samples: [F64]) -> F64 { samples.map(x => x.abs()).max_by(x => x) else 0.0 }

fn plain_product(a: [F64], b: [F64]) -> F64 {
  (a_mean, b_mean) = (a.sum() / F64(a.size), b.sum() / F64(b.size))
  var total = 0.0
  for i in 0..a.size { total += (a[i] - a_mean) * (b[i] - b_mean) }
  total
}

test "the vector sums match plain ones" (
  encoding: Encoding,
  first: (i16, i16),
  rest: List<(i16, i16)>,
) {
  frames = rest + [first]
  left = frames.map(frame => F64(frame.0) / 32768.0)
  right = frames.map(frame => F64(frame.1) / 32768.0)
  Block { energy, peaks, offsets } = block(encoding, Channels { left, right }.encoded(encoding))

  expect energy.frames == frames.size
  expect energy.left.is_near(plain_product(left, left), 1e-9)
  expect energy.right.is_near(plain_product(right, right), 1e-9)
  expect energy.cross.is_near(plain_product(left, right), 1e-9)
  expect F64(offsets.left).is_near(left.sum() / F64(frames.size), 1e-7)
  expect F64(offsets.right).is_near(right.sum() / F64(frames.size), 1e-7)
  expect peaks == Peaks {
    left: plain_peak(left),
    right: plain_peak(right),
    sum: plain_peak(List.filled_by(left.size, i => left[i] + right[i])),
    difference: plain_peak(List.filled_by(left.size, i => left[i] - right[i])),
  }
}

test "any samples measure exactly as they do in the plain version" (
  encoding: Encoding,
  first: [u8; 8],
  rest: List<[u8; 8]>,
) {
  bytes = (rest + [first]).flat_map(frame => copy frame[..encoding.frame_size])
  sound = decoded(encoding, bytes)
  if (sound.left + sound.right).all(sample => sample.is_finite()) {
    expect block(encoding, bytes) == sound.measured()
  } else {
    expect block(encoding, bytes) fails NotFinite {}
  }
}

test "the loudest blocks measure exactly, on each side of every limit of the whole-number sums" {
  encoding = each(Encoding.int16, Encoding.int24)
  frames = each(512, 960, most_whole_frames, most_whole_frames + 1)
  (level, spread) = each((-1.0, 0.0), (0.99, 0.009), (0.72, 0.02), (0.49, 0.02))
  var rng = random.new(1)
  left = List.filled_by(frames, _ => level + spread * rng.float())
  bytes = Channels { left, right: left.map(sample => -0.9 * sample) }.encoded(encoding)
  expect block(encoding, bytes) == decoded(encoding, bytes).measured()
}

test "balance and correlation" {
  quiet_and_flipped = energy_of([0.5, -0.5], [-0.05, 0.05])
  expect quiet_and_flipped.balance().is_near(20.0, 1e-9)
  expect quiet_and_flipped.correlation().is_near(-1.0, 1e-9)

  dead_left = energy_of([0.0, 0.0], [0.5, -0.5])
  expect dead_left.balance() == -F64.infinity()
  expect dead_left.correlation() == 0.0
  expect dead_left.has_silent_side() and not dead_left.is_silent()
}

test "channels that take turns don't track each other" {
  var energy = energy_of([0.5, -0.5], [0.0, 0.0])
  energy.add(energy_of([0.0, 0.0], [0.5, -0.5]))
  expect energy.tracking() == 0.0
}

test "silence ends at -60 dBFS, and a constant offset is silent" {
  expect energy_of([0.0009, -0.0009], [0.0, 0.0]).is_silent()
  expect not energy_of([0.0011, -0.0011], [0.0, 0.0]).is_silent()
  expect energy_of([0.3, 0.3, 0.3], [-0.7, -0.7, -0.7]).is_silent()
}

test "a sample that isn't finite is refused, in a full row or the padded one" {
  var right = List.filled(5, 0.0)
  right[each(0..5)] = each(F64.nan(), F64.infinity(), -F64.infinity())
  bytes = Channels { left: List.filled(5, 0.0), right }.encoded(:float32)
  expect block(:float32, bytes) fails NotFinite {}
}
