// The steps from the lanes of a row to the samples of a block.
part of mix

spec fn Fader.lane(self, k: Int, own: F64, other: F64) -> F64 {
  require 0 <= k < lanes

  progress = @frame[k] * @progress_per_frame
  (@own[k] + @own_change[k] * progress) * own + (@other[k] + @other_change[k] * progress) * other
}

// Whether it has mixed this many rows of that ramp.
spec fn Fader.is_at(self, ramp: Ramp, block_frames: Size, rows: Int) -> Bool {
  opaque
  0 <= rows <= 1 << 32
    and identical(@progress_per_frame, 1.0 / F64(block_frames))
    and every k in 0..lanes {
      (from, to) = if k % 2 == 0 {
        (ramp.from.left, ramp.to.left)
      } else {
        (ramp.from.right, ramp.to.right)
      }

      (own, other) = if k % 2 == 0 {
        (from.of_left, from.of_right)
      } else {
        (from.of_right, from.of_left)
      }

      (own_end, other_end) = if k % 2 == 0 {
        (to.of_left, to.of_right)
      } else {
        (to.of_right, to.of_left)
      }

      identical(@frame[k], F64(rows * row_frames + k / 2))
        and identical(@own[k], own)
        and identical(@own_change[k], own_end - own)
        and identical(@other[k], other)
        and identical(@other_change[k], other_end - other)
    }
}

spec fn Extremes.include(self, sample: F64) -> Bool {
  (any k in 0..lanes { not (sample < @lows[k]) })
    and (any k in 0..lanes { not (sample > @highs[k]) })
}

spec fn Extremes.are_numbers(self) -> Bool {
  every k in 0..lanes { @lows[k] <= 0.0 <= @highs[k] }
}

// The row of a block that's being mixed. `block` is as it was recorded.
spec data Place { ramp: Ramp, block_frames: Size, block: List<u8>, row: Int }
  where 0 <= row < 1 << 32

// Whether `bytes` has room for the row, and starts with `count` bytes of its frames.
spec fn Place.holds(self, encoding: Encoding, bytes: [u8], count: Int) -> Bool {
  size = lanes * encoding.sample_size()
  0 <= count <= size <= bytes.size
    and count % encoding.frame_size == 0
    and @row * size + count <= @block.size
    and every at in 0..count { bytes[at] == @block[@row * size + at] }
}

spec fn Place.sample(self, encoding: Encoding, k: Int) -> F64 {
  require 0 <= k < lanes

  @ramp.sample(encoding, @block_frames, @block, Size(@row * lanes + k))
}

spec fn Place.byte(self, encoding: Encoding, at: Int) -> u8 {
  require 0 <= at < 32

  @ramp.byte(encoding, @block_frames, @block, Size(@row * lanes * encoding.sample_size() + at))
}

proof fn counts_exactly(frame: Int) {
  require 0 <= frame < 1 << 40
  claim identical(F64(frame) + F64(row_frames), F64(frame + row_frames))
}

proof fn fader_moves_on(before: Fader, after: Fader, place: Place) {
  require before.is_at(place.ramp, place.block_frames, place.row)
  require identical(after, Fader { ..before, frame: after.frame })
  require every k in 0..lanes { identical(after.frame[k], before.frame[k] + F64(row_frames)) }
  claim after.is_at(place.ramp, place.block_frames, place.row + 1)

  prove every k in 0..lanes {
    identical(after.frame[k], F64((place.row + 1) * row_frames + k / 2))
  } by {
    counts_exactly(place.row * row_frames + k / 2)
  }
}

proof fn lane_is_loaded(place: Place, encoding: Encoding, bytes: [u8], count: Int, k: Int) {
  spec size = encoding.sample_size()

  require place.holds(encoding, bytes, count), 0 <= k < count / size

  claim identical(
    pcm.sample_at(encoding, bytes, k * size),
    pcm.sample_at(encoding, place.block, (place.row * lanes + k) * size),
  )
}

proof fn lane_is_mixed(
  fader: Fader,
  place: Place,
  encoding: Encoding,
  bytes: [u8],
  count: Int,
  k: Int,
) {
  spec size = encoding.sample_size()

  require fader.is_at(place.ramp, place.block_frames, place.row)
  require place.holds(encoding, bytes, count), 0 <= k < lanes, k < count / size

  claim identical(
    fader.lane(
      k,
      pcm.sample_at(encoding, bytes, k * size),
      pcm.sample_at(encoding, bytes, (k ^ 1) * size),
    ),
    place.sample(encoding, k),
  )

  other = if k % 2 == 0 { k + 1 } else { k - 1 }
  prove k ^ 1 == other
  lane_is_loaded(place, encoding, bytes, count, other)
}

proof fn reads_back(
  ramp: Ramp,
  encoding: Encoding,
  block_frames: Size,
  before: [u8],
  after: [u8],
  index: Size,
) {
  spec size = encoding.sample_size()

  require index < after.size / size, ramp.made(encoding, block_frames, before, after)

  claim identical(
    pcm.sample_at(encoding, after, index * size),
    pcm.as_stored(encoding, ramp.sample(encoding, block_frames, before, index)),
  )

  sample = ramp.sample(encoding, block_frames, before, index)
  prove every place in 0..size {
    after[index * size + place] == pcm.stored_byte(encoding, sample, place)
  }
}

proof fn float_reads_back(ramp: Ramp, block_frames: Size, before: [u8], after: [u8], index: Size) {
  require index < after.size / 4, ramp.made(:float32, block_frames, before, after)
  claim identical(
    pcm.float_at(after, 4 * index),
    F32(ramp.sample(:float32, block_frames, before, index)),
  )
}

proof fn float_stays_under(sample: F64, low: F64, high: F64) {
  spec peak = max(-low, high) / 1.0

  require low <= 0.0 <= high, not (sample < low), not (sample > high)

  claim not (F32(sample) < F32(-peak)) and not (F32(sample) > F32(peak))

  prove not (sample < -peak) and not (sample > peak)
}

proof fn rounding_is_slight(
  ramp: Ramp,
  block_frames: Size,
  frame: Size,
  is_left: Bool,
  left: F64,
  right: F64,
) {
  spec mixed = ramp.mixed(
    block_frames,
    frame,
    is_left,
    if is_left { left } else { right },
    if is_left { right } else { left },
  )
  spec plain = ramp.plain(block_frames, frame, is_left, left, right)

  require ramp.is_moderate(), frame < block_frames <= 1 << 32
  require left.abs() <= 2147483648.0, right.abs() <= 2147483648.0

  claim (mixed - plain).abs() <= 0.003 and plain.abs() <= 1e12
  claim if left.abs() <= 32768.0 and right.abs() <= 32768.0 { (mixed - plain).abs() <= 5e-8 }

  cases is_left
}

proof fn float_rounds_within_a_step(mixed: F64, plain: F64) {
  require (mixed - plain).abs() <= 5e-8, plain.abs() <= 1e12
  claim (F64(F32(mixed)) - plain).abs() <= max(plain.abs(), 1.0) / 8388608.0

  cases plain.abs() <= 1.0, plain >= 0.0
}

proof fn integers_are_in_range(encoding: Encoding, bytes: [u8], at: Int) {
  require encoding != :float32
  claim -encoding.full_scale <= pcm.sample_at(encoding, bytes, at) <= encoding.full_scale - 1.0

  cases encoding
}

proof fn integer_rounds_within_a_step(stored: F64, mixed: F64, plain: F64) {
  require (stored - mixed).abs() <= 0.5001, (mixed - plain).abs() <= 0.003, plain.abs() <= 1e12
  claim (stored - plain).abs() <= 0.51
}

proof fn sample_agrees(
  ramp: Ramp,
  encoding: Encoding,
  block_frames: Size,
  before: [u8],
  after: [u8],
  index: Size,
  low: F64,
  high: F64,
) {
  spec size = encoding.sample_size()
  spec sample = ramp.sample(encoding, block_frames, before, index)

  require ramp.is_moderate(), index < 2 * block_frames, block_frames <= 1 << 32
  require encoding.can_store(low, high), not (sample < low), not (sample > high)
  require identical(pcm.sample_at(encoding, after, index * size), pcm.as_stored(encoding, sample))

  claim ramp.agrees_at(encoding, block_frames, before, after, index)

  (frame, is_left) = (Size(index / 2), index % 2 == 0)
  left = pcm.sample_at(encoding, before, 2 * frame * size)
  right = pcm.sample_at(encoding, before, (2 * frame + 1) * size)
  prove identical(
    sample,
    ramp.mixed(
      block_frames,
      frame,
      is_left,
      if is_left { left } else { right },
      if is_left { right } else { left },
    ),
  ) by {
    unfold ramp.sample(encoding, block_frames, before, index)
    cases encoding
  }

  plain = ramp.plain(block_frames, frame, is_left, left, right)
  if encoding != :float32 {
    integers_are_in_range(encoding, before, 2 * frame * size)
    integers_are_in_range(encoding, before, (2 * frame + 1) * size)
    rounding_is_slight(ramp, block_frames, frame, is_left, left, right)
    pcm.storing_only_rounds(encoding, sample)
    integer_rounds_within_a_step(pcm.as_stored(encoding, sample), sample, plain)
  } else if left.abs() <= 32768.0 and right.abs() <= 32768.0 {
    rounding_is_slight(ramp, block_frames, frame, is_left, left, right)
    pcm.storing_only_rounds(encoding, sample)
    float_rounds_within_a_step(sample, plain)
  }
}

spec fn Ramp.stays_between(
  self,
  encoding: Encoding,
  block_frames: Size,
  bytes: [u8],
  low: F64,
  high: F64,
) -> Bool {
  low <= 0.0 <= high
    and bytes.size <= 1 << 32
    and every index in 0..bytes.size / encoding.sample_size() {
      sample = @sample(encoding, block_frames, bytes, index)
      not (sample < low) and not (sample > high)
    }
}

proof fn block_agrees(
  ramp: Ramp,
  encoding: Encoding,
  block_frames: Size,
  before: [u8],
  after: [u8],
  low: F64,
  high: F64,
) {
  spec peak = max(-low, high) / 1.0

  require before.size <= block_frames * encoding.frame_size <= 1 << 32
  require ramp.made(encoding, block_frames, before, after)
  require ramp.stays_between(encoding, block_frames, before, low, high),
    encoding.can_store(low, high)

  claim if ramp.is_moderate() { ramp.agrees(encoding, block_frames, before, after) }
  claim if encoding == :float32 { stay_within(after, F32(-peak), F32(peak)) }

  if ramp.is_moderate() {
    prove every index in 0..before.size / encoding.sample_size() {
      ramp.agrees_at(encoding, block_frames, before, after, index)
    } by {
      reads_back(ramp, encoding, block_frames, before, after, index)
      sample_agrees(ramp, encoding, block_frames, before, after, index, low, high)
    }
  }

  if encoding == :float32 {
    prove every index in 0..after.size / 4 {
      not (pcm.float_at(after, 4 * index) < F32(-peak))
        and not (pcm.float_at(after, 4 * index) > F32(peak))
    } by {
      float_reads_back(ramp, block_frames, before, after, index)
      float_stays_under(ramp.sample(encoding, block_frames, before, index), low, high)
    }
  }
}

proof fn blend_bound_holds(blend: Blend, peaks: Peaks, left: F64, right: F64) {
  require blend.of_left.abs() <= 128.0, blend.of_right.abs() <= 128.0, peaks.hold(left, right)
  claim blend.of(left, right).abs() <= blend.peak_bound(peaks) + 2e-12
  claim 0.0 <= blend.peak_bound(peaks) <= 1000.0

  cases blend.of_left < 0.0, blend.of_right < 0.0, blend.of_left.abs() < blend.of_right.abs()
}

pub proof fn peak_bound_holds(steady: Mix, peaks: Peaks, left: F64, right: F64) {
  require steady.is_within(128.0), peaks.hold(left, right)
  claim steady.left.of(left, right).abs() <= steady.peak_bound(peaks) + 3e-12
  claim steady.right.of(left, right).abs() <= steady.peak_bound(peaks) + 3e-12
  claim 0.0 <= steady.peak_bound(peaks) <= 1000.0

  blend_bound_holds(steady.left, peaks, left, right)
  blend_bound_holds(steady.right, peaks, left, right)
}

proof fn steps_are_apart(encoding: Encoding, bytes: [u8], at: Int, others: [u8], other_at: Int) {
  spec one = pcm.sample_at(encoding, bytes, at)
  spec other = pcm.sample_at(encoding, others, other_at)

  require encoding != :float32, (one - other).abs() <= 0.6

  claim one == other

  whole_samples_are_apart(
    pcm.whole_at(encoding, bytes, at),
    pcm.whole_at(encoding, others, other_at),
  )
}

proof fn whole_samples_are_apart(one: i32, other: i32) {
  require (F64(one) - F64(other)).abs() <= 0.6
  claim one == other
}

proof fn errors_add_up(stored: F64, plain: F64, live: F64) {
  require stored.abs() <= 2147483648.0, live.abs() <= 2147483648.0
  require (stored - plain).abs() <= 0.51, (plain - live).abs() <= 0.01, plain.abs() <= 1e12
  claim (stored - live).abs() <= 0.6
}

proof fn plain_copy(
  ramp: Ramp,
  live: Side,
  block_frames: Size,
  frame: Size,
  is_left: Bool,
  left: F64,
  right: F64,
) {
  require ramp.from.copies(live), ramp.to.copies(live)
  require frame < block_frames <= 1 << 32, left.abs() <= 2147483648.0, right.abs() <= 2147483648.0
  claim (
    ramp.plain(block_frames, frame, is_left, left, right) - if live == :left { left } else { right }
  ).abs() <= 0.01

  cases live, is_left
}

pub proof fn copy_is_exact(
  ramp: Ramp,
  live: Side,
  encoding: Encoding,
  block_frames: Size,
  before: [u8],
  after: [u8],
  index: Size,
) {
  spec size = encoding.sample_size()
  spec source = (2 * (index / 2) + Int(live == :right)) * size

  require ramp.from.copies(live), ramp.to.copies(live)
  require encoding != :float32, index < 2 * block_frames, block_frames <= 1 << 32
  require ramp.agrees_at(encoding, block_frames, before, after, index)

  claim pcm.sample_at(encoding, after, index * size) == pcm.sample_at(encoding, before, source)

  (frame, is_left) = (Size(index / 2), index % 2 == 0)
  left = pcm.sample_at(encoding, before, 2 * frame * size)
  right = pcm.sample_at(encoding, before, (2 * frame + 1) * size)
  (stored, plain) = (
    pcm.sample_at(encoding, after, index * size),
    ramp.plain(block_frames, frame, is_left, left, right),
  )
  plain_copy(ramp, live, block_frames, frame, is_left, left, right)
  rounding_is_slight(ramp, block_frames, frame, is_left, left, right)

  // The stored sample is less than a step from the live one, and both are whole.
  errors_add_up(stored, plain, if live == :left { left } else { right })
  steps_are_apart(encoding, after, index * size, before, source)
}
