// What applying a ramp means, a sample at a time. Only claims use these.
part of mix

// Whether its weights are small enough that a float's rounding is far less than a step.
pub spec fn Ramp.is_moderate(self) -> Bool { @from.is_within(128.0) and @to.is_within(128.0) }

// Whether both outputs are the same, and have nothing of the other side.
pub spec fn Mix.only_uses(self, side: Side) -> Bool {
  @left == @right and 0.0 == if side == :left { @left.of_right } else { @left.of_left }
}

// Whether both outputs are that side, as it is.
pub spec fn Mix.copies(self, side: Side) -> Bool {
  @only_uses(side) and 1.0 == if side == :left { @left.of_left } else { @left.of_right }
}

pub spec fn Blend.of(self, left: F64, right: F64) -> F64 { @of_left * left + @of_right * right }

// The plain version of one side of a frame, which fades out what the first mix makes and fades in
// what the second makes. Nothing is rounded to a step, and nothing is limited to full scale.
pub spec fn Ramp.plain(
  self,
  block_frames: Size,
  frame: Size,
  is_left: Bool,
  left: F64,
  right: F64,
) -> F64 {
  (from, to) = if is_left { (@from.left, @to.left) } else { (@from.right, @to.right) }
  share = F64(frame) / F64(block_frames)
  (1.0 - share) * from.of(left, right) + share * to.of(left, right)
}

// Whether a stored sample is within a step of the plain version's. An integer is hardly more than
// half a step away. Floats are covered up to 90 dB over full scale, and any larger are refused.
pub spec fn is_within_a_step(
  encoding: Encoding,
  stored: F64,
  plain: F64,
  left: F64,
  right: F64,
) -> Bool {
  if encoding != :float32 { return (stored - plain).abs() <= 0.51 }
  if left.abs() <= 32768.0 and right.abs() <= 32768.0 {
    (stored - plain).abs() <= max(plain.abs(), 1.0) / 8388608.0
  } else {
    true
  }
}

// Whether no float in these bytes goes past either limit.
pub spec fn stay_within(floats: [u8], lowest: F32, highest: F32) -> Bool {
  every index in 0..floats.size / 4 {
    not (pcm.float_at(floats, 4 * index) < lowest)
      and not (pcm.float_at(floats, 4 * index) > highest)
  }
}

// Whether every sample of `after` is within a step of what the plain version makes of `before`.
pub spec fn Ramp.agrees(
  self,
  encoding: Encoding,
  block_frames: Size,
  before: [u8],
  after: [u8],
) -> Bool {
  opaque
  after.size == before.size and every index in 0..before.size / encoding.sample_size() {
    @agrees_at(encoding, block_frames, before, after, index)
  }
}

pub spec fn Ramp.agrees_at(
  self,
  encoding: Encoding,
  block_frames: Size,
  before: [u8],
  after: [u8],
  index: Size,
) -> Bool {
  (frame, size) = (Size(index / 2), encoding.sample_size())
  left = pcm.sample_at(encoding, before, 2 * frame * size)
  right = pcm.sample_at(encoding, before, (2 * frame + 1) * size)
  plain = @plain(block_frames, frame, index % 2 == 0, left, right)
  is_within_a_step(encoding, pcm.sample_at(encoding, after, index * size), plain, left, right)
}

// What a ramp makes of one side of a block's frame, before that's rounded.
pub spec fn Ramp.mixed(
  self,
  block_frames: Size,
  frame: Size,
  is_left: Bool,
  own: F64,
  other: F64,
) -> F64 {
  progress = F64(frame) * (1.0 / F64(block_frames))
  if is_left {
    blend = @from.left.toward(@to.left, progress)
    blend.of_left * own + blend.of_right * other
  } else {
    blend = @from.right.toward(@to.right, progress)
    blend.of_right * own + blend.of_left * other
  }
}

// The same for a block's samples, which are counted left and right by turns.
pub spec fn Ramp.sample(
  self,
  encoding: Encoding,
  block_frames: Size,
  bytes: [u8],
  index: Size,
) -> F64 {
  opaque
  (size, is_left) = (encoding.sample_size(), index % 2 == 0)
  own = pcm.sample_at(encoding, bytes, index * size)
  other = pcm.sample_at(encoding, bytes, (if is_left { index + 1 } else { index - 1 }) * size)
  @mixed(block_frames, Size(index / 2), is_left, own, other)
}

// One byte of a block, after the ramp has been applied.
pub spec fn Ramp.byte(self, encoding: Encoding, block_frames: Size, bytes: [u8], at: Size) -> u8 {
  opaque
  size = encoding.sample_size()
  pcm.stored_byte(encoding, @sample(encoding, block_frames, bytes, Size(at / size)), at % size)
}

// Whether `after` is exactly what the ramp makes of the block `before`.
pub spec fn Ramp.made(
  self,
  encoding: Encoding,
  block_frames: Size,
  before: [u8],
  after: [u8],
) -> Bool {
  after.size == before.size <= 1 << 32
    and every at in 0..after.size { after[at] == @byte(encoding, block_frames, before, at) }
}
