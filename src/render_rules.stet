// What the saved file is, and the rules that it keeps. Only claims use these.
part of render

spec fn block_of(file: [u8], layout: Layout, block: Int) -> [u8] {
  (start, end) = (layout.start_of(block), layout.start_of(block + 1))
  if 0 <= start <= end <= file.size { file[start..end] } else { [] }
}

// The file that's to be saved, which is as long as the original.
pub spec fn repaired(original: [u8], layout: Layout, repairs: Plan) -> [u8] {
  opaque

  claim result.size == original.size

  range_list(0, original.size).map(at => repaired_byte(original, layout, repairs, at))
}

spec fn repaired_byte(original: [u8], layout: Layout, repairs: Plan, at: Int) -> u8 {
  block = (at - layout.offset) / layout.format.block_size()
  if layout.offset <= at < layout.start_of(layout.block_count()) {
    repaired_block(original, layout, repairs, block).get(at - layout.start_of(block)) else 0
  } else {
    original.get(at) else 0
  }
}

// A block after its repair.
spec fn repaired_block(original: [u8], layout: Layout, repairs: Plan, block: Int) -> [u8] {
  opaque

  claim result.size == block_of(original, layout, block).size

  before = block_of(original, layout, block)
  ramp = repairs.planned(block) else return before
  if before.size > 1 << 32 { return before }
  range_list(0, before.size)
    .map(at => ramp.byte(layout.format.encoding, layout.format.block_frames(), before, Size(at)))
}

// Whether `after` is a block as its ramp leaves it, or just as it was if it has none.
spec fn is_repair(ramp: Ramp?, format: Format, before: [u8], after: [u8]) -> Bool {
  opaque
  changing = ramp else return after == before
  changing.made(format.encoding, format.block_frames(), before, after)
}

// Whether no sample of a mixed block has clipped, or is more than a step from the plain version's.
spec fn is_clean(ramp: Ramp?, recorded: Peaks, format: Format, before: [u8], after: [u8]) -> Bool {
  opaque
  changing = ramp else return true
  limit = F32(max(recorded.highest(), 1.0))
  changing.agrees(format.encoding, format.block_frames(), before, after)
    and (format.encoding != :float32 or mix.stay_within(after, -limit, limit))
}

spec fn block_is_clean(
  original: [u8],
  layout: Layout,
  blocks: Blocks,
  repairs: Plan,
  block: Size,
) -> Bool {
  opaque
  is_clean(
    repairs.planned(block),
    blocks.peaks(block),
    layout.format,
    block_of(original, layout, block),
    block_of(repaired(original, layout, repairs), layout, block),
  )
}

// Whether these bytes are the repaired file's from `start` on, and each block that they touch is
// clean.
pub spec fn is_piece(
  start: Int,
  bytes: [u8],
  original: [u8],
  layout: Layout,
  blocks: Blocks,
  repairs: Plan,
) -> Bool {
  opaque
  0 <= start
    and start + bytes.size <= original.size
    and bytes == repaired(original, layout, repairs)[start..start + bytes.size]
    and every block in 0..layout.block_count() {
      if start < layout.start_of(block + 1) and layout.start_of(block) < start + bytes.size {
        block_is_clean(original, layout, blocks, repairs, Size(block))
      }
    }
}

// The header, the tags and the markers are as they were.
pub proof fn rest_is_kept(original: [u8], layout: Layout, repairs: Plan) {
  claim every at in 0..original.size {
    if at < layout.offset or at >= layout.start_of(layout.block_count()) {
      repaired(original, layout, repairs)[at] == original[at]
    }
  }
}

// Whether a healthy, uncertain or kept stretch comes out byte for byte, whatever the file holds,
// and a silent one does outside the crossfades.
pub spec fn keeps(stretch: Stretch, layout: Layout, repairs: Plan) -> Bool {
  opaque
  every original: List<u8> {
    every block in stretch.first..stretch.end {
      is_kept = stretch.finding is :healthy | :uncertain(_, _) | :decided(:keep)
        or (stretch.finding is :silent and not repairs.crossfades.has(Size(block)))
      if is_kept and layout.start_of(layout.block_count()) <= original.size {
        block_of(repaired(original, layout, repairs), layout, block)
          == block_of(original, layout, block)
      }
    }
  }
}

pub proof fn plan_keeps(stretch: Stretch, layout: Layout, repairs: Plan) {
  require repairs.follows(stretch)
  claim keeps(stretch, layout, repairs)

  prove every original: List<u8> {
    every block in stretch.first..stretch.end {
      if repairs.copies(block) and layout.start_of(layout.block_count()) <= original.size {
        block_of(repaired(original, layout, repairs), layout, block)
          == block_of(original, layout, block)
      }
    }
  } by {
    copied_block_is_kept(original, layout, repairs, block)
  }
}

// Inside a dead stretch of integer samples, both sides come out as the stronger one went in, except
// in a block that's turned down.
pub proof fn live_side_is_kept(
  original: [u8],
  layout: Layout,
  blocks: Blocks,
  repairs: Plan,
  stretch: Stretch,
  live: Side,
  block: Size,
  index: Size,
) {
  spec encoding = layout.format.encoding
  spec size = encoding.sample_size()
  spec before = block_of(original, layout, block)
  spec recorded = pcm.sample_at(encoding, before, (2 * (index / 2) + Int(live == :right)) * size)
  spec saved = pcm.sample_at(
    encoding,
    block_of(repaired(original, layout, repairs), layout, block),
    index * size,
  )

  require repairs.follows(stretch),
    stretch.finding == :certain(:dead_side),
    stretch.energy.is_stronger(live)
  require stretch.first < block < stretch.end - 1, repairs.is_untrimmed(block)
  require block < blocks.count(),
    block_is_clean(original, layout, blocks, repairs, block),
    index < before.size / size
  require encoding != :float32

  claim saved == recorded

  plan.dead_side_is_replaced(repairs, stretch, live, block)
  after = block_of(repaired(original, layout, repairs), layout, block)

  if repairs.planned(block) is some(ramp) {
    mix.copy_is_exact(ramp, live, encoding, layout.format.block_frames(), before, after, index)
  }
}
