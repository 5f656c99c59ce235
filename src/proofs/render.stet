// The steps from one block to a piece of the file, whose ends may fall inside blocks.
part of render

proof fn repair_is_unique(original: [u8], layout: Layout, repairs: Plan, block: Int, after: [u8]) {
  require is_repair(repairs.planned(block), layout.format, block_of(original, layout, block), after)
  claim after == repaired_block(original, layout, repairs, block)
}

proof fn block_is_in_place(original: [u8], layout: Layout, repairs: Plan, block: Int) {
  require 0 <= block < layout.block_count(), layout.start_of(layout.block_count()) <= original.size
  claim block_of(repaired(original, layout, repairs), layout, block)
    == repaired_block(original, layout, repairs, block)

  wav.blocks_are_in_order(layout, 0, block)
  prove every at in layout.start_of(block)..layout.start_of(block + 1) {
    repaired(original, layout, repairs)[at]
      == repaired_block(original, layout, repairs, block)[at - layout.start_of(block)]
  }
}

spec fn is_repaired_up_to(
  end: Int,
  first: Size,
  from: Int,
  bytes: [u8],
  original: [u8],
  layout: Layout,
  blocks: Blocks,
  repairs: Plan,
) -> Bool {
  0 <= from
    and from + bytes.size <= original.size
    and end <= 1 << 56
    and (every at in 0..bytes.size {
      is_done = layout.start_of(first) <= from + at < layout.start_of(end)
      bytes[at]
        == if is_done {
          repaired(original, layout, repairs)[from + at]
        } else {
          original[from + at]
        }
    })
    and every block in first..end {
      block_is_clean(original, layout, blocks, repairs, Size(block))
    }
}

proof fn one_more_block(
  block: Size,
  first: Size,
  from: Int,
  before: [u8],
  after: [u8],
  original: [u8],
  layout: Layout,
  blocks: Blocks,
  repairs: Plan,
) {
  spec start = layout.start_of(block) - from
  spec end = layout.start_of(block + 1) - from

  require first <= block < layout.block_count(),
    layout.start_of(layout.block_count()) <= original.size
  require 0 <= start <= end <= before.size, after.size == before.size
  require every at in 0..before.size { start <= at < end or after[at] == before[at] }
  require is_repaired_up_to(block, first, from, before, original, layout, blocks, repairs)
  require is_repair(repairs.planned(block), layout.format, before[start..end], after[start..end])
  require is_clean(
    repairs.planned(block),
    blocks.peaks(block),
    layout.format,
    before[start..end],
    after[start..end],
  )

  claim is_repaired_up_to(block + 1, first, from, after, original, layout, blocks, repairs)

  prove before[start..end] == block_of(original, layout, block)
  repair_is_unique(original, layout, repairs, block, after[start..end])
  block_is_in_place(original, layout, repairs, block)
}

proof fn piece_without_samples(
  start: Int,
  bytes: [u8],
  original: [u8],
  layout: Layout,
  blocks: Blocks,
  repairs: Plan,
) {
  require 0 <= start,
    start + bytes.size <= original.size,
    bytes == original[start..start + bytes.size]
  require start + bytes.size <= layout.offset or start >= layout.start_of(layout.block_count())
  claim is_piece(start, bytes, original, layout, blocks, repairs)
}

proof fn piece_of_blocks(
  start: Int,
  end: Int,
  first: Size,
  after: Size,
  from: Int,
  bytes: [u8],
  original: [u8],
  layout: Layout,
  blocks: Blocks,
  repairs: Plan,
) {
  require from <= start < end <= from + bytes.size, first <= after <= layout.block_count()
  require layout.start_of(first) <= max(start, layout.offset)
  require min(end, layout.start_of(layout.block_count())) <= layout.start_of(after)
  require is_repaired_up_to(after, first, from, bytes, original, layout, blocks, repairs)
  claim is_piece(start, bytes[start - from..end - from], original, layout, blocks, repairs)

  rest_is_kept(original, layout, repairs)
  prove every block in 0..layout.block_count() {
    if start < layout.start_of(block + 1) and layout.start_of(block) < end {
      first <= block < after
    }
  } by {
    wav.block_is_not_empty(layout, block)
    wav.blocks_are_in_order(layout, 0, block)
    if block < first { wav.blocks_are_in_order(layout, block + 1, first) }
  }
}

proof fn copied_block_is_kept(original: [u8], layout: Layout, repairs: Plan, block: Int) {
  require 0 <= block < 1 << 56,
    repairs.copies(block),
    layout.start_of(layout.block_count()) <= original.size
  claim block_of(repaired(original, layout, repairs), layout, block)
    == block_of(original, layout, block)

  if block < layout.block_count() { block_is_in_place(original, layout, repairs, block) }
}
