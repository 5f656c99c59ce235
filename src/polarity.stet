// Finds short sounds whose polarity is plain, block by block.
//
// Sounds of under a second are judged together by their totals, and the louder ones outweigh the
// rest.
import ./blocks { Blocks }

// Whether the blocks from `first` up to `end` last half a second, each has sides that are alike,
// and they aren't all silent.
pub spec fn is_alike_half_second(blocks: Blocks, first: Int, end: Int, block_seconds: F64) -> Bool {
  0 <= first < end <= blocks.count()
    and F64(end - first) * block_seconds >= 0.5
    and (every at in first..end { blocks.energy(at).correlation() >= 0.5 })
    and any at in first..end { not blocks.energy(at).is_silent() }
}

pub spec fn is_in_alike_sound(blocks: Blocks, at: Int, block_seconds: F64) -> Bool {
  opaque
  any first in 0..at + 1 {
    any end in at + 1..blocks.count() + 1 { is_alike_half_second(blocks, first, end, block_seconds) }
  }
}
