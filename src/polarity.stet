// Finds short sounds whose polarity is plain, block by block.
//
// Sounds of under a second are judged together by their totals, and the louder ones outweigh the
// rest.
import ./blocks { Blocks, Run }
import ./diagnosis { strong_correlation, weak_correlation }
import ./measure { Energy }

// These are in seconds. Half a second that begins inside a block of 20 ms only fills 24 of them,
// and a flipped sound may also fade in and out.
const shortest_alike = 0.475
const shortest_flipped = 0.4

// Whether the blocks from `first` up to `end` last half a second, each has sides that are alike,
// and they aren't all silent.
pub spec fn is_alike_half_second(blocks: Blocks, first: Int, end: Int, block_seconds: F64) -> Bool {
  0 <= first < end <= blocks.count()
    and F64(end - first) * block_seconds >= 0.5
    and (every at in first..end { blocks.energy(at).correlation() >= 0.5 })
    and any at in first..end { not blocks.energy(at).is_silent() }
}

pub spec fn is_in_alike_sound(blocks: Blocks, at: Int, block_seconds: F64) -> Bool {
  opaque
  any first in 0..at + 1 {
    any end in at + 1..blocks.count() + 1 {
      is_alike_half_second(blocks, first, end, block_seconds)
    }
  }
}

// Marks each run of blocks in which all the sound has sides that are alike, if that lasts. Silence
// never ends a run, and it counts toward one if its sides are alike too, as in a fading note.
pub fn alike_blocks(blocks: Blocks, block_seconds: F64) -> List<Bool> {
  claim result.size == blocks.count()
  claim every at in 0..blocks.count() {
    if is_in_alike_sound(blocks, at, block_seconds) { result[at] }
  }

  var marks = List<Bool>(), alike = 0, has_sound = false
  for at in 0..blocks.count() + 1 {
    if at < blocks.count() {
      energy = blocks.energy(at)
      is_alike = energy.correlation() >= strong_correlation
      if is_alike or energy.is_silent() {
        alike += Int(is_alike)
        has_sound = has_sound or not energy.is_silent()
        continue
      }
    }

    marks.grow_to(at, has_sound and F64(alike) * block_seconds >= shortest_alike)
    if at < blocks.count() { marks.push(false) }
    (alike, has_sound) = (0, false)
  }

  marks
}

fn may_be_flipped(energy: Energy) -> Bool {
  energy.is_silent() or (energy.cross < 0.0 and energy.correlation() <= -weak_correlation)
}

// Marks each run of `part` in which all the sound looks flipped, if that lasts and is clear as a
// whole. Silence neither ends a run nor counts toward one.
pub fn flipped_blocks(blocks: Blocks, part: Run, block_seconds: F64) -> List<Bool> {
  var marks = List.filled(part.end - part.first, false), first = part.first
  for at in part.first..part.end + 1 {
    if at < part.end and may_be_flipped(blocks.energy(at)) { continue }

    if F64(at - first) * block_seconds >= shortest_flipped {
      (sound, count) = blocks.sound(Run { first, end: at })
      is_plain = F64(count) * block_seconds >= shortest_flipped
        and sound.correlation() <= -strong_correlation
      marks[first - part.first..at - part.first].fill(is_plain)
    }

    first = at + 1
  }

  marks
}

// Returns the seconds of sound in `part` whose sides aren't alike.
pub fn unalike_seconds(blocks: Blocks, part: Run, block_seconds: F64) -> F64 {
  count = blocks.list(part).count(
    block => not block.energy.is_silent() and block.energy.correlation() < strong_correlation
  )
  F64(count) * block_seconds
}
