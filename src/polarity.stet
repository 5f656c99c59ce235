// Finds short sounds whose polarity is plain, block by block.
//
// Sounds of under a second are judged together by their totals, and the louder ones outweigh the
// rest.
import ./blocks { Blocks }
import ./diagnosis { strong_correlation, weak_correlation }
import ./measure { Energy }
import ./runs { Run, are_in_order, is_in_any }

// These are in seconds. Half a second that begins inside a block of 20 ms only fills 24 of them,
// and a flipped sound may also fade in and out.
const shortest_alike = 0.475
const shortest_flipped = 0.4

spec fn are_alike(blocks: Blocks, at: Int) -> Bool {
  0 <= at < blocks.count() and blocks.energy(at).correlation() >= 0.5
}

// Whether the blocks from `first` up to `end` last half a second, each has sides that are alike,
// and they aren't all silent.
pub spec fn is_alike_half_second(blocks: Blocks, first: Int, end: Int) -> Bool {
  0 <= first < end <= blocks.count()
    and F64(end - first) * blocks.block_seconds >= 0.5
    and (every at in first..end { are_alike(blocks, at) })
    and any at in first..end { not blocks.energy(at).is_silent() }
}

pub spec fn is_in_alike_sound(blocks: Blocks, at: Int) -> Bool {
  opaque
  any first in 0..at + 1 {
    any end in at + 1..blocks.count() + 1 { is_alike_half_second(blocks, first, end) }
  }
}

// Any alike half second that meets a run lies inside it, since the blocks on both sides aren't
// alike.
proof fn run_is_enough(blocks: Blocks, start: Int, stop: Int, at: Int, alike: Int) {
  require 0 <= start <= at < stop <= blocks.count() and alike <= stop
  require not are_alike(blocks, start - 1) and not are_alike(blocks, stop)
  require every first in start..stop + 1 {
    every end in first..stop + 1 {
      if (every each in first..end { are_alike(blocks, each) }) { end - first <= alike }
    }
  }

  claim if is_in_alike_sound(blocks, at) {
    blocks.seconds(alike) >= shortest_alike
      and any each in start..stop { not blocks.energy(each).is_silent() }
  }

  prove every first in 0..at + 1 {
    every end in at + 1..blocks.count() + 1 {
      if is_alike_half_second(blocks, first, end) {
        start <= first and end <= stop and end - first <= alike
      }
    }
  }

  prove every least in 1..alike + 1 {
    if blocks.seconds(least) >= 0.5 { blocks.seconds(alike) >= shortest_alike }
  }
}

// Returns each run of blocks in which all the sound has sides that are alike, if that lasts.
// Silence never ends a run, and it counts toward one if its sides are alike too, as in a fading
// note.
pub fn alike_runs(blocks: Blocks) -> List<Run> {
  claim are_in_order(result)
  claim every at in 0..blocks.count() {
    if is_in_alike_sound(blocks, at) { is_in_any(at, result) }
  }

  var runs = List<Run>(), start = 0, alike = 0, has_sound = false
  for at in 0..blocks.count() + 1 {
    invariant 0 <= start <= at and (at <= blocks.count() or start == at)

    // The block before the run isn't alike, so no alike half second can reach past its start.
    invariant not are_alike(blocks, start - 1)
    invariant are_in_order(runs) and every run in runs { run.end <= start }
    invariant every each in 0..min(start, blocks.count()) {
      if is_in_alike_sound(blocks, each) { is_in_any(each, runs) }
    }

    // The run that's under way has as many alike blocks as any unbroken row of them, and its sound.
    invariant 0 <= alike <= at and every first in start..at + 1 {
      every end in first..at + 1 {
        if (every each in first..end { are_alike(blocks, each) }) { end - first <= alike }
      }
    }

    invariant if has_sound {
      start < at
    } else {
      every each in start..min(at, blocks.count()) { blocks.energy(each).is_silent() }
    }

    if at < blocks.count() {
      energy = blocks.energy(at)
      is_alike = energy.correlation() >= strong_correlation
      if is_alike or energy.is_silent() {
        alike += Int(is_alike)
        has_sound = has_sound or not energy.is_silent()
        continue
      }
    }

    prove every each in start..at {
      if is_in_alike_sound(blocks, each) { has_sound and blocks.seconds(alike) >= shortest_alike }
    } by {
      run_is_enough(blocks, start, at, each, alike)
    }

    if has_sound and blocks.seconds(alike) >= shortest_alike {
      runs.push(Run { first: start, end: at })
    }

    (start, alike, has_sound) = (at + 1, 0, false)
  }

  runs
}

fn may_be_flipped(energy: Energy) -> Bool {
  energy.is_silent() or (energy.cross < 0.0 and energy.correlation() <= -weak_correlation)
}

// Whether a run that looks flipped lasts long enough to be reported. It may go on in a neighboring
// stretch, as the faint end of a loud moment does.
fn lasts(run: Run, blocks: Blocks) -> Bool {
  var whole = run
  while whole.first > 0
      and blocks.seconds(run.first - whole.first) < shortest_flipped
      and may_be_flipped(blocks.energy(whole.first - 1)) {
    whole.first -= 1
  }

  while whole.end < blocks.count()
      and blocks.seconds(whole.end - run.end) < shortest_flipped
      and may_be_flipped(blocks.energy(whole.end)) {
    whole.end += 1
  }

  blocks.sound_seconds(whole) >= shortest_flipped
}

// Returns each run of `part` in which all the sound looks flipped, if that lasts and is clear as a
// whole. Silence neither ends a run nor counts toward one.
pub fn flipped_runs(blocks: Blocks, part: Run) -> List<Run> {
  var runs = List<Run>(), first = part.first
  for at in part.first..part.end + 1 {
    if at < part.end and may_be_flipped(blocks.energy(at)) { continue }

    run = Run { first, end: at }
    first = at + 1
    if run.first < run.end
        and blocks.sound(run).0.correlation() <= -strong_correlation
        and lasts(run, blocks) {
      runs.push(run)
    }
  }

  runs
}

// Returns the seconds of sound in `part` whose sides aren't alike.
pub fn unalike_seconds(blocks: Blocks, part: Run) -> F64 {
  count = blocks.list(part).count(
    block => not block.energy.is_silent() and block.energy.correlation() < strong_correlation
  )
  blocks.seconds(count)
}
