// The steps to the claim that no dropout takes in a healthy block.
part of dropouts

spec fn is_harmless(run: Run, blocks: Blocks) -> Bool {
  has_nothing_healthy(blocks, run.first, run.end)
}

spec fn are_all_harmless(dropouts: [Passage], blocks: Blocks) -> Bool {
  every dropout in dropouts { is_harmless(dropout.run, blocks) }
}

// Whether no dropout among the passages has a healthy block.
pub spec fn are_harmless(passages: [Passage], blocks: Blocks) -> Bool {
  every passage in passages {
    if passage.kind == :dropout { is_harmless(passage.run, blocks) }
  }
}

spec fn is_weak_level(blocks: Blocks, side: Side, level: F64) -> Bool {
  any at in 0..blocks.count() {
    is_weak(side, blocks.energy(at)) and identical(level, blocks.energy(at).level(side))
  }
}

// Whether a floor was taken from blocks in which its side is weak.
spec fn Floor.is_measured(self, blocks: Blocks) -> Bool {
  opaque
  @share <= 0.1 and is_weak_level(blocks, @side, @level)
}

proof fn healthy_sound_strays(floor: Floor, blocks: Blocks, at: Int) {
  require floor.is_measured(blocks)
  claim if is_healthy(blocks, at) {
    0 <= at < blocks.count()
      and floor.state(blocks.energy(at)) == :stray
      and is_playing(floor.side, blocks.energy(at))
  }

  unfold is_healthy(blocks, at)
  if is_healthy(blocks, at) { prove floor.share * leak_ratio <= 0.4 }
}

proof fn run_is_covered(
  floor: Floor,
  blocks: Blocks,
  from: Int,
  limits: Run,
  first: Int,
  last: Int,
  part: Run,
) {
  require first <= from <= last, first <= part.first, part.end - 1 <= last
  require every at in limits.first..limits.end {
    if limits.first <= from < limits.end
        and from < at
        and floor.is_dead_in(blocks, from + 1, at + 1) {
      at <= last
    }
  }

  require every at in limits.first..limits.end {
    if limits.first <= from < limits.end and at < from and floor.is_dead_in(blocks, at, from) {
      first <= at
    }
  }

  require every at in first + 1..part.first { not floor.is_dead_at(blocks, at) }
  require every at in part.end..last { not floor.is_dead_at(blocks, at) }
  claim floor.is_covered(blocks, from, limits, part.first, part.end)

  prove every start in limits.first..from + 1 {
    every stop in from + 1..limits.end + 1 {
      if stop - start > 1 and floor.is_dead_in(blocks, start, stop) {
        part.first <= start + 1 and stop - 1 <= part.end
      }
    }
  } by {
    prove floor.is_dead_in(blocks, start, from) and floor.is_dead_in(blocks, from + 1, stop - 1 + 1)
  }
}

// Whether a passage isn't a dropout, or else has no long pause.
pub spec fn is_split_at_pauses(passage: Passage, blocks: Blocks) -> Bool {
  passage.kind != :dropout
    or has_no_long_pause(blocks, passage.weaker_side(), passage.run.first, passage.run.end)
}

spec fn starts_no_long_pause(blocks: Blocks, dropout: Passage, first: Int, end: Int) -> Bool {
  every start in first..end {
    every stop in start + 1..dropout.run.end + 1 {
      not is_long_pause(blocks, dropout.weaker_side(), start, stop)
    }
  }
}

// A pause ends where the side is weak, or with its dropout. So none that's long starts there, or in
// a pause that's short or silent.
proof fn pause_ends(blocks: Blocks, dropout: Passage, pause: Run, whole: Run) {
  require whole.first <= pause.first <= pause.end <= whole.end
  require pause.end >= dropout.run.end or is_down(blocks, dropout.weaker_side(), pause.end)
  claim starts_no_long_pause(blocks, dropout, pause.end, pause.end + 1)
  claim if blocks.seconds(whole.end - whole.first) < 2.0
      or every at in whole.first..whole.end { not has_sound(blocks, at) } {
    starts_no_long_pause(blocks, dropout, pause.first, pause.end)
  }

  if blocks.seconds(whole.end - whole.first) < 2.0 {
    prove every start in pause.first..pause.end {
      every stop in start + 1..pause.end + 1 { not (blocks.seconds(stop - start) >= 2.0) }
    } by {
      shorter_is_short(stop - start, whole.end - whole.first, blocks)
    }
  }
}

proof fn shorter_is_short(count: Int, longer: Size, blocks: Blocks) {
  require 0 < count <= longer, blocks.seconds(longer) < 2.0
  claim not (blocks.seconds(count) >= 2.0)
}
