// Judges each passage, and cuts it into stretches wherever its finding doesn't hold throughout.
import parallel
import ./blocks { Blocks }
import ./bursts
import ./diagnosis { Context, Fault, Finding }
import ./dropouts { are_harmless, is_split_at_pauses }
import ./passage { Passage, long_pause }
import ./polarity
import ./runs { Run, are_in_order, is_in_any }
import ./short_sounds { is_lone_and_healthy, left_alone, split_by_polarity }
import ./stretch { Stretch }
import ./stretch_rules {
  is_justified, spares_alike_sound, spares_healthy_sound, spares_long_pauses,
}
import ./swells

const mirror_distance = 10.0  // in seconds

// Whether the sound moves from one side to the other between two passages.
fn take_turns(one: Passage, other: Passage) -> Bool {
  may_be_speakers = one.kind != :pause and other.kind != :pause
  diagnosis.are_mirror_images(one.evidence, other.evidence)
    or (may_be_speakers and diagnosis.are_opposite_speakers(one.evidence, other.evidence))
}

// Returns whether each passage takes turns with one that's close by.
fn find_turns(passages: [Passage], blocks: Blocks) -> List<Bool> {
  var turns = List.filled(passages.size, false)
  for at, passage in passages {
    for later in at + 1..passages.size {
      if blocks.seconds(passages[later].run.first - passage.run.end) > mirror_distance { break }
      if take_turns(passage, passages[later]) { (turns[at], turns[later]) = (true, true) }
    }
  }

  turns
}

// Returns the parts of a passage that its long pauses leave.
fn split_at_silences(whole: Run, blocks: Blocks) -> List<Run> {
  claim every part in result {
    whole.first <= part.first and (part.end <= whole.end or part.end <= part.first)
  }

  var parts = List<Run>(), part = Run { first: whole.first, end: whole.first }
  for at in whole.first..whole.end {
    if blocks.energy(at).is_silent() { continue }
    if blocks.seconds(at - part.end) >= long_pause {
      parts.push(part)
      part.first = at
    }

    part.end = at + 1
  }

  parts + [part]
}

// What every part of one passage is judged by. `swelling` has the runs in which its sides rise and
// fall together, and `alike` has those of the recording in which they're alike.
type Case {
  passage: read Passage,
  takes_turns: Bool,
  swelling: [Run],
  alike: [Run],
  blocks: read Blocks,
  leave: [Fault],
}

// Whether a stretch's finding fits its energy, and a sure dead one lies in `part` of a dropout.
spec fn Case.allows(self, stretch: Stretch, part: Run) -> Bool {
  is_justified(stretch, @leave)
    and if stretch.finding == :certain(:dead_side) {
      @passage.kind == :dropout
        and identical(stretch.energy, @passage.energy())
        and part.first <= stretch.first
        and stretch.end <= max(part.end, stretch.first)
    }
}

// Whether no block of a stretch is both inverted and among the alike ones.
spec fn Case.spares_alike_runs(self, stretch: Stretch) -> Bool {
  :certain(fault) = stretch.finding else return true
  not fault.has_flip or every at in stretch.first..stretch.end {
    not (are_in_order(@alike) and is_in_any(at, @alike))
  }
}

// Judges a part of the passage. It shares the passage's evidence, but has its own offset.
fn Case.stretch_of(self, part: Run) -> Stretch {
  claim @allows(result, part)

  Passage { kind, evidence, .. } = @passage
  finding = match kind {
    :edge | :even_pause => Finding.healthy
    :pause => diagnosis.only_report(evidence)
    :sound | :dropout => {
      offset = @blocks.offset(@passage.weaker_side(), part)
      context = Context { is_dropout: kind == :dropout, takes_turns: @takes_turns, offset }
      diagnosis.judge(evidence, context, @leave)
    }
  }

  Stretch { first: part.first, end: part.end, finding, energy: evidence.energy }
}

// Returns `part` as one stretch, or in pieces if it's to be raised and some of it would then be a
// burst.
fn Case.split_at_bursts(self, part: Run) -> List<Stretch> {
  claim every piece in result { @allows(piece, part) }

  whole = @stretch_of(part)
  :certain(fault) = whole.finding else return [whole]
  if not fault.has_level_gap { return [whole] }

  doubted = Stretch { ..whole, finding: :uncertain(fault, :burst) }
  part.cut(bursts.find(@blocks, part, whole.energy)).map(piece => {
    if piece.is_inside { doubted.moved_to(piece.run) } else { @stretch_of(piece.run) }
  })
}

// Returns a stretch in pieces, if it's sum and difference and its sides only rise and fall together
// in some of it. `swelling` has the parts of its passage in which they do.
fn split_at_swells(stretch: Stretch, swelling: [Run]) -> List<Stretch> {
  claim every piece in result {
    identical(piece, stretch)
      or (identical(piece.energy, stretch.energy)
        and piece.finding == stretch.finding
        and piece.finding != :certain(:dead_side))
      or piece.finding is :uncertain(_, _)
  }

  if stretch.finding is not :certain(:sum_difference) | :uncertain(:sum_difference, :overruled) {
    return [stretch]
  }

  doubted = Stretch { ..stretch, finding: :uncertain(:sum_difference, :unrelated) }
  stretch.run().cut(swelling).map(piece => {
    (if piece.is_inside { stretch } else { doubted }).moved_to(piece.run)
  })
}

// Returns the stretches of sound in one of the parts that the passage's long pauses leave. It's
// cut at its loud moments, at its bursts, where it doesn't swell, and last by its polarity.
fn Case.judge_part(self, part: Run, is_cut_off: Bool) -> List<Stretch> {
  claim every stretch in result { @allows(stretch, part) and @spares_alike_runs(stretch) }

  // A dead side was found block by block, so no part of a dropout is healthy.
  if is_cut_off and @passage.kind != :dropout and is_lone_and_healthy(part, @blocks) {
    return split_by_polarity(left_alone(part, @blocks), @alike, @blocks)
  }

  // What's in an even pause is only noise, whatever its polarity.
  if not @passage.kind.has_evidence { return [@stretch_of(part)] }

  judged = @blocks.cut_sound(part, @passage.moments).flat_map(piece => {
    if piece.is_inside { [left_alone(piece.run, @blocks)] } else { @split_at_bursts(piece.run) }
  })

  prove every stretch in judged { @allows(stretch, part) }
  pieces = judged.flat_map(stretch => split_at_swells(stretch, @swelling))
  prove every stretch in pieces { @allows(stretch, part) }
  pieces.flat_map(stretch => split_by_polarity(stretch, @alike, @blocks))
}

fn Case.judge(self) -> List<Stretch> {
  claim every stretch in result {
    @allows(stretch, @passage.run) and @spares_alike_runs(stretch)
  }

  parts = split_at_silences(@passage.run, @blocks)
  parallel.map(parts, part => @judge_part(part, parts.size > 1)).flatten()
}

// Returns the stretches of sound in the passages, in order.
pub fn judge(passages: [Passage], blocks: Blocks, leave: [Fault]) -> List<Stretch> {
  proved require are_harmless(passages, blocks)
  proved require every passage in passages { is_split_at_pauses(passage, blocks) }
  claim every stretch in result { is_justified(stretch, leave) }
  claim every stretch in result { spares_healthy_sound(stretch, blocks) }
  claim every stretch in result { spares_long_pauses(stretch, blocks) }
  claim every stretch in result { spares_alike_sound(stretch, blocks) }

  (turns, alike) = (find_turns(passages, blocks), polarity.alike_runs(blocks))
  judged = parallel.filled_by(passages.size, at => {
    passage = passages[at]
    fault = diagnosis.suspect(passage.energy(), passage.evidence.is_steady)
    swelling = if fault == :sum_difference { swells.find(blocks, passage.run) } else { [] }
    Case { passage, takes_turns: turns[at], swelling, alike, blocks, leave }.judge()
  })

  judged.flatten()
}
