// Divides a recording into stretches, and gives each one a finding.
import parallel
import ./blocks { Blocks }
import ./bursts
import ./changes { Point }
import ./diagnosis { Context, Evidence, Fault, Finding, seconds_for_levels }
import ./dropouts { are_harmless }
import ./measure { Energy }
import ./moments { Moments }
import ./passage { Kind, Passage, evidence_in, have_no_dropouts, long_pause }
import ./polarity
import ./runs { Piece, Run }
import ./stretch { Stretch }
import ./swells

// These are in seconds.
const long_solo = 10.0
const mirror_distance = 10.0
const longest_lone_sound = 2.0
const longest_padded = 2.0  // A longer passage has a second of sound beside any moment.

// Passages whose balance differs by fewer decibels share one correction.
const balance_tolerance = 4.0

// Speech has this many times the power of the noise in its pauses, at least, which is 10 dB.
const pause_ratio = 10.0

// A loud solo has this many times the power of the sound around it, which is 6 dB.
const loud_solo_ratio = 4.0

fn is_wide(passage: Passage) -> Bool { passage.suspect() == :sum_difference }

fn is_decodable(passage: Passage) -> Bool {
  diagnosis.judge(passage.evidence, Context {}, []) == :certain(:sum_difference)
}

fn total_energy(passages: [Passage]) -> Energy {
  measure.total(passages.map(each => each.energy()))
}

// Silent blocks are dropped here, so that they're never evidence of anything.
fn steady_passages(blocks: Blocks, points: [Point], part: Run) -> List<Passage> {
  claim have_no_dropouts(result)

  runs = changes.steady_runs(points, part)
  parallel.filled_by(runs.size, index => {
    run = runs[index]
    counted = evidence_in(run, index, runs.size, part, blocks)
    var energy = Energy {}, sounding = 0, kind = Kind.edge
    for at in run.first..run.end {
      if points[at].is_silent() { continue }
      sounding += 1
      if not (counted.first <= at < counted.end) { continue }
      energy.add(blocks.energy(at))
      kind = :sound
    }

    Passage { run, kind, evidence: Evidence { energy, seconds: blocks.seconds(sounding) } }
  })
}

// Where the image never settles, the restless part is judged as a whole.
fn join_brief(passages: [Passage]) -> List<Passage> {
  claim if have_no_dropouts(passages) { have_no_dropouts(result) }

  var groups = List<Passage>()
  for at, passage in passages {
    if at > 0 and passages[at - 1].is_brief() and passage.is_brief() {
      groups[groups.size - 1].absorb(passage)
    } else {
      groups.push(passage)
    }
  }

  groups
}

// Whether one repair, or none, suits both. A passage that's too short to be judged by its levels
// goes with its neighbor, or each panned note would leave a hole in a long repair.
fn need_same_repair(a: Passage, b: Passage) -> Bool {
  suspects = (a.suspect(), b.suspect())
  (some(one), some(other)) = suspects else return suspects.0 == suspects.1
  if diagnosis.are_opposite_speakers(a.evidence, b.evidence) { return false }

  is_either_short = a.seconds() < one.seconds_needed or b.seconds() < other.seconds_needed
  if one.has_flip and other.has_flip and is_either_short { return true }
  if one != other { return false }

  lean_same_way = (a.energy().balance() > 0.0) == (b.energy().balance() > 0.0)
  is_close = (a.energy().balance() - b.energy().balance()).abs() < balance_tolerance
  match one {
    :flipped | :sum_difference => true
    :dead_side => lean_same_way
    :uneven | :flipped_and_uneven => lean_same_way and (is_close or is_either_short)
  }
}

// The lowest and highest balances among a group's passages that may get a gain. Short ones only
// count together, once they add up to enough sound to be judged, and until then they're `pending`.
type Spread {
  lowest: F64 = F64.infinity(),
  highest: F64 = -F64.infinity(),
  pending: Evidence = Evidence {},
}

fn Spread.including(self, passage: Passage) -> Spread {
  if passage.suspect() is none | :dead_side | :sum_difference { return self }

  var evidence = passage.evidence
  if evidence.seconds < seconds_for_levels { evidence.add(@pending) }
  if evidence.seconds < seconds_for_levels { return Spread { ..self, pending: evidence } }

  balance = evidence.energy.balance()
  Spread { lowest: min(@lowest, balance), highest: max(@highest, balance) }
}

// Whether the levels would be about right throughout, if they were set by the group's totals.
fn Spread.is_suited_by(self, total: Energy) -> Bool {
  (middle, tolerance) = if diagnosis.suspect(total) == :flipped {
    (0.0, diagnosis.uneven_gap)
  } else {
    (total.balance(), balance_tolerance)
  }

  @highest < @lowest or (middle - tolerance < @lowest and @highest < middle + tolerance)
}

// Joins each passage to the one before it, if those two belong together. Small steps can add up to
// any gap, so a group also ends where one gain would no longer suit all of it.
fn join_under_one_gain(
  passages: [Passage],
  belong_together: fn(Passage, Passage) -> Bool,
) -> List<Passage> {
  claim if have_no_dropouts(passages) { have_no_dropouts(result) }

  var groups = List<Passage>(), spread = Spread {}
  for at, passage in passages {
    if at > 0 and belong_together(passages[at - 1], passage) {
      var group = copy groups[groups.size - 1]
      group.absorb(passage)
      spread = spread.including(passage)
      if spread.is_suited_by(group.energy()) {
        groups[groups.size - 1] = group
        continue
      }
    }

    groups.push(passage)
    spread = Spread {}.including(passage)
  }

  groups
}

// Returns where a run of sum and difference that starts at `first` ends. An off-center solo looks
// like a weak right side there, so what looks like that between two such passages is in the run.
fn end_of_sum_difference(passages: [Passage], first: Size) -> Size {
  var end = first + 1
  if passages[first].suspect() != :sum_difference { return end }

  for at in first + 1..passages.size {
    passage = passages[at]
    fault = passage.suspect()
    may_be_solo = fault?.has_level_gap == true
      and passage.energy().balance() > 0.0
      and passage.seconds() < long_solo
    if fault == :sum_difference { end = at + 1 } else if not may_be_solo { break }
  }

  end
}

// Whether a run that may be sum and difference is better explained by what would be its solos.
fn is_outweighed(whole: Passage, members: [Passage]) -> Bool {
  wide = total_energy(members.filter(each => is_wide(each)))
  solos =
    total_energy(members.filter(each => not is_wide(each) and each.seconds() >= seconds_for_levels))
  whole.suspect()?.has_level_gap == true
    or (not is_decodable(whole) and solos.level(:left) > loud_solo_ratio * wide.level(:left))
}

// Whether a passage is a take of its own, and not just the noise in a pause of sound whose levels
// are `gap` apart.
fn is_own_take(passage: Passage, gap: F64, blocks: Blocks) -> Bool {
  if not is_wide(passage) or passage.seconds() < long_pause { return false }

  lean = passage.energy().balance()
  lean < diagnosis.uneven_gap
    or (lean - gap).abs() >= balance_tolerance
    or (is_decodable(passage) and not swells.find(blocks, passage.run).is_empty())
}

// Returns the members of a group that shares one gain, with any takes of their own set apart. The
// rest is still judged together.
fn split_at_takes(members: [Passage], blocks: Blocks) -> List<Passage> {
  claim if have_no_dropouts(members) { have_no_dropouts(result) }

  gap = total_energy(members.filter(each => not is_wide(each))).balance()
  is_apart = members.map(each => is_own_take(each, gap, blocks))
  var rest = Evidence {}
  for at, member in members {
    if not is_apart[at] { rest.add(member.evidence) }
  }

  var pieces = List<Passage>()
  for at, member in members {
    if is_apart[at] {
      pieces.push(member)
    } else if at == 0 or is_apart[at - 1] {
      pieces.push(Passage { ..member, evidence: rest })
    } else {
      pieces[pieces.size - 1].run.end = member.run.end
    }
  }

  pieces
}

fn join_sum_difference(passages: [Passage], blocks: Blocks) -> List<Passage> {
  claim if have_no_dropouts(passages) { have_no_dropouts(result) }

  var groups = List<Passage>(), first: Size = 0
  while first < passages.size {
    end = end_of_sum_difference(passages, first)
    var whole = passages[first]
    for later in passages[first + 1..end] { whole.absorb(later) }

    if end == first + 1 or not is_outweighed(whole, passages[first..end]) {
      groups.push(whole)
      first = end
      continue
    }

    for group in join_under_one_gain(passages[first..end], (_, _) => true) {
      count = passages[first..end].partition_point(each => each.run.first < group.run.end)
      groups += split_at_takes(passages[first..first + count], blocks)
      first += count
    }
  }

  groups
}

fn settled_passages(blocks: Blocks, points: [Point], part: Run) -> List<Passage> {
  join_brief(steady_passages(blocks, points, part))
}

// `passages` divide up the sound in `part`.
fn moments_in(passages: [Passage], at: Size, part: Run, blocks: Blocks) -> Moments? {
  moments.find(blocks, evidence_in(passages[at].run, at, passages.size, part, blocks))
}

// Whether a passage is a word in a noisy pause of its neighbor, which has the same fault.
fn is_word_in_pause(passage: Passage, found: Moments, neighbor: read Passage?) -> Bool {
  speech = neighbor else return false
  found.is_noise
    and speech.suspect() is not none
    and need_same_repair(speech, passage)
    and speech.energy().louder_level() > pause_ratio * found.around.energy.louder_level()
}

// Leaves the loud moments out of each passage's evidence, so that none joins it to a neighbor.
fn without_moments(passages: [Passage], part: Run, blocks: Blocks) -> List<Passage> {
  claim if have_no_dropouts(passages) { have_no_dropouts(result) }

  parallel.filled_by(passages.size, at => {
    passage = passages[at]
    found = moments_in(passages, at, part, blocks) else return passage
    is_word = [at - 1, at + 1].any(near => is_word_in_pause(passage, found, passages.get(near)))
    if is_word { passage } else { Passage { ..passage, evidence: found.around } }
  })
}

// Beside a flipped moment, there may be too little healthy sound to judge without it. That sound
// then mustn't make up the second that a sure flip needs.
fn unpadded(passage: Passage, blocks: Blocks) -> Passage {
  if passage.seconds() >= longest_padded or passage.suspect()?.has_flip != true { return passage }

  seconds = min(passage.seconds(), polarity.unalike_seconds(blocks, passage.run))
  Passage { ..passage, evidence: Evidence { ..passage.evidence, seconds } }
}

// A moment is only set apart if it decides its whole group, or it would be a needless hole.
fn grouped_by_repair(settled: [Passage], part: Run, blocks: Blocks) -> List<Passage> {
  claim if have_no_dropouts(settled) { have_no_dropouts(result) }

  joined = join_under_one_gain(without_moments(settled, part, blocks), need_same_repair)
  groups = join_sum_difference(joined, blocks)
  parallel.filled_by(groups.size, at => {
    found = moments_in(groups, at, part, blocks) else return unpadded(groups[at], blocks)
    Passage { ..groups[at], evidence: found.around, moments: found.runs }
  })
}

// Each dropout is a passage, and the rest of `whole` is divided up without them.
fn passages_around(found: [Passage], blocks: Blocks, points: [Point], whole: Run) -> List<Passage> {
  proved require are_harmless(found, blocks)
  claim are_harmless(result, blocks)

  between = parallel.filled_by(found.size + 1, at => {
    part = Run {
      first: found.get(at - 1)?.run.end else whole.first,
      end: found.get(at)?.run.first else whole.end,
    }

    grouped_by_repair(settled_passages(blocks, points, part), part, blocks)
  })

  var passages = List<Passage>()
  for at, dropout in found {
    passages.extend(between[at])
    passages.push(dropout)
  }

  passages + between[found.size]
}

// A passage can look dead by its totals, and still have healthy blocks. The first search may have
// missed it by going by other noise, or by a loud moment, so it's searched again by itself.
fn searched_again(passage: Passage, blocks: Blocks, points: [Point]) -> List<Passage> {
  claim if are_harmless([passage], blocks) { are_harmless(result, blocks) }

  if passage.kind == :dropout
      or passage.is_brief()
      or not diagnosis.has_dead_side(passage.energy()) {
    return [passage]
  }

  around = blocks.cut_sound(passage.run, passage.moments)
    .filter_map(piece => if piece.is_inside { none } else { piece.run })
  found = dropouts.find(blocks, around)
  if found.is_empty() { return [passage] }
  passages_around(found, blocks, points, passage.run)
}

// Returns one of the passages, in pieces if it's a dropout that has long pauses.
fn split_at_pauses(passages: [Passage], at: Size, blocks: Blocks) -> List<Passage> {
  claim if are_harmless(passages, blocks) { are_harmless(result, blocks) }
  claim every piece in result { dropouts.spares_long_pauses(piece, blocks) }

  dropout = passages[at]
  if dropout.kind != :dropout { return [dropout] }

  var around = dropout.run
  for neighbor in passages[max(at - 1, 0)..min(at + 2, passages.size)] {
    if neighbor.kind != :dropout or neighbor.weaker_side() != dropout.weaker_side() { continue }
    around = Run {
      first: min(around.first, neighbor.run.first),
      end: max(around.end, neighbor.run.end),
    }
  }

  dropouts.split_at_pauses(dropout, around, blocks)
}

fn looks_healthy(passage: Passage) -> Bool {
  passage.kind is :sound | :edge | :even_pause and passage.suspect() is none
}

// An even pause or an edge is one passage with any healthy sound beside it.
fn join_even_pauses(passages: [Passage]) -> List<Passage> {
  claim every group in result {
    if group.kind == :dropout {
      any passage in passages { identical(passage, group) }
    }
  }

  var groups = List<Passage>()
  for at, passage in passages {
    invariant if at > 0 {
      groups.size > 0
        and (groups[groups.size - 1].kind == :dropout) == (passages[at - 1].kind == :dropout)
    }

    belongs = at > 0
      and looks_healthy(passages[at - 1])
      and looks_healthy(passage)
      and not (passages[at - 1].kind.has_evidence and passage.kind.has_evidence)
    if belongs { groups[groups.size - 1].absorb(passage) } else { groups.push(passage) }
  }

  groups
}

fn find_passages(blocks: Blocks) -> List<Passage> {
  claim are_harmless(result, blocks)
  claim every passage in result { dropouts.spares_long_pauses(passage, blocks) }

  points = changes.points_of(blocks)
  rough = settled_passages(blocks, points, blocks.all())
  found = dropouts.find(blocks, rough.map(each => each.run))
  passages = if found.is_empty() {
    grouped_by_repair(rough, blocks.all(), blocks)
  } else {
    passages_around(found, blocks, points, blocks.all())
  }

  searched = passages.flat_map(passage => searched_again(passage, blocks, points))
  pieces = parallel.filled_by(searched.size, at => split_at_pauses(searched, at, blocks))
  join_even_pauses(pieces.flatten())
}

// Whether the sound moves from one side to the other between two passages.
fn take_turns(one: Passage, other: Passage) -> Bool {
  may_be_speakers = one.kind != :pause and other.kind != :pause
  diagnosis.are_mirror_images(one.evidence, other.evidence)
    or (may_be_speakers and diagnosis.are_opposite_speakers(one.evidence, other.evidence))
}

// Returns whether each passage takes turns with one that's close by.
fn find_turns(passages: [Passage], blocks: Blocks) -> List<Bool> {
  var turns = List.filled(passages.size, false)
  for at, passage in passages {
    for later in at + 1..passages.size {
      if blocks.seconds(passages[later].run.first - passage.run.end) > mirror_distance { break }
      if take_turns(passage, passages[later]) { (turns[at], turns[later]) = (true, true) }
    }
  }

  turns
}

// Returns the parts of a passage that its long pauses leave.
fn split_at_silences(whole: Run, blocks: Blocks) -> List<Run> {
  claim every part in result {
    whole.first <= part.first and (part.end <= whole.end or part.end <= part.first)
  }

  var parts = List<Run>(), part = Run { first: whole.first, end: whole.first }
  for at in whole.first..whole.end {
    if blocks.energy(at).is_silent() { continue }
    if blocks.seconds(at - part.end) >= long_pause {
      parts.push(part)
      part.first = at
    }

    part.end = at + 1
  }

  parts + [part]
}

// What every part of one passage is judged by. `swelling` has the runs in which its sides rise and
// fall together, and `alike` has those of the recording in which they're alike.
type Case {
  passage: read Passage,
  takes_turns: Bool,
  swelling: [Run],
  alike: [Run],
  blocks: read Blocks,
  leave: [Fault],
}

// Judges a part of the passage. It shares the passage's evidence, but has its own offset.
fn Case.stretch_of(self, part: Run) -> Stretch {
  Passage { kind, evidence, .. } = @passage
  finding = match kind {
    :edge | :even_pause => Finding.healthy
    :pause => diagnosis.only_report(evidence)
    :sound | :dropout => {
      offset = @blocks.offset(@passage.weaker_side(), part)
      context = Context { is_dropout: kind == :dropout, takes_turns: @takes_turns, offset }
      diagnosis.judge(evidence, context, @leave)
    }
  }

  Stretch { first: part.first, end: part.end, finding, energy: evidence.energy }
}

// Returns `part` as one stretch, or in pieces if it's to be raised and some of it would then be a
// burst.
fn Case.split_at_bursts(self, part: Run) -> List<Stretch> {
  whole = @stretch_of(part)
  :certain(fault) = whole.finding else return [whole]
  if not fault.has_level_gap { return [whole] }

  doubted = Stretch { ..whole, finding: :uncertain(fault, :burst) }
  part.cut(bursts.find(@blocks, part, whole.energy)).map(piece => {
    if piece.is_inside { doubted.moved_to(piece.run) } else { @stretch_of(piece.run) }
  })
}

// Returns a stretch in pieces, if it's sum and difference and its sides only rise and fall together
// in some of it. `swelling` has the parts of its passage in which they do.
fn split_at_swells(stretch: Stretch, swelling: [Run]) -> List<Stretch> {
  claim every piece in result {
    identical(piece, stretch)
      or (identical(piece.energy, stretch.energy)
        and piece.finding == stretch.finding
        and piece.finding != :certain(:dead_side))
      or piece.finding is :uncertain(_, _)
  }

  if stretch.finding is not :certain(:sum_difference) | :uncertain(:sum_difference, :overruled) {
    return [stretch]
  }

  doubted = Stretch { ..stretch, finding: :uncertain(:sum_difference, :unrelated) }
  stretch.run().cut(swelling).map(piece => {
    (if piece.is_inside { stretch } else { doubted }).moved_to(piece.run)
  })
}

// Judges a short sound by itself. Whatever is wrong with it is only reported.
fn left_alone(part: Run, blocks: Blocks) -> Stretch {
  claim result.finding is not :certain(_)

  (energy, count) = blocks.sound(part)
  is_steady = diagnosis.has_dead_side(energy, is_steady: true)
    and dropouts.find(blocks, [part]).any(dropout => dropout.evidence.is_steady)
  finding = diagnosis.only_report(Evidence { energy, seconds: blocks.seconds(count), is_steady })
  Stretch { first: part.first, end: part.end, finding, energy }
}

// Whether a part that long silences have cut off from its passage is short, and healthy by itself.
fn is_lone_and_healthy(part: Run, blocks: Blocks) -> Bool {
  (energy, count) = blocks.sound(part)
  blocks.seconds(count) < longest_lone_sound and diagnosis.suspect(energy) is none
}

// Returns a stretch in pieces, with the sound in `apart` left alone.
fn set_apart(stretch: Stretch, apart: [Run], blocks: Blocks) -> List<Stretch> {
  claim every piece in result {
    if piece.finding is :certain(_) {
      identical(piece, stretch.moved_to(piece.run()))
        and Piece { run: piece.run(), is_inside: false }.is_cut_from(stretch.run(), apart)
    }
  }

  blocks.cut_sound(stretch.run(), apart).map(piece => {
    if piece.is_inside { left_alone(piece.run, blocks) } else { stretch.moved_to(piece.run) }
  })
}

// Returns a stretch in pieces, if it has short sounds whose polarity plainly isn't what was found.
fn split_by_polarity(stretch: Stretch, alike: [Run], blocks: Blocks) -> List<Stretch> {
  match stretch.finding {
    :certain(fault) | :uncertain(fault, _) if fault.has_flip => set_apart(stretch, alike, blocks)
    :healthy => set_apart(stretch, polarity.flipped_runs(blocks, stretch.run()), blocks)
    else => [stretch]
  }
}

// Returns the stretches of sound in one of the parts that the passage's long pauses leave.
fn Case.judge_part(self, part: Run, is_cut_off: Bool) -> List<Stretch> {
  // A dead side was found block by block, so no part of a dropout is healthy.
  if is_cut_off and @passage.kind != :dropout and is_lone_and_healthy(part, @blocks) {
    return split_by_polarity(left_alone(part, @blocks), @alike, @blocks)
  }

  // What's in an even pause is only noise, whatever its polarity.
  if not @passage.kind.has_evidence { return [@stretch_of(part)] }

  @blocks.cut_sound(part, @passage.moments)
    .flat_map(piece => {
      if piece.is_inside { [left_alone(piece.run, @blocks)] } else { @split_at_bursts(piece.run) }
    })
    .flat_map(stretch => split_at_swells(stretch, @swelling))
    .flat_map(stretch => split_by_polarity(stretch, @alike, @blocks))
}

// Returns the stretches of sound in the passages, in order.
fn judge(passages: [Passage], blocks: Blocks, leave: [Fault]) -> List<Stretch> {
  (turns, alike) = (find_turns(passages, blocks), polarity.alike_runs(blocks))
  parallel
    .filled_by(passages.size, at => {
      passage = passages[at]
      may_be_decoded =
        diagnosis.suspect(passage.energy(), passage.evidence.is_steady) == :sum_difference
      swelling = if may_be_decoded { swells.find(blocks, passage.run) } else { [] }
      case = Case { passage, takes_turns: turns[at], swelling, alike, blocks, leave }
      parts = split_at_silences(passage.run, blocks)
      parallel.map(parts, part => case.judge_part(part, parts.size > 1)).flatten()
    })
    .flatten()
}

// Fills the gaps between stretches of sound, up to `count` blocks.
fn with_silences(sounding: [Stretch], count: Size) -> List<Stretch> {
  claim every stretch in result {
    stretch.finding == :silent or any sound in sounding { identical(sound, stretch) }
  }

  var stretches = List<Stretch>(), covered: Size = 0
  for stretch in sounding {
    if covered < stretch.first {
      stretches.push(Stretch { first: covered, end: stretch.first, finding: :silent })
    }

    stretches.push(stretch)
    covered = stretch.end
  }

  if covered < count {
    stretches.push(Stretch { first: covered, end: count, finding: :silent })
  }

  stretches
}

// Whether a sure finding fits the energy that its repair is worked out from.
spec fn is_justified(stretch: Stretch, leave: [Fault]) -> Bool {
  :certain(fault) = stretch.finding else return true
  not stretch.energy.is_silent()
    and not leave.has(fault)
    and (fault != :dead_side or stretch.energy.balance().abs() >= 20.0)
}

spec fn spares_healthy_sound(stretch: Stretch, blocks: Blocks) -> Bool {
  stretch.finding != :certain(:dead_side)
    or dropouts.has_nothing_healthy(blocks, stretch.first, stretch.end)
}

spec fn spares_long_pauses(stretch: Stretch, blocks: Blocks) -> Bool {
  stretch.finding != :certain(:dead_side)
    or dropouts.has_no_long_pause(blocks, stretch.energy.weaker_side(), stretch.first, stretch.end)
}

spec fn spares_alike_sound(stretch: Stretch, blocks: Blocks) -> Bool {
  :certain(fault) = stretch.finding else return true
  not fault.has_flip
    or every at in stretch.first..stretch.end { not polarity.is_in_alike_sound(blocks, at) }
}

// Returns stretches that cover all the blocks, in order.
pub fn find_stretches(blocks: Blocks, leave: [Fault]) -> List<Stretch> {
  claim every stretch in result { is_justified(stretch, leave) }

  // No healthy block is replaced as dead, however brief it is and whatever is around it.
  claim every stretch in result { spares_healthy_sound(stretch, blocks) }

  // Nor is a side replaced through 2 s in which it's never 10 dB down, whatever it has then.
  claim every stretch in result { spares_long_pauses(stretch, blocks) }

  // No part of half a second whose sides are alike is inverted.
  claim every stretch in result { spares_alike_sound(stretch, blocks) }

  passages = find_passages(blocks)
  with_silences(judge(passages, blocks, leave), blocks.count())
}
