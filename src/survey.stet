// Divides a recording into stretches, and gives each one a finding.
import parallel
import ./blocks { Blocks }
import ./bursts
import ./changes { Point }
import ./diagnosis { Evidence, Fault, Finding }
import ./dropouts { Dropout }
import ./measure { Energy, Side }
import ./moments { Moments }
import ./polarity
import ./runs { Piece, Run }
import ./stretch { Stretch }
import ./swells

// These are in seconds.
pub const long_pause = 2.0  // A pause this long is a stretch of its own.
const brief_passage = 1.0   // A shorter passage says little by itself.
const long_solo = 10.0
const mirror_distance = 10.0

// Passages whose balance differs by fewer decibels share one correction.
const balance_tolerance = 4.0

// Speech has this many times the power of the noise in its pauses, at least, which is 10 dB.
const pause_ratio = 10.0

// A loud solo has this many times the power of the sound around it, which is 6 dB.
const loud_solo_ratio = 4.0

// The blocks from `first` up to `end`, which begin and end with sound. `seconds` and `energy` leave
// out the pauses. Pieces that are judged together each have those of the whole. They also leave out
// the `moments`, which are judged by themselves.
type Passage {
  first: Size,
  end: Size,
  seconds: F64,
  energy: Energy,
  is_steady: Bool = false,
  is_dropout: Bool = false,
  moments: List<Run> = [],
}

// An even pause has no energy, and is no longer a dropout.
fn Passage.of(dropout: Dropout) -> Passage {
  Dropout { first, end, seconds, energy, is_steady, .. } = dropout
  Passage { first, end, seconds, energy, is_steady, is_dropout: energy.frames > 0 }
}

fn Passage.dead_side(self) -> Side? {
  if @is_dropout { @energy.weaker_side() } else { none }
}

fn Passage.run(self) -> Run { Run { first: @first, end: @end } }

fn Passage.evidence(self) -> Evidence {
  Evidence { energy: @energy, seconds: @seconds, is_steady: @is_steady, is_followed: @is_dropout }
}

spec fn have_no_dropouts(passages: [Passage]) -> Bool {
  every passage in passages { not passage.is_dropout }
}

// Whether no dropout among the passages has a healthy block.
spec fn are_harmless(passages: [Passage], blocks: Blocks) -> Bool {
  every passage in passages {
    if passage.is_dropout {
      dropouts.has_nothing_healthy(blocks, passage.first, passage.end)
    }
  }
}

// Whether no dropout that could be repaired has a long pause.
spec fn have_no_long_pauses(passages: [Passage], blocks: Blocks) -> Bool {
  every passage in passages {
    if passage.is_dropout and passage.seconds != 0.0 {
      dropouts.has_no_long_pause(blocks, passage.energy.weaker_side(), passage.first, passage.end)
    }
  }
}

fn Passage.is_brief(self) -> Bool { @seconds < brief_passage }

fn Passage.is_wide(self) -> Bool { diagnosis.suspect(@energy) == :sum_difference }

fn Passage.is_decodable(self) -> Bool {
  diagnosis.judge(@evidence(), []) == :certain(:sum_difference)
}

fn Passage.absorb(edit self, next: Passage) {
  @end = next.end
  @seconds += next.seconds
  @energy.add(next.energy)
  @moments.extend(next.moments)
}

fn total_energy(passages: [Passage]) -> Energy { measure.total(passages.map(each => each.energy)) }

// The block next to a dropout may be partly dead, so it isn't evidence. This returns the rest of a
// run, which is one of `count` that divide up the sound in `part`.
fn evidence_in(run: Run, index: Size, count: Size, part: Run, blocks: Blocks) -> Run {
  skips_first = part.first > 0 and index == 0
  skips_last = part.end < blocks.count() and index == count - 1
  first = run.first + Int(skips_first)
  Run { first, end: max(run.end - Int(skips_last), first) }
}

// Silent blocks are dropped here, so that they're never evidence of anything.
fn steady_passages(blocks: Blocks, points: [Point], part: Run) -> List<Passage> {
  claim have_no_dropouts(result)

  runs = changes.steady_runs(points, part)
  parallel.filled_by(runs.size, index => {
    run = runs[index]
    evidence = evidence_in(run, index, runs.size, part, blocks)
    var energy = Energy {}, sounding = 0
    for at in run.first..run.end {
      if points[at].is_silent() { continue }
      sounding += 1
      if evidence.first <= at < evidence.end { energy.add(blocks.energy(at)) }
    }

    Passage { first: run.first, end: run.end, seconds: blocks.seconds(sounding), energy }
  })
}

// Where the image never settles, the restless part is judged as a whole.
fn join_brief(passages: [Passage]) -> List<Passage> {
  claim if have_no_dropouts(passages) { have_no_dropouts(result) }

  var groups = List<Passage>()
  for at, passage in passages {
    if at > 0 and passages[at - 1].is_brief() and passage.is_brief() {
      groups[groups.size - 1].absorb(passage)
    } else {
      groups.push(passage)
    }
  }

  groups
}

// Whether one repair, or none, suits both. A passage that's too short to be judged by its levels
// goes with its neighbor, or each panned note would leave a hole in a long repair.
fn need_same_repair(a: Passage, b: Passage) -> Bool {
  suspects = (diagnosis.suspect(a.energy), diagnosis.suspect(b.energy))
  (some(one), some(other)) = suspects else return suspects.0 == suspects.1
  if diagnosis.are_opposite_speakers(a.evidence(), b.evidence()) { return false }

  is_either_short = a.seconds < one.seconds_needed or b.seconds < other.seconds_needed
  if one.has_flip and other.has_flip and is_either_short { return true }
  if one != other { return false }

  lean_same_way = (a.energy.balance() > 0.0) == (b.energy.balance() > 0.0)
  is_close = (a.energy.balance() - b.energy.balance()).abs() < balance_tolerance
  match one {
    :flipped | :sum_difference => true
    :dead_side => lean_same_way
    :uneven | :flipped_and_uneven => lean_same_way and (is_close or is_either_short)
  }
}

// The lowest and highest balances among a group's passages that may get a gain. Short ones only
// count together, once they add up to enough sound to be judged, and until then they're `pending`.
type Spread {
  lowest: F64 = F64.infinity(),
  highest: F64 = -F64.infinity(),
  pending: Energy = Energy {},
  pending_seconds: F64 = 0.0,
}

fn Spread.including(self, passage: Passage) -> Spread {
  if diagnosis.suspect(passage.energy) is none | :dead_side | :sum_difference { return self }

  var energy = passage.energy, seconds = passage.seconds
  if seconds < Fault.uneven.seconds_needed {
    energy.add(@pending)
    seconds += @pending_seconds
  }

  if seconds < Fault.uneven.seconds_needed {
    Spread { ..self, pending: energy, pending_seconds: seconds }
  } else {
    Spread { lowest: min(@lowest, energy.balance()), highest: max(@highest, energy.balance()) }
  }
}

// Whether the levels would be about right throughout, if they were set by the group's totals.
fn Spread.is_suited_by(self, total: Energy) -> Bool {
  (middle, tolerance) = if diagnosis.suspect(total) == :flipped {
    (0.0, diagnosis.uneven_gap)
  } else {
    (total.balance(), balance_tolerance)
  }

  @highest < @lowest or (middle - tolerance < @lowest and @highest < middle + tolerance)
}

// Joins each passage to the one before it, if those two belong together. Small steps can add up to
// any gap, so a group also ends where one gain would no longer suit all of it.
fn join_under_one_gain(
  passages: [Passage],
  belong_together: fn(Passage, Passage) -> Bool,
) -> List<Passage> {
  claim if have_no_dropouts(passages) { have_no_dropouts(result) }

  var groups = List<Passage>(), spread = Spread {}
  for at, passage in passages {
    if at > 0 and belong_together(passages[at - 1], passage) {
      var group = copy groups[groups.size - 1]
      group.absorb(passage)
      spread = spread.including(passage)
      if spread.is_suited_by(group.energy) {
        groups[groups.size - 1] = group
        continue
      }
    }

    groups.push(passage)
    spread = Spread {}.including(passage)
  }

  groups
}

// Returns where a run of sum and difference that starts at `first` ends. An off-center solo looks
// like a weak right side there, so what looks like that between two such passages is in the run.
fn end_of_sum_difference(passages: [Passage], first: Size) -> Size {
  var end = first + 1
  if diagnosis.suspect(passages[first].energy) != :sum_difference { return end }

  for at in first + 1..passages.size {
    passage = passages[at]
    fault = diagnosis.suspect(passage.energy)
    may_be_solo = fault?.has_level_gap == true
      and passage.energy.balance() > 0.0
      and passage.seconds < long_solo
    if fault == :sum_difference { end = at + 1 } else if not may_be_solo { break }
  }

  end
}

// Whether a run that may be sum and difference is better explained by what would be its solos.
fn is_outweighed(whole: Passage, members: [Passage]) -> Bool {
  wide = total_energy(members.filter(each => each.is_wide()))
  solos = total_energy(
    members.filter(each => not each.is_wide() and each.seconds >= Fault.uneven.seconds_needed)
  )
  diagnosis.suspect(whole.energy)?.has_level_gap == true
    or (not whole.is_decodable() and solos.level(:left) > loud_solo_ratio * wide.level(:left))
}

// Whether a passage is a take of its own, and not just the noise in a pause of sound whose levels
// are `gap` apart.
fn is_own_take(passage: Passage, gap: F64, blocks: Blocks) -> Bool {
  if not passage.is_wide() or passage.seconds < long_pause { return false }

  lean = passage.energy.balance()
  lean < diagnosis.uneven_gap
    or (lean - gap).abs() >= balance_tolerance
    or (passage.is_decodable() and not swells.find(blocks, passage.run()).is_empty())
}

// Returns the members of a group that shares one gain, with any takes of their own set apart. The
// rest is still judged together.
fn split_at_takes(members: [Passage], blocks: Blocks) -> List<Passage> {
  claim if have_no_dropouts(members) { have_no_dropouts(result) }

  gap = total_energy(members.filter(each => not each.is_wide())).balance()
  is_apart = members.map(each => is_own_take(each, gap, blocks))
  var rest = Passage { first: 0, end: 0, seconds: 0.0, energy: Energy {} }
  for at, member in members {
    if not is_apart[at] { rest.absorb(member) }
  }

  var pieces = List<Passage>()
  for at, member in members {
    if is_apart[at] {
      pieces.push(member)
    } else if at == 0 or is_apart[at - 1] {
      pieces.push(Passage { ..rest, first: member.first, end: member.end })
    } else {
      pieces[pieces.size - 1].end = member.end
    }
  }

  pieces
}

fn join_sum_difference(passages: [Passage], blocks: Blocks) -> List<Passage> {
  claim if have_no_dropouts(passages) { have_no_dropouts(result) }

  var groups = List<Passage>(), first: Size = 0
  while first < passages.size {
    end = end_of_sum_difference(passages, first)
    var whole = passages[first]
    for later in passages[first + 1..end] { whole.absorb(later) }

    if end == first + 1 or not is_outweighed(whole, passages[first..end]) {
      groups.push(whole)
      first = end
      continue
    }

    for group in join_under_one_gain(passages[first..end], (_, _) => true) {
      count = passages[first..end].partition_point(each => each.first < group.end)
      groups += split_at_takes(passages[first..first + count], blocks)
      first += count
    }
  }

  groups
}

fn settled_passages(blocks: Blocks, points: [Point], part: Run) -> List<Passage> {
  join_brief(steady_passages(blocks, points, part))
}

// `passages` divide up the sound in `part`.
fn moments_in(passages: [Passage], at: Size, part: Run, blocks: Blocks) -> Moments? {
  moments.find(blocks, evidence_in(passages[at].run(), at, passages.size, part, blocks))
}

// Whether a passage is a word in a noisy pause of its neighbor, which has the same fault.
fn is_word_in_pause(passage: Passage, found: Moments, neighbor: read Passage?) -> Bool {
  speech = neighbor else return false
  found.is_noise
    and diagnosis.suspect(speech.energy) is not none
    and need_same_repair(speech, passage)
    and speech.energy.louder_level() > pause_ratio * found.energy.louder_level()
}

// Leaves the loud moments out of each passage's evidence, so that none joins it to a neighbor.
fn without_moments(passages: [Passage], part: Run, blocks: Blocks) -> List<Passage> {
  claim if have_no_dropouts(passages) { have_no_dropouts(result) }

  parallel.filled_by(passages.size, at => {
    passage = passages[at]
    found = moments_in(passages, at, part, blocks) else return passage
    is_word = [at - 1, at + 1].any(near => is_word_in_pause(passage, found, passages.get(near)))
    if is_word {
      passage
    } else {
      Passage { ..passage, energy: found.energy, seconds: found.seconds }
    }
  })
}

// Beside a flipped moment, there may be too little healthy sound to judge without it. That sound
// then mustn't make up the second that a sure flip needs.
fn unpadded(passage: Passage, blocks: Blocks) -> Passage {
  if passage.seconds >= 2.0 * brief_passage or diagnosis.suspect(passage.energy)?.has_flip != true {
    return passage
  }

  Passage {
    ..passage,
    seconds: min(passage.seconds, polarity.unalike_seconds(blocks, passage.run())),
  }
}

// A moment is only set apart if it decides its whole group, or it would be a needless hole.
fn grouped_by_repair(settled: [Passage], part: Run, blocks: Blocks) -> List<Passage> {
  claim if have_no_dropouts(settled) { have_no_dropouts(result) }

  joined = join_under_one_gain(without_moments(settled, part, blocks), need_same_repair)
  groups = join_sum_difference(joined, blocks)
  parallel.filled_by(groups.size, at => {
    found = moments_in(groups, at, part, blocks) else return unpadded(groups[at], blocks)
    Passage { ..groups[at], energy: found.energy, seconds: found.seconds, moments: found.runs }
  })
}

// Each dropout is a passage, and the rest of `whole` is divided up without them.
fn passages_around(found: [Dropout], blocks: Blocks, points: [Point], whole: Run) -> List<Passage> {
  proved require every dropout in found {
    dropouts.has_nothing_healthy(blocks, dropout.first, dropout.end)
  }

  claim are_harmless(result, blocks)

  between = parallel.filled_by(found.size + 1, at => {
    part = Run {
      first: found.get(at - 1)?.end else whole.first,
      end: found.get(at)?.first else whole.end,
    }

    grouped_by_repair(settled_passages(blocks, points, part), part, blocks)
  })

  var passages = List<Passage>()
  for at, dropout in found {
    passages.extend(between[at])
    passages.push(Passage.of(dropout))
  }

  passages + between[found.size]
}

// A passage can look dead by its totals, and still have healthy blocks. The first search may have
// missed it by going by other noise, or by a loud moment, so it's searched again by itself.
fn searched_again(passage: Passage, blocks: Blocks, points: [Point]) -> List<Passage> {
  claim if are_harmless([passage], blocks) { are_harmless(result, blocks) }

  if passage.is_dropout or passage.is_brief() or not diagnosis.has_dead_side(passage.energy) {
    return [passage]
  }

  around = blocks.cut_sound(passage.run(), passage.moments)
    .filter_map(piece => if piece.is_inside { none } else { piece.run })
  found = dropouts.find(blocks, around)
  if found.is_empty() { return [passage] }
  passages_around(found, blocks, points, passage.run())
}

// Returns one of the passages, in pieces if it's a dropout that has long pauses.
fn split_at_pauses(passages: [Passage], at: Size, blocks: Blocks) -> List<Passage> {
  claim if are_harmless(passages, blocks) { are_harmless(result, blocks) }
  claim have_no_long_pauses(result, blocks)

  Passage { first, end, seconds, energy, is_steady, .. } = passages[at]
  side = passages[at].dead_side() else return [passages[at]]

  var around = Run { first, end }
  if passages.get(at - 1)?.dead_side() == side { around.first = passages[at - 1].first }
  if passages.get(at + 1)?.dead_side() == side { around.end = passages[at + 1].end }

  dropout = Dropout { side, first, end, seconds, energy, is_steady }
  dropouts.split_at_pauses(dropout, around, blocks).map(part => Passage.of(part))
}

fn Passage.is_healthy(self) -> Bool { not @is_dropout and diagnosis.suspect(@energy) is none }

// An even pause is one passage with any healthy sound beside it.
fn join_even_pauses(passages: [Passage]) -> List<Passage> {
  claim every group in result {
    if group.is_dropout {
      any passage in passages { identical(passage, group) }
    }
  }

  var groups = List<Passage>()
  for at, passage in passages {
    invariant if at > 0 {
      groups.size > 0 and groups[groups.size - 1].is_dropout == passages[at - 1].is_dropout
    }

    belongs = at > 0
      and passages[at - 1].is_healthy()
      and passage.is_healthy()
      and min(passages[at - 1].energy.frames, passage.energy.frames) == 0
    if belongs { groups[groups.size - 1].absorb(passage) } else { groups.push(passage) }
  }

  groups
}

fn find_passages(blocks: Blocks) -> List<Passage> {
  claim are_harmless(result, blocks)
  claim have_no_long_pauses(result, blocks)

  points = changes.points_of(blocks)
  rough = settled_passages(blocks, points, blocks.all())
  found = dropouts.find(blocks, rough.map(each => each.run()))
  passages = if found.is_empty() {
    grouped_by_repair(rough, blocks.all(), blocks)
  } else {
    passages_around(found, blocks, points, blocks.all())
  }

  searched = passages.flat_map(passage => searched_again(passage, blocks, points))
  pieces = parallel.filled_by(searched.size, at => split_at_pauses(searched, at, blocks))
  join_even_pauses(pieces.flatten())
}

fn gather_evidence(passages: [Passage], blocks: Blocks) -> List<Evidence> {
  claim result.size == passages.size
  claim every at, passage in passages {
    result[at].is_followed == passage.is_dropout
      and identical(result[at].energy, passage.energy)
      and identical(result[at].seconds, passage.seconds)
  }

  var evidence = passages.map(each => each.evidence())
  for at, passage in passages {
    for later in at + 1..passages.size {
      if blocks.seconds(passages[later].first - passage.end) > mirror_distance { break }
      if diagnosis.take_turns(evidence[at], evidence[later]) {
        evidence[at].takes_turns = true
        evidence[later].takes_turns = true
      }
    }
  }

  evidence
}

// Returns the parts of a passage that its long pauses leave.
fn split_at_silences(blocks: Blocks, passage: Passage) -> List<Run> {
  claim every part in result {
    passage.first <= part.first and (part.end <= passage.end or part.end <= part.first)
  }

  var parts = List<Run>(), part = Run { first: passage.first, end: passage.first }
  for at in passage.first..passage.end {
    if blocks.energy(at).is_silent() { continue }
    if blocks.seconds(at - part.end) >= long_pause {
      parts.push(part)
      part.first = at
    }

    part.end = at + 1
  }

  parts + [part]
}

// Judges a part of a passage. It shares the passage's evidence, but has its own offset.
fn stretch_of(part: Run, evidence: Evidence, blocks: Blocks, leave: [Fault]) -> Stretch {
  claim is_justified(result, leave)

  energy = evidence.energy

  // With no evidence, it's an even pause, or just the block in which a side cut out or came back.
  finding = if energy.frames == 0 {
    Finding.healthy
  } else {
    offset = blocks.offset(energy.weaker_side(), part)
    diagnosis.judge(Evidence { ..evidence, offset }, leave)
  }

  Stretch { first: part.first, end: part.end, finding, energy }
}

// Returns `part` as one stretch, or in pieces if it's to be raised and some of it would then be a
// burst.
fn split_at_bursts(part: Run, evidence: Evidence, blocks: Blocks, leave: [Fault]) -> List<Stretch> {
  claim every piece in result { is_justified(piece, leave) }
  claim every piece in result {
    if piece.finding == :certain(:dead_side) {
      evidence.is_followed
        and evidence.seconds != 0.0
        and identical(piece.energy, evidence.energy)
        and piece.first == part.first
        and piece.end == part.end
    }
  }

  whole = stretch_of(part, evidence, blocks, leave)
  :certain(fault) = whole.finding else return [whole]
  if not fault.has_level_gap { return [whole] }

  part.cut(bursts.find(blocks, part, whole.energy)).map(piece => if piece.is_inside {
    Stretch { ..whole.moved_to(piece.run), finding: :uncertain(fault, :burst) }
  } else {
    stretch_of(piece.run, evidence, blocks, leave)
  })
}

// Returns a stretch in pieces, if it's sum and difference and its sides only rise and fall together
// in some of it. `swelling` has the parts of its passage in which they do.
fn split_at_swells(stretch: Stretch, swelling: [Run]) -> List<Stretch> {
  claim every piece in result {
    identical(piece, stretch)
      or (identical(piece.energy, stretch.energy)
        and piece.finding == stretch.finding
        and piece.finding != :certain(:dead_side))
      or piece.finding is :uncertain(_, _)
  }

  if stretch.finding is not :certain(:sum_difference) | :uncertain(:sum_difference, :overruled) {
    return [stretch]
  }

  doubted = Stretch { ..stretch, finding: :uncertain(:sum_difference, :unrelated) }
  stretch.run().cut(swelling).map(piece => {
    (if piece.is_inside { stretch } else { doubted }).moved_to(piece.run)
  })
}

// Judges a short sound by itself. Whatever is wrong with it is only reported.
fn left_alone(part: Run, blocks: Blocks) -> Stretch {
  claim result.finding is not :certain(_)

  (energy, _) = blocks.sound(part)
  is_steady = diagnosis.has_dead_side(energy, is_steady: true)
    and dropouts.find(blocks, [part]).any(dropout => dropout.is_steady)
  finding = diagnosis.judge(Evidence { energy, seconds: 0.0, is_steady }, [])
  Stretch { first: part.first, end: part.end, finding, energy }
}

// Whether a part that long silences have cut off from its passage is short, and healthy by itself.
// A dead side was found block by block, so only its pauses can be.
fn is_lone_and_healthy(part: Run, evidence: Evidence, blocks: Blocks) -> Bool {
  if evidence.is_followed and evidence.seconds > 0.0 { return false }

  (energy, count) = blocks.sound(part)
  blocks.seconds(count) < Fault.uneven.seconds_needed and diagnosis.suspect(energy) is none
}

// Returns the stretches of sound in a passage, given the parts that its long pauses leave.
fn judge_passage(
  passage: Passage,
  parts: [Run],
  evidence: Evidence,
  blocks: Blocks,
  leave: [Fault],
) -> List<Stretch> {
  claim every stretch in result { is_justified(stretch, leave) }
  claim every stretch in result {
    if stretch.finding == :certain(:dead_side) {
      evidence.is_followed
        and evidence.seconds != 0.0
        and identical(stretch.energy, evidence.energy)
        and any part in parts { part.first <= stretch.first and stretch.end <= part.end }
    }
  }

  may_be_decoded = diagnosis.suspect(evidence.energy, evidence.is_steady) == :sum_difference
  swelling = if may_be_decoded { swells.find(blocks, passage.run()) } else { [] }

  var stretches = List<Stretch>()
  for part in parts {
    if parts.size > 1 and is_lone_and_healthy(part, evidence, blocks) {
      stretches.push(left_alone(part, blocks))
      continue
    }

    for Piece { run, is_inside } in blocks.cut_sound(part, passage.moments) {
      if is_inside {
        stretches.push(left_alone(run, blocks))
        continue
      }

      for piece in split_at_bursts(run, evidence, blocks, leave) {
        stretches += split_at_swells(piece, swelling)
      }
    }
  }

  stretches
}

// Returns a stretch in pieces, with the sound in `apart` left alone.
fn set_apart(stretch: Stretch, apart: [Run], blocks: Blocks) -> List<Stretch> {
  claim every piece in result {
    if piece.finding is :certain(_) {
      identical(piece, stretch.moved_to(piece.run()))
        and Piece { run: piece.run(), is_inside: false }.is_cut_from(stretch.run(), apart)
    }
  }

  blocks.cut_sound(stretch.run(), apart).map(piece => {
    if piece.is_inside { left_alone(piece.run, blocks) } else { stretch.moved_to(piece.run) }
  })
}

// Returns a stretch in pieces, if it has short sounds whose polarity plainly isn't what was found.
fn split_by_polarity(stretch: Stretch, alike: [Run], blocks: Blocks) -> List<Stretch> {
  claim every piece in result {
    if piece.finding is :certain(fault) {
      piece.finding == stretch.finding
        and identical(piece.energy, stretch.energy)
        and if fault.has_flip {
          every at in piece.first..piece.end {
            not (runs.are_in_order(alike) and runs.is_in_any(at, alike))
          }
        } else {
          identical(piece, stretch)
        }
    }
  }

  match stretch.finding {
    :certain(fault) | :uncertain(fault, _) if fault.has_flip => set_apart(stretch, alike, blocks)
    // A dead side's even pause has no energy, and what's in it is only noise.
    :healthy if stretch.energy.frames > 0 =>
      set_apart(stretch, polarity.flipped_runs(blocks, stretch.run()), blocks)
    else => [stretch]
  }
}

// Fills the gaps between stretches of sound, up to `count` blocks.
fn with_silences(sounding: [Stretch], count: Size) -> List<Stretch> {
  claim every stretch in result {
    stretch.finding == :silent or any sound in sounding { identical(sound, stretch) }
  }

  var stretches = List<Stretch>(), covered: Size = 0
  for stretch in sounding {
    if covered < stretch.first {
      stretches.push(Stretch { first: covered, end: stretch.first, finding: :silent })
    }

    stretches.push(stretch)
    covered = stretch.end
  }

  if covered < count {
    stretches.push(Stretch { first: covered, end: count, finding: :silent })
  }

  stretches
}

// Whether a sure finding fits the energy that its repair is worked out from.
spec fn is_justified(stretch: Stretch, leave: [Fault]) -> Bool {
  :certain(fault) = stretch.finding else return true
  not stretch.energy.is_silent()
    and not leave.has(fault)
    and (fault != :dead_side or stretch.energy.balance().abs() >= 20.0)
}

spec fn spares_healthy_sound(stretch: Stretch, blocks: Blocks) -> Bool {
  stretch.finding != :certain(:dead_side)
    or dropouts.has_nothing_healthy(blocks, stretch.first, stretch.end)
}

spec fn spares_long_pauses(stretch: Stretch, blocks: Blocks) -> Bool {
  stretch.finding != :certain(:dead_side)
    or dropouts.has_no_long_pause(blocks, stretch.energy.weaker_side(), stretch.first, stretch.end)
}

spec fn spares_alike_sound(stretch: Stretch, blocks: Blocks) -> Bool {
  :certain(fault) = stretch.finding else return true
  not fault.has_flip
    or every at in stretch.first..stretch.end { not polarity.is_in_alike_sound(blocks, at) }
}

// Returns stretches that cover all the blocks, in order.
pub fn find_stretches(blocks: Blocks, leave: [Fault]) -> List<Stretch> {
  claim every stretch in result { is_justified(stretch, leave) }

  // No healthy block is replaced as dead, however brief it is and whatever is around it.
  claim every stretch in result { spares_healthy_sound(stretch, blocks) }

  // Nor is a side replaced through 2 s in which it's never 10 dB down, whatever it has then.
  claim every stretch in result { spares_long_pauses(stretch, blocks) }

  // No part of half a second whose sides are alike is inverted.
  claim every stretch in result { spares_alike_sound(stretch, blocks) }

  passages = find_passages(blocks)
  parts = parallel.map(passages, passage => split_at_silences(blocks, passage))
  var judged = List<Stretch>()
  for index, evidence in gather_evidence(passages, blocks) {
    judged += judge_passage(passages[index], parts[index], evidence, blocks, leave)
  }

  alike = polarity.alike_runs(blocks)
  pieces = parallel.map(judged, each => split_by_polarity(each, alike, blocks))
  with_silences(pieces.flatten(), blocks.count())
}
