// Divides the sound between dropouts into passages, and joins those that need the same repair.
import parallel
import ./blocks { Blocks }
import ./changes { Point }
import ./diagnosis { Context, Evidence, seconds_for_levels }
import ./measure { Energy }
import ./passage { Kind, Passage, evidence_in, have_no_dropouts, long_pause }
import ./runs { Run }
import ./swells

const long_solo = 10.0  // in seconds

// Passages whose balance differs by fewer decibels share one correction.
const balance_tolerance = 4.0

// A loud solo has this many times the power of the sound around it, which is 6 dB.
const loud_solo_ratio = 4.0

fn is_wide(passage: Passage) -> Bool { passage.suspect() == :sum_difference }

fn is_decodable(passage: Passage) -> Bool {
  diagnosis.judge(passage.evidence, Context {}, []) == :certain(:sum_difference)
}

fn total_energy(passages: [Passage]) -> Energy {
  measure.total(passages.map(each => each.energy()))
}

// Silent blocks are dropped here, so that they're never evidence of anything.
fn steady_passages(blocks: Blocks, points: [Point], part: Run) -> List<Passage> {
  claim have_no_dropouts(result)

  runs = changes.steady_runs(points, part)
  parallel.filled_by(runs.size, index => {
    run = runs[index]
    counted = evidence_in(run, index, runs.size, part, blocks)
    var energy = Energy {}, sounding = 0, kind = Kind.edge
    for at in run.first..run.end {
      if points[at].is_silent() { continue }
      sounding += 1
      if not (counted.first <= at < counted.end) { continue }
      energy.add(blocks.energy(at))
      kind = :sound
    }

    Passage { run, kind, evidence: Evidence { energy, seconds: blocks.seconds(sounding) } }
  })
}

// Where the image never settles, the restless part is judged as a whole.
fn join_brief(passages: [Passage]) -> List<Passage> {
  claim if have_no_dropouts(passages) { have_no_dropouts(result) }

  var groups = List<Passage>()
  for at, passage in passages {
    if at > 0 and passages[at - 1].is_brief() and passage.is_brief() {
      groups[groups.size - 1].absorb(passage)
    } else {
      groups.push(passage)
    }
  }

  groups
}

// Divides the sound in `part` wherever its stereo image changes and stays changed.
pub fn by_image(blocks: Blocks, points: [Point], part: Run) -> List<Passage> {
  claim have_no_dropouts(result)

  join_brief(steady_passages(blocks, points, part))
}

// Whether one repair, or none, suits both. A passage that's too short to be judged by its levels
// goes with its neighbor, or each panned note would leave a hole in a long repair.
pub fn need_same_repair(a: Passage, b: Passage) -> Bool {
  suspects = (a.suspect(), b.suspect())
  (some(one), some(other)) = suspects else return suspects.0 == suspects.1
  if diagnosis.are_opposite_speakers(a.evidence, b.evidence) { return false }

  is_either_short = a.seconds() < one.seconds_needed or b.seconds() < other.seconds_needed
  if one.has_flip and other.has_flip and is_either_short { return true }
  if one != other { return false }

  lean_same_way = (a.energy().balance() > 0.0) == (b.energy().balance() > 0.0)
  is_close = (a.energy().balance() - b.energy().balance()).abs() < balance_tolerance
  match one {
    :flipped | :sum_difference => true
    :dead_side => lean_same_way
    :uneven | :flipped_and_uneven => lean_same_way and (is_close or is_either_short)
  }
}

// The lowest and highest balances among a group's passages that may get a gain. Short ones only
// count together, once they add up to enough sound to be judged, and until then they're `pending`.
type Spread {
  lowest: F64 = F64.infinity(),
  highest: F64 = -F64.infinity(),
  pending: Evidence = Evidence {},
}

fn Spread.including(self, passage: Passage) -> Spread {
  if passage.suspect() is none | :dead_side | :sum_difference { return self }

  var evidence = passage.evidence
  if evidence.seconds < seconds_for_levels { evidence.add(@pending) }
  if evidence.seconds < seconds_for_levels { return Spread { ..self, pending: evidence } }

  balance = evidence.energy.balance()
  Spread { lowest: min(@lowest, balance), highest: max(@highest, balance) }
}

// Whether the levels would be about right throughout, if they were set by the group's totals.
fn Spread.is_suited_by(self, total: Energy) -> Bool {
  (middle, tolerance) = if diagnosis.suspect(total) == :flipped {
    (0.0, diagnosis.uneven_gap)
  } else {
    (total.balance(), balance_tolerance)
  }

  @highest < @lowest or (middle - tolerance < @lowest and @highest < middle + tolerance)
}

// Joins each passage to the one before it, if those two belong together. Small steps can add up to
// any gap, so a group also ends where one gain would no longer suit all of it.
fn join_under_one_gain(
  passages: [Passage],
  belong_together: fn(Passage, Passage) -> Bool,
) -> List<Passage> {
  claim if have_no_dropouts(passages) { have_no_dropouts(result) }

  var groups = List<Passage>(), spread = Spread {}
  for at, passage in passages {
    if at > 0 and belong_together(passages[at - 1], passage) {
      var group = copy groups[groups.size - 1]
      group.absorb(passage)
      spread = spread.including(passage)
      if spread.is_suited_by(group.energy()) {
        groups[groups.size - 1] = group
        continue
      }
    }

    groups.push(passage)
    spread = Spread {}.including(passage)
  }

  groups
}

// Returns where a run of sum and difference that starts at `first` ends. An off-center solo looks
// like a weak right side there, so what looks like that between two such passages is in the run.
fn end_of_sum_difference(passages: [Passage], first: Size) -> Size {
  var end = first + 1
  if passages[first].suspect() != :sum_difference { return end }

  for at in first + 1..passages.size {
    passage = passages[at]
    fault = passage.suspect()
    may_be_solo = fault?.has_level_gap == true
      and passage.energy().balance() > 0.0
      and passage.seconds() < long_solo
    if fault == :sum_difference { end = at + 1 } else if not may_be_solo { break }
  }

  end
}

// Whether a run that may be sum and difference is better explained by what would be its solos.
fn is_outweighed(whole: Passage, members: [Passage]) -> Bool {
  wide = total_energy(members.filter(each => is_wide(each)))
  solos =
    total_energy(members.filter(each => not is_wide(each) and each.seconds() >= seconds_for_levels))
  whole.suspect()?.has_level_gap == true
    or (not is_decodable(whole) and solos.level(:left) > loud_solo_ratio * wide.level(:left))
}

// Whether a passage is a take of its own, and not just the noise in a pause of sound whose levels
// are `gap` apart.
fn is_own_take(passage: Passage, gap: F64, blocks: Blocks) -> Bool {
  if not is_wide(passage) or passage.seconds() < long_pause { return false }

  lean = passage.energy().balance()
  lean < diagnosis.uneven_gap
    or (lean - gap).abs() >= balance_tolerance
    or (is_decodable(passage) and not swells.find(blocks, passage.run).is_empty())
}

// Returns the members of a group that shares one gain, with any takes of their own set apart. The
// rest is still judged together.
fn split_at_takes(members: [Passage], blocks: Blocks) -> List<Passage> {
  claim if have_no_dropouts(members) { have_no_dropouts(result) }

  gap = total_energy(members.filter(each => not is_wide(each))).balance()
  is_apart = members.map(each => is_own_take(each, gap, blocks))
  var rest = Evidence {}
  for at, member in members {
    if not is_apart[at] { rest.add(member.evidence) }
  }

  var pieces = List<Passage>()
  for at, member in members {
    if is_apart[at] {
      pieces.push(member)
    } else if at == 0 or is_apart[at - 1] {
      pieces.push(Passage { ..member, evidence: rest })
    } else {
      pieces[pieces.size - 1].run.end = member.run.end
    }
  }

  pieces
}

fn join_sum_difference(passages: [Passage], blocks: Blocks) -> List<Passage> {
  claim if have_no_dropouts(passages) { have_no_dropouts(result) }

  var groups = List<Passage>(), first: Size = 0
  while first < passages.size {
    end = end_of_sum_difference(passages, first)
    var whole = passages[first]
    for later in passages[first + 1..end] { whole.absorb(later) }

    if end == first + 1 or not is_outweighed(whole, passages[first..end]) {
      groups.push(whole)
      first = end
      continue
    }

    for group in join_under_one_gain(passages[first..end], (_, _) => true) {
      count = passages[first..end].partition_point(each => each.run.first < group.run.end)
      groups += split_at_takes(passages[first..first + count], blocks)
      first += count
    }
  }

  groups
}

// Joins the passages that one repair suits, or that are all healthy.
pub fn by_repair(passages: [Passage], blocks: Blocks) -> List<Passage> {
  claim if have_no_dropouts(passages) { have_no_dropouts(result) }

  join_sum_difference(join_under_one_gain(passages, need_same_repair), blocks)
}
