// Finds the loud moments that would decide what's found of the sound around them.
//
// Sound is judged by its totals, and one knock can outweigh a minute of a quiet take. But words and
// notes are brief and loud too, so a moment also has to be rare.
import ./blocks { Blocks }
import ./diagnosis { Context, Evidence, Finding, weak_correlation }
import ./measure { Energy, Side, faintest_power }
import ./passage { long_pause }
import ./runs { Piece, Run, merged }

// These are in seconds.
const longest_moment = 1.0
const longest_series = 4.0  // from the first of a few knocks to the last
const least_around = 1.0    // of other sound, to be judged without them

// Several moments together take up no more than this share of the sound. Over mere noise they have
// to be rarer, or they're words with pauses between them.
const largest_share = 0.2
const largest_share_of_noise = 0.1

// A moment has this many times the power of any ordinary block, which is 6 dB.
const loud_ratio = 4.0

// A moment clearly changes what's measured if it moves one of these that far. They're the distances
// from healthy to sure, so it can't get healthy sound repaired by any less.
const clear_balance = 2.0
const clear_correlation = 0.25
const clear_tracking = 0.1

// These are changes of gain, in decibels.
const clear_gain = 3.0
const slight_gain = 1.0

// How many moments are looked for.
type Number = one | few

// Whether so many blocks could be one moment, which may begin and end inside a block.
fn may_be_one(count: Int, blocks: Blocks) -> Bool { blocks.seconds(count - 2) < longest_moment }

// Returns how many blocks have more than `limit` on one side, or none if they aren't just moments.
// Those with no long pause between them count as one.
fn count_over(limit: F64, number: Number, side: Side, blocks: Blocks, part: Run) -> Int? {
  var series = Run { first: part.first, end: part.first }, in_series = 0, count = 0
  for at in part.first..part.end {
    energy = blocks.energy(at)
    if energy.level(side) <= limit or energy.is_silent() { continue }
    if count == 0 or (number == :few and blocks.seconds(at - series.end) >= long_pause) {
      (series.first, in_series) = (at, 0)
    }

    (series.end, in_series, count) = (at + 1, in_series + 1, count + 1)
    length = series.end - series.first
    are_few = number == :few
      and blocks.seconds(in_series) < longest_moment
      and blocks.seconds(length) < longest_series
    if not are_few and not may_be_one(length, blocks) { return none }
  }

  count
}

// Returns a level that one side only passes in moments. It starts at that side's loudest block, and
// goes down 3 dB at a time until it would take in the ordinary sound.
fn usual_limit(number: Number, side: Side, blocks: Blocks, part: Run) -> F64 {
  var limit = 0.0, sounding = 0
  for at in part.first..part.end {
    limit = max(limit, blocks.energy(at).level(side))
    sounding += Int(not blocks.energy(at).is_silent())
  }

  while limit > faintest_power {
    count = count_over(limit / 2.0, number, side, blocks, part) else break
    is_rare = may_be_one(count, blocks) or F64(count) <= largest_share * F64(sounding)
    if not is_rare or blocks.seconds(sounding - count) < least_around { break }
    limit /= 2.0
  }

  limit
}

// Returns the loud moments on one side.
fn loud_on_side(number: Number, side: Side, blocks: Blocks, part: Run) -> List<Run> {
  limit = usual_limit(number, side, blocks, part)
  var usual = 0.0, runs = List<Run>()
  for at in part.first..part.end {
    energy = blocks.energy(at)
    if energy.level(side) <= limit or energy.is_silent() {
      usual = max(usual, energy.level(side))
    } else if runs.last()?.end == at {
      runs[runs.size - 1].end += 1
    } else {
      runs.push(Run { first: at, end: at + 1 })
    }
  }

  // The tops of ordinary words and notes pass the limit too, but not by much.
  var loud = List<Run>(), top = usual
  for run in runs {
    if blocks.total(run).level(side) >= loud_ratio * usual {
      loud.push(run)
    } else {
      for at in run.first..run.end { top = max(top, blocks.energy(at).level(side)) }
    }
  }

  // Such a top may touch a moment, and is no part of it.
  for edit run in loud {
    while run.first < run.end and blocks.energy(run.first).level(side) <= top { run.first += 1 }
    while run.first < run.end and blocks.energy(run.end - 1).level(side) <= top { run.end -= 1 }
  }

  loud
}

fn loud_on_sides(number: Number, sides: [Side], blocks: Blocks, part: Run) -> List<Run> {
  merged(sides.flat_map(side => loud_on_side(number, side, blocks, part)))
}

// Whether some loud runs all lie within one moment.
pub fn are_one(loud: [Run], blocks: Blocks) -> Bool {
  not loud.is_empty() and may_be_one(loud[loud.size - 1].end - loud[0].first, blocks)
}

// Whether the sides are unrelated in the median block of the sound that's not loud, as in hiss.
pub fn is_noise_between(loud: [Run], blocks: Blocks, part: Run) -> Bool {
  var count = 0, alike = 0, opposed = 0
  for run in part.without(loud) {
    blocks.each_sounding(run, (_, energy) => {
      count += 1
      alike += Int(energy.correlation() > weak_correlation)
      opposed += Int(energy.correlation() < -weak_correlation)
    })
  }

  2 * max(alike, opposed) < count
}

// Returns the loud moments that `part` has on any of `sides`, in order.
pub fn loud_runs(sides: [Side], blocks: Blocks, part: Run) -> List<Run> {
  loud = loud_on_sides(:few, sides, blocks, part)
  are_words = not loud.is_empty()
    and not are_one(loud, blocks)
    and F64(loud.sum(run => run.count())) > largest_share_of_noise * F64(blocks.sound(part).1)
    and is_noise_between(loud, blocks, part)

  // One knock may stand out from the words in turn.
  if are_words { loud_on_sides(:one, sides, blocks, part) } else { loud }
}

fn are_unlike(a: Energy, b: Energy) -> Bool {
  (a.balance() - b.balance()).abs() >= clear_balance
    or (a.correlation() - b.correlation()).abs() >= clear_correlation
    or (a.tracking() - b.tracking()).abs() >= clear_tracking
}

// The finding for these totals, if there were no end of such sound.
fn finding_for(energy: Energy) -> Finding {
  diagnosis.judge(Evidence { energy, seconds: F64.infinity() }, Context { is_dropout: true }, [])
}

// Whether two totals would get different findings, or gains that are `tolerance` apart.
fn are_judged_apart(a: Energy, b: Energy, tolerance: F64) -> Bool {
  finding = finding_for(a)
  if finding != finding_for(b) { return true }

  (:certain(fault) | :uncertain(fault, _)) = finding else return false
  fault.has_level_gap and (a.balance() - b.balance()).abs() >= tolerance
}

type Moment { run: Run, energy: Energy, count: Int }

// `runs` are in order. `around` is the rest of the sound, and `is_noise` says
// whether that may be just the noise in a pause.
pub data Moments { runs: List<Run>, around: Evidence, is_noise: Bool }

// Returns the moments that clearly decide the finding or the gain of `part`, if any do.
pub fn find(blocks: Blocks, part: Run) -> Moments? {
  found = loud_runs(Side.all, blocks, part)
  if found.is_empty() { return none }

  var loud = List<Moment>(), quiet = Energy {}, sounding = 0
  for Piece { run, is_inside } in part.cut(found) {
    (energy, count) = blocks.sound(run)
    sounding += count
    if is_inside { loud.push(Moment { run, energy, count }) } else { quiet.add(energy) }
  }

  // One side's moments may be all of the other's ordinary sound.
  if blocks.seconds(sounding - loud.sum(moment => moment.count)) < least_around { return none }

  // A loud note that's like the rest is evidence with it.
  var usual = copy quiet, whole = copy quiet
  for moment in loud {
    whole.add(moment.energy)
    if not are_unlike(moment.energy, quiet) { usual.add(moment.energy) }
  }

  if not are_unlike(whole, usual) or not are_judged_apart(whole, usual, clear_gain) { return none }

  // Of the unlike ones, as many stay as make no difference, from the least up.
  loud.retain(moment => are_unlike(moment.energy, quiet))
  loud.sort_by(moment => max(moment.energy.left / usual.left, moment.energy.right / usual.right))
  var around = usual, runs = List<Run>(), apart = 0
  for moment in loud {
    var tried = around
    tried.add(moment.energy)
    if are_judged_apart(tried, usual, slight_gain) {
      runs.push(moment.run)
      apart += moment.count
    } else {
      around = tried
    }
  }

  runs.sort_by(run => run.first)
  is_noise = is_noise_between(found, blocks, part)
  Moments {
    runs,
    around: Evidence { energy: around, seconds: blocks.seconds(sounding - apart) },
    is_noise,
  }
}
