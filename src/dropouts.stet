// Finds the blocks in which one side is dead.
//
// A passage's totals can't show that, since a few live samples outweigh seconds of nothing. So this
// takes the weak side's median level in each passage, and follows that level a block at a time, in
// both directions, until the side comes to life. A dropout's evidence leaves out its pauses and
// clicks.
part proofs/dropouts

import parallel
import sorted
import ./blocks { Blocks }
import ./diagnosis { Evidence, has_dead_side }
import ./measure { Block, Energy, Side }
import ./moments
import ./passage { Passage, long_pause }
import ./runs { Run }

// These are ratios of power.
const weak_ratio = 10.0    // The least by which sound on the live side exceeds the dead one.
const level_ratio = 1.778  // How far a dead side may be from its usual level, which is 2.5 dB.
const leak_ratio = 4.0     // How far it may be above its usual share of the live side.
const edge_ratio = 1.2     // How far the block at a dropout's edge may be from those nearby.

// One loud moment clearly decides a dropout if it doubles the live side's power. Several are
// likelier to be its ordinary words or notes, so they have to do more.
const moment_ratio = 2.0
const moments_ratio = 4.0

// How many of a dropout's blocks the one at its edge is compared with.
pub const nearby_blocks = 25

// At most this share of a dead side's blocks may stray from its level.
const stray_share = 0.1

// These are in seconds.
const longest_click = 0.1
const shortest_sample = 0.5   // The least that shows a side's level in a longer passage.
const shortest_dropout = 1.0  // A shorter one is only noticed if it's half of a passage.

fn is_dead(evidence: Evidence) -> Bool { has_dead_side(evidence.energy, evidence.is_steady) }

// No value is negative, so their bits are in the same order. The prover can follow a selection
// among those, which it can't among floats.
fn median(values: [F64]) -> F64 {
  claim any value in values { identical(value, result) }

  var bits = values.map(value => value.bits())
  middle = bits.size / 2
  sorted.select_nth(edit bits, middle, (a, b) => a < b)
  F64.from_bits(bits[middle])
}

fn is_close(level: F64, usual: F64) -> Bool { usual / level_ratio <= level <= usual * level_ratio }

fn stay_near(levels: [F64], usual: F64) -> Bool {
  F64(levels.count(level => not is_close(level, usual))) <= stray_share * F64(levels.size)
}

fn are_steady(levels: [F64]) -> Bool { stay_near(levels, median(levels)) }

// How strong `side` is, as a share of the other.
fn share_of(side: Side, energy: Energy) -> F64 { energy.level(side) / energy.level(side.other()) }

// Whether there's sound on the other side, and far less on this one.
fn is_weak(side: Side, energy: Energy) -> Bool {
  not energy.is_silent() and share_of(side, energy) <= 1.0 / weak_ratio
}

// How strongly what's on `side` is also on the other. It's about 1 for healthy sound, however
// little of a block that fills, and about 0 for a click.
fn echo_of(side: Side, energy: Energy) -> F64 {
  energy.cross / F64(energy.frames) / energy.level(side)
}

// Whether enough of the block is healthy sound that it can't be chance.
fn is_playing(side: Side, energy: Energy) -> Bool {
  0.5 < echo_of(side, energy) < 2.0 and energy.correlation() >= 0.5
}

// Whether `side` is in this block just as it is in some dead ones. A few live samples at one end
// of the block show in its peak, if not in its level.
fn is_dead_throughout(block: Block, side: Side, dead: [Block]) -> Bool {
  level = block.energy.level(side)
  audible = max(level, measure.silent_power)
  dead.any(each => level <= edge_ratio * each.energy.level(side))
    and dead.any(each => block.peaks.on(side) <= edge_ratio * each.peaks.on(side))
    and dead.any(each => edge_ratio * audible >= each.energy.level(side))
}

// Whether a silent block beside a dropout has anything on `side` but what's in the dead ones
// nearby.
pub fn is_alive_in_silence(block: Block, side: Side, nearby: [Block]) -> Bool {
  without_clicks = nearby.filter(each => each.energy.has_silent_side())
  block.energy.level(side) > 0.0 and not is_dead_throughout(block, side, without_clicks)
}

// Whether a level is no more than 2.5 dB above one that `side` has somewhere while it's 10 dB down.
// Sound that faint may not be told from a dead side's noise.
pub spec fn is_masked(blocks: Blocks, side: Side, level: F64) -> Bool {
  level <= 1e-6 or any at in 0..blocks.count() {
    energy = blocks.energy(at)
    not energy.is_silent()
      and energy.level(side) / energy.level(side.other()) <= 0.1
      and level <= energy.level(side) * 1.778
  }
}

// Whether a block is plainly healthy: the two sides have the same sound, within about 4 dB, and
// it's above any noise. This mustn't use the search's own tests, or a slip in one would be in both.
pub spec fn is_healthy(blocks: Blocks, at: Int) -> Bool {
  opaque
  if at < 0 or at >= blocks.count() { return false }
  energy = blocks.energy(at)
  not energy.is_silent() and energy.correlation() >= 0.5 and every side: Side {
    level = energy.level(side)
    level / energy.level(side.other()) > 0.41
      and 0.5 < energy.cross / F64(energy.frames) / level < 2.0
      and not is_masked(blocks, side, level)
  }
}

pub spec fn has_nothing_healthy(blocks: Blocks, first: Int, end: Int) -> Bool {
  every at in first..end { not is_healthy(blocks, at) }
}

// Whether the blocks from `first` up to `end` last 2 s or more, and `side` is never 10 dB below the
// other in them. That leaves out any that are all silent.
pub spec fn is_long_pause(blocks: Blocks, side: Side, first: Int, end: Int) -> Bool {
  opaque
  F64(end - first) * blocks.block_seconds >= 2.0
    and (any at in first..end { has_sound(blocks, at) })
    and every at in first..end { not is_down(blocks, side, at) }
}

pub spec fn has_no_long_pause(blocks: Blocks, side: Side, first: Int, end: Int) -> Bool {
  every start in first..end {
    every stop in start + 1..end + 1 { not is_long_pause(blocks, side, start, stop) }
  }
}

spec fn has_sound(blocks: Blocks, at: Int) -> Bool {
  0 <= at < blocks.count() and not blocks.energy(at).is_silent()
}

spec fn is_down(blocks: Blocks, side: Side, at: Int) -> Bool {
  0 <= at < blocks.count()
    and blocks.energy(at).level(side) / blocks.energy(at).level(side.other()) <= 0.1
}

// What's usually left on a weak side: its median level, and its median share of the other side.
type Floor { side: Side, level: F64, share: F64, is_steady: Bool }

// In a pause, the side is at its floor, and the other has too little to show that it's dead.
type State = silent | dead | paused | stray

fn Floor.holds(self, energy: Energy) -> Bool {
  if @is_steady { return is_close(energy.level(@side), @level) }

  // Something may leak in from the live side, and go up and down with it.
  energy.level(@side) <= max(@level * level_ratio, measure.silent_power)
    or share_of(@side, energy) <= @share * leak_ratio
}

// Whether the block may have a little healthy sound, as well as the floor.
fn Floor.may_be_live(self, energy: Energy) -> Bool {
  // By chance, noise can look louder in a short last block, and can cancel some of an echo.
  (level, frames) = (energy.level(@side), F64(energy.frames))
  is_louder = level > @level * (level_ratio + 16.0 / frames)
  canceled = 4.0 * (@level * energy.level(@side.other()) / frames).sqrt() / level
  is_louder and echo_of(@side, energy) + canceled > 0.5
}

fn Floor.state(self, energy: Energy) -> State {
  if energy.is_silent() {
    :silent
  } else if is_weak(@side, energy) {
    if @holds(energy) or has_dead_side(energy) { :dead } else { :stray }
  } else {
    if @holds(energy) { :paused } else { :stray }
  }
}

spec fn Floor.is_dead_at(self, blocks: Blocks, at: Int) -> Bool {
  opaque
  0 <= at < blocks.count() and @state(blocks.energy(at)) == :dead
}

spec fn Floor.is_dead_in(self, blocks: Blocks, first: Int, end: Int) -> Bool {
  every at in first..end { @is_dead_at(blocks, at) }
}

// Whether the blocks from `first` up to `end` take in the unbroken run of dead ones around `from`,
// apart from its two ends at most.
spec fn Floor.is_covered(
  self,
  blocks: Blocks,
  from: Int,
  limits: Run,
  first: Int,
  end: Int,
) -> Bool {
  opaque
  every start in limits.first..from + 1 {
    every stop in from + 1..limits.end + 1 {
      if stop - start > 1 and @is_dead_in(blocks, start, stop) {
        first <= start + 1 and stop - 1 <= end
      }
    }
  }
}

// Whether the side's peak in one block is about that in the other at most, or else what leaks in
// is.
spec fn Floor.shows_no_more(self, block: Block, other: Block) -> Bool {
  block.peaks.on(@side) <= 1.2 * other.peaks.on(@side)
    or (not @is_steady and share_of(@side, block.energy) <= 1.2 * share_of(@side, other.energy))
}

// `sound` runs from the first block that isn't silent to the last.
type Search { blocks: read Blocks, sound: Run }

// A click can fall across two blocks, however long they are.
fn Search.may_be_click(self, count: Int) -> Bool {
  count <= 2 or @blocks.seconds(count) < longest_click
}

// Returns a measurement of each block in `part` that isn't silent.
inline fn Search.sounding<T>(self, part: Run, measurement: fn(Energy) -> T) -> List<T> {
  var all = List<T>()
  @blocks.each_sounding(part, (_, energy) => all.push(measurement(energy)))
  all
}

// A passage in which a side may be dead. `seconds` leaves out its pauses.
type Suspect { passage: Run, floor: Floor, seconds: F64 }

fn Search.suspect(self, side: Side, passage: Run) -> Suspect? {
  claim if result is some(found) { found.floor.is_measured(@blocks) }

  var sounding = 0, weak = 0, first_weak = 0, last_weak = 0
  @blocks.each_sounding(passage, (at, energy) => {
    sounding += 1
    if is_weak(side, energy) {
      if weak == 0 { first_weak = at }
      (weak, last_weak) = (weak + 1, at)
    }
  })

  if 2 * weak <= sounding and @blocks.seconds(weak) < shortest_sample { return none }

  // The side may have cut out in the first of the weak blocks, and come back in the last.
  margin = Int(weak > 2)
  floor = try @floor_of(side, Run { first: first_weak + margin, end: last_weak + 1 - margin })
  Suspect { passage, floor, seconds: @blocks.seconds(sounding) }
}

// Returns none unless the side may be dead in the blocks of `part` in which it's weak.
fn Search.floor_of(self, side: Side, part: Run) -> Floor? {
  claim if result is some(floor) { floor.is_measured(@blocks) }

  var values = List<F64>()
  @blocks.each_sounding(part, (_, energy) => {
    invariant every value in values { is_weak_level(@blocks, side, value) }

    if is_weak(side, energy) { values.push(energy.level(side)) }
  })

  level = median(values)
  is_steady = stay_near(values, level)

  values.clear()
  @blocks.each_sounding(part, (_, energy) => {
    invariant every value in values { value <= 0.1 }

    if is_weak(side, energy) { values.push(share_of(side, energy)) }
  })

  floor = Floor { side, level, share: median(values), is_steady }
  if is_steady { return floor }

  var usual = Energy {}
  @blocks.each_sounding(part, (_, energy) => if floor.state(energy) == :dead { usual.add(energy) })
  if has_dead_side(usual) { floor } else { none }
}

// Returns the farthest block inside `limits` that belongs with the dead one at `from`. `step` is 1
// to look ahead, and -1 to look back.
fn Search.reach(self, floor: Floor, from: Int, step: Int, limits: Run) -> Int {
  proved require floor.is_measured(@blocks) and (step == 1 or step == -1)
  claim if step == 1 {
    from <= result and has_nothing_healthy(@blocks, from + 1, result + 1)
  } else {
    result <= from and has_nothing_healthy(@blocks, result, from)
  }

  // It doesn't stop short of any block in an unbroken run of dead ones.
  claim every at in limits.first..limits.end {
    if limits.first <= from < limits.end
        and step == 1
        and from < at
        and floor.is_dead_in(@blocks, from + 1, at + 1) {
      at <= result
    }
  }

  claim every at in limits.first..limits.end {
    if limits.first <= from < limits.end
        and step == -1
        and at < from
        and floor.is_dead_in(@blocks, at, from) {
      result <= at
    }
  }

  var farthest = from, at = from + step, strays = 0, may_be_back = false
  while limits.first <= at < limits.end {
    invariant if step == 1 {
      from <= farthest < at and has_nothing_healthy(@blocks, from + 1, at)
    } else {
      at < farthest <= from and has_nothing_healthy(@blocks, at + 1, from)
    }

    invariant farthest + step == at or not floor.is_dead_at(@blocks, farthest + step)

    energy = @blocks.energy(at)
    state = floor.state(energy)
    proof healthy_sound_strays(floor, @blocks, at)
    strays = if state == :stray { strays + 1 } else { 0 }
    match state {
      :silent => {}
      :dead => (farthest, may_be_back) = (at, false)
      :paused => {
        // Healthy sound wouldn't leave the other side well below this one's noise.
        is_mostly_noise = share_of(floor.side, energy) > 2.0
        may_be_back = not is_mostly_noise and (may_be_back or is_playing(floor.side, energy))
        if not may_be_back { farthest = at }
      }
      :stray => {
        if is_playing(floor.side, energy) or not @may_be_click(strays) { return farthest }
        may_be_back = may_be_back or floor.may_be_live(energy)
      }
    }

    at += step
  }

  // A click at the very start or end has no other sound to go with.
  is_past_sound = not (@sound.first <= at < @sound.end)
  if is_past_sound and not may_be_back { at - step } else { farthest }
}

// Returns `edge`, unless the side cut out or came back in that block. Then it returns the next one
// with sound on the way to `other_edge`.
fn Search.trimmed(self, floor: Floor, edge: Int, other_edge: Int) -> Int {
  claim min(edge, other_edge) <= result <= max(edge, other_edge)

  // No dead block is given up but the one at the edge.
  claim every at in min(edge, result) + 1..max(edge, result) { not floor.is_dead_at(@blocks, at) }

  // That one is only kept if its side shows no more than it does further in. At the ends of the
  // sound it may have a click.
  claim if result == edge and edge != @sound.first and edge != @sound.end - 1 {
    every next in min(edge, other_edge) + 1..max(edge, other_edge) {
      if floor.is_dead_at(@blocks, next) {
        any at in min(edge, other_edge) + 1..max(edge, other_edge) {
          floor.shows_no_more(@blocks.block(edge), @blocks.block(at))
        }
      }
    }
  }

  (side, block) = (floor.side, @blocks.block(edge))
  is_end_of_sound = edge == @sound.first or edge == @sound.end - 1
  if is_end_of_sound and not floor.may_be_live(block.energy) { return edge }

  step = (other_edge - edge).sign()
  var inner = List<Int>(), at = edge + step
  while at != other_edge and inner.size < nearby_blocks {
    invariant min(edge, other_edge) <= at <= max(edge, other_edge)
    invariant every each in inner { min(edge, other_edge) < each < max(edge, other_edge) }
    invariant at != edge or edge == other_edge
    invariant every passed in min(edge, inner.first() else at) + 1
        ..max(edge, inner.first() else at) {
      not floor.is_dead_at(@blocks, passed)
    }

    if floor.state(@blocks.energy(at)) is :dead | :paused { inner.push(at) }
    at += step
  }

  next = inner.first() else return edge
  nearby = inner.map(each => @blocks.block(each))
  share = share_of(side, block.energy)
  is_leak =
    not floor.is_steady and nearby.any(each => share <= edge_ratio * share_of(side, each.energy))
  if is_leak or is_dead_throughout(block, side, nearby) { edge } else { next }
}

// If the live side is steady too, and both fall just beyond `part`, the weak one isn't noise.
fn Search.falls_with_sound(self, floor: Floor, part: Run) -> Bool {
  // The nearest block on each side may be only partly quiet.
  falls = [part.first - 2, part.end + 1].any(at => {
    if not (0 <= at < @blocks.count()) { return false }
    energy = @blocks.energy(at)
    floor.state(energy) == :stray
      and energy.level(floor.side) < floor.level
      and not is_playing(floor.side, energy)
  })

  falls and are_steady(@sounding(part, energy => energy.level(floor.side.other())))
}

// Whether a dropout only looks dead because of loud moments on its live side.
fn Search.rests_on_moments(self, floor: Floor, part: Run, evidence: Evidence) -> Bool {
  live = floor.side.other()
  loud = moments.loud_runs([live], @blocks, part)
  if loud.is_empty() { return false }

  var rest = Energy {}, dead = 0
  for run in part.without(loud) {
    @blocks.each_sounding(run, (_, energy) => {
      if floor.state(energy) != :dead { return }
      rest.add(energy)
      dead += 1
    })
  }

  if has_dead_side(rest, evidence.is_steady) { return false }
  is_one = moments.are_one(loud, @blocks)
  if @blocks.seconds(dead) >= shortest_dropout {
    ratio = if is_one { moment_ratio } else { moments_ratio }
    return evidence.energy.level(live) >= ratio * rest.level(live)
  }

  // The rest is all pause. If that's just noise, then several moments are words.
  is_one or not moments.is_noise_between(loud, @blocks, part)
}

// The blocks through which a floor was followed. `evidence` is none if they aren't a dropout.
type Trail { run: Run, evidence: Evidence? }

// Follows the floor both ways from the dead block at `from`.
fn Search.follow(self, floor: Floor, from: Int, limits: Run) -> Trail {
  proved require floor.is_measured(@blocks) and not is_healthy(@blocks, from)
  claim is_harmless(result.run, @blocks)

  // It's found to the block.
  claim floor.is_covered(@blocks, from, limits, result.run.first, result.run.end)

  (first, last) = (@reach(floor, from, -1, limits), @reach(floor, from, 1, limits))
  part = Run { first: @trimmed(floor, first, last), end: @trimmed(floor, last, first) + 1 }
  proof run_is_covered(floor, @blocks, from, limits, first, last, part)
  Trail { run: part, evidence: @dead_evidence(floor, part) }
}

// Returns the evidence that the side is dead in `part`. There's none if it strays from its floor
// too often, or if only loud moments make it look dead.
fn Search.dead_evidence(self, floor: Floor, part: Run) -> Evidence? {
  var energy = Energy {}, dead = 0, paused = 0, strays = 0, clicks = 0, was_loud = false
  for at in part.first..part.end {
    block = @blocks.energy(at)
    state = floor.state(block)
    match state {
      :silent => {}
      :dead => {
        energy.add(block)
        dead += 1
      }
      :paused => paused += 1
      :stray => strays += 1
    }

    is_loud = state == :stray and block.level(floor.side) > weak_ratio * floor.level
    if is_loud and not was_loud { clicks += 1 }
    was_loud = is_loud
  }

  // One click is always allowed. But a side that keeps ticking, like a metronome, isn't dead.
  are_few = F64(strays - 2) <= stray_share * F64(dead + paused + strays)
    and F64(clicks - 1) <= @blocks.seconds(part.count())
  if not are_few { return none }

  is_steady = floor.is_steady and not @falls_with_sound(floor, part)
  evidence = Evidence { energy, seconds: @blocks.seconds(dead), is_steady }
  if is_dead(evidence) and not @rests_on_moments(floor, part, evidence) { evidence } else { none }
}

// Returns the two as one, if there's no more than a click between them.
fn Search.merged(self, a: Passage, b: Passage) -> Passage? {
  claim if result is some(both) and is_harmless(a.run, @blocks) and is_harmless(b.run, @blocks) {
    is_harmless(both.run, @blocks)
  }

  var between = 0
  for at in a.run.end..b.run.first {
    invariant has_nothing_healthy(@blocks, a.run.end, at)

    energy = @blocks.energy(at)
    if energy.is_silent() { continue }
    between += 1
    if not @may_be_click(between) or is_playing(a.weaker_side(), energy) { return none }
  }

  var both = a
  both.absorb(b)
  if is_dead(both.evidence) { both } else { none }
}

fn Search.on_side(self, side: Side, passages: [Run]) -> List<Passage> {
  claim are_all_harmless(result, @blocks)

  var found = List<Passage>(), covered = @sound.first, followed: Size = 0
  for suspect in parallel.map(passages, passage => @suspect(side, passage)) {
    Suspect { passage, floor, seconds } = suspect else continue
    if passage.end <= covered { continue }
    enough = min(shortest_dropout, seconds / 2.0)

    var next = max(passage.first, covered)
    for at in next..passage.end {
      if at < next or floor.state(@blocks.energy(at)) != :dead { continue }
      proof healthy_sound_strays(floor, @blocks, at)

      // Over steady noise, each phrase and pause may be a passage, so the noise is followed beyond
      // this one, though never twice. If it isn't dead as a whole, it may still be dead here.
      var whole: Trail? = none
      if floor.is_steady and at >= followed {
        tried = @follow(floor, at, Run { first: covered, end: @sound.end })
        followed = tried.run.end
        if tried.evidence is not none { whole = tried }
      }

      trail = whole else @follow(floor, at, Run { first: next, end: passage.end })
      next = max(trail.run.end, at + 1)
      evidence = trail.evidence else continue
      if evidence.seconds < enough { continue }

      dropout = Passage { run: trail.run, kind: :dropout, evidence }
      if found.last() is some(previous) and @merged(previous, dropout) is some(both) {
        found[found.size - 1] = both
      } else {
        found.push(dropout)
      }

      covered = dropout.run.end
    }
  }

  found
}

// Returns the part of a passage from `first` up to `end`, without any silence at its ends.
fn Search.piece(self, whole: Passage, first: Size, end: Size) -> Passage? {
  claim if result is some(part) { first <= part.run.first and part.run.end <= end }
  claim if result is some(part) { identical(part, Passage { ..whole, run: part.run }) }

  Passage { ..whole, run: try @blocks.trimmed(Run { first, end }) }
}

// Two sides' dropouts can share a pause, which goes to the earlier. And in a pause, noise on the
// dead side can make the live one look dead. That lies within the real dropout, and is left out.
fn Search.without_overlaps(self, dropouts: [Passage]) -> List<Passage> {
  claim if are_all_harmless(dropouts, @blocks) { are_all_harmless(result, @blocks) }

  var kept = List<Passage>()
  for dropout in dropouts.sorted_by(each => (each.run.first, -each.run.end)) {
    if kept.last() is some(previous) and dropout.run.first < previous.run.end {
      if @may_be_click(dropout.run.end - previous.run.end) { continue }
      if @may_be_click(dropout.run.first - previous.run.first) {
        kept[kept.size - 1] = dropout
      } else if @piece(dropout, previous.run.end, dropout.run.end) is some(rest) {
        kept.push(rest)
      }
    } else {
      kept.push(dropout)
    }
  }

  kept
}

// Whether the two sides are about as loud as each other in a pause, or none if it's all silent.
fn Search.is_even(self, side: Side, pause: Run) -> Bool? {
  claim if result is none {
    every at in pause.first..pause.end { not has_sound(@blocks, at) }
  }

  shares = @sounding(pause, energy => share_of(side, energy))
  if shares.is_empty() { return none }

  // This takes the median, since the start or end of a word would outweigh the rest.
  0.5 < median(shares) < 2.0
}

// After other sound, a dropout may open with a pause that looks healthy. The side may not have died
// until that pause's end, so it's left to be judged with the sound before it.
fn Search.without_opening_pause(self, dropout: Passage) -> Passage? {
  claim if result is some(part) {
    dropout.run.first <= part.run.first and part.run.end <= dropout.run.end
  }

  (run, side) = (dropout.run, dropout.weaker_side())
  var end = run.first
  while end < run.end and not is_weak(side, @blocks.energy(end)) { end += 1 }
  may_be_alive = run.first > @sound.first and @is_even(side, Run { ..run, end }) == true
  if may_be_alive { @piece(dropout, end, run.end) } else { dropout }
}

// Returns the whole of the pause that `part` is in, as far as the ends of the sound.
fn Search.widened(self, side: Side, part: Run) -> Run {
  claim result.first <= part.first and part.end <= result.end

  var pause = part
  while pause.first > @sound.first and not is_weak(side, @blocks.energy(pause.first - 1)) {
    pause.first -= 1
  }

  while pause.end < @sound.end and not is_weak(side, @blocks.energy(pause.end)) { pause.end += 1 }
  pause
}

// Returns a dropout in pieces, with each long pause in which its side is never 10 dB down set
// apart. A pause keeps the dropout's evidence, so that its noise isn't taken for another fault. It
// can go on in a neighboring dropout on that side, and `around` takes those in.
pub fn split_at_pauses(dropout: Passage, around: Run, blocks: Blocks) -> List<Passage> {
  claim every part in result {
    dropout.run.first <= part.run.first and part.run.end <= dropout.run.end
  }

  claim every part in result { is_split_at_pauses(part, blocks) }

  (search, side) = (Search { blocks, sound: around }, dropout.weaker_side())
  var pieces = List<Passage?>(), first = dropout.run.first, pause_start = dropout.run.first
  for at in dropout.run.first..dropout.run.end + 1 {
    invariant dropout.run.first <= first and dropout.run.first <= pause_start <= at
    invariant at <= dropout.run.end or pause_start == at
    invariant every piece in pieces {
      if piece is some(part) {
        dropout.run.first <= part.run.first
          and part.run.end <= dropout.run.end
          and is_split_at_pauses(part, blocks)
      }
    }

    // No long pause starts in the piece that's under way, before the pause that's being measured.
    invariant starts_no_long_pause(blocks, dropout, first, pause_start)

    if at < dropout.run.end and not is_weak(side, blocks.energy(at)) { continue }
    pause = Run { first: pause_start, end: at }
    pause_start = at + 1

    proof pause_ends(blocks, dropout, pause, pause)
    if pause.first == pause.end { continue }
    whole = search.widened(side, pause)
    proof pause_ends(blocks, dropout, pause, whole)
    if blocks.seconds(whole.count()) < long_pause { continue }
    is_even = search.is_even(side, whole) else continue

    paused = if is_even {
      Passage { run: pause, kind: :even_pause, evidence: Evidence {} }
    } else {
      Passage { run: pause, kind: :pause, evidence: dropout.evidence }
    }

    pieces.push(search.piece(dropout, first, pause.first))
    pieces.push(search.piece(paused, pause.first, pause.end))
    first = pause.end
  }

  pieces.push(search.piece(dropout, first, dropout.run.end))
  pieces.filter_map(piece => piece)
}

// `passages` divide up all the sound by its stereo image. The dropouts are in order, and don't
// overlap.
pub fn find(blocks: Blocks, passages: [Run]) -> List<Passage> {
  claim every dropout in result {
    has_nothing_healthy(blocks, dropout.run.first, dropout.run.end)
  }

  if passages.is_empty() { return [] }
  sound = Run { first: passages[0].first, end: passages[passages.size - 1].end }
  search = Search { blocks, sound }
  found = parallel.map(Side.all, side => search.on_side(side, passages)).flatten()
  search.without_overlaps(found).filter_map(dropout => search.without_opening_pause(dropout))
}
