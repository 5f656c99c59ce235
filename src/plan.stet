// Turns findings into a mix for every moment of the recording.
//
// The mix is set at the edges between blocks, and moves in a straight line across each block, so
// it can't jump. Each edge's mix is turned down until it's safe for the blocks on both sides. A
// sample inside a block is then a weighted average of two safe values, so it can't clip.
part proofs/plan, proofs/trims

import parallel
import ./blocks { Blocks }
import ./repair { Repair }
import ./dropouts { is_alive_in_silence, nearby_blocks }
import ./measure { Peaks, Side }
import ./mix { Blend, Mix, Ramp }
import ./runs { Run }
import ./stretch { Stretch, divide }

// Turning down and back up goes no faster than this factor in each block, which is 0.5 dB.
const trim_slope = 1.059

// These only bound the weights for the proofs, which need them to be under 128. A repair's are at
// most 100, or 40 dB, and the mix where two repairs meet lies between theirs. Each bound leaves
// room for one more rounding.
const highest_weight = 101.0
const highest_aim = highest_weight + 1.0

// The mix that puts one side, as it is, on both.
pub spec fn both_from(live: Side) -> Mix {
  blend = if live == :left { Blend { of_left: 1.0 } } else { Blend { of_right: 1.0 } }
  Mix { left: blend, right: blend }
}

// What a block needs. One that's `free` is silent, and may hold a neighbor's crossfade. One
// that's `idle` has a repair that comes to nothing, as evening levels that are already even does.
type Need = untouched | free | idle | repair(Mix)

spec fn Need.is_moderate(self) -> Bool {
  if self is :repair(repair) { repair.is_within(highest_weight) } else { true }
}

// Whether a mix raises each side no more than this need does.
spec fn Need.can_bear(self, aim: Mix) -> Bool {
  :repair(own) = self else return true
  aim.left.of_left.abs() <= max(own.left.of_left.abs(), 1.0)
    and aim.right.of_right.abs() <= max(own.right.of_right.abs(), 1.0)
}

fn need_of(stretch: Stretch) -> Need {
  claim (result is :idle | :repair(_)) == (stretch.finding is :certain(_) | :decided(:repair(_)))
  claim (result is :untouched) == (stretch.finding is :healthy | :uncertain(_, _) | :decided(:keep))

  match stretch.finding {
    :healthy | :uncertain(_, _) | :decided(:keep) => :untouched
    :silent => :free
    :decided(:repair(repair)) => if repair.mix() == mix.unchanged {
      :idle
    } else {
      :repair(repair.mix())
    }
    :certain(fault) => :repair(fault.repair(stretch.energy).mix())
  }
}

// A side can cut out or come back during a silence, and what it recorded there has to be kept. This
// says whether the silent block `at` shows that, if `neighbor` is a dead stretch beside it.
fn is_alive_beside(neighbor: read Stretch?, at: Size, blocks: Blocks) -> Bool {
  dead = neighbor else return false
  if dead.finding != :certain(:dead_side) { return false }

  whole = dead.cut_from else dead.run()
  count = min(whole.end - whole.first, nearby_blocks)
  first = if at < whole.first { whole.first } else { whole.end - count }
  nearby = blocks.list(Run { first, end: first + count })
  is_alive_in_silence(blocks.block(at), dead.energy.weaker_side(), nearby)
}

// The blocks from `first` up to `end`, which all have one need.
type Part { first: Size, end: Size, need: Need }
  claim @need.is_moderate()

fn needs_of(stretches: [Stretch], blocks: Blocks) -> List<Part> {
  proved require divide(stretches, blocks.count())
  claim parts_cover(result, blocks.count()) and parts_suit(result, stretches)

  proof stretches_are_apart(stretches, blocks.count())
  var parts = List<Part>()
  for index, stretch in stretches {
    invariant parts_cover(parts, if index == 0 { 0 } else { stretches[index - 1].end })

    var first = stretch.first, end = stretch.end
    if stretch.finding == :silent {
      if is_alive_beside(stretches.get(index - 1), first, blocks) { first += 1 }
      if first < end and is_alive_beside(stretches.get(index + 1), end - 1, blocks) { end -= 1 }
    }

    if stretch.first < first {
      parts.push(Part { first: stretch.first, end: first, need: :untouched })
    }

    if first < end { parts.push(Part { first, end, need: need_of(stretch) }) }
    if end < stretch.end {
      parts.push(Part { first: end, end: stretch.end, need: :untouched })
    }
  }

  parts
}

// Limits a weight to the lower of two repairs' own, if it raises a side.
fn limited(weight: F64, one: F64, other: F64) -> F64 {
  most = max(min(one.abs(), other.abs()), 1.0)
  weight.clamp(-most, most)
}

// Two repairs meet halfway, except that a side is only raised there as far as both would raise it.
fn meeting_of(first: Mix, second: Mix) -> Mix {
  var middle = first.toward(second, 0.5)
  middle.left.of_left = limited(middle.left.of_left, first.left.of_left, second.left.of_left)
  middle.right.of_right =
    limited(middle.right.of_right, first.right.of_right, second.right.of_right)
  middle
}

// Returns the mix at the edge between two blocks, or none if the sound is as recorded there.
fn mix_between(before: Need, after: Need) -> Mix? {
  claim if before is :untouched or after is :untouched { result is none }
  claim if result is not none { before is :repair(_) or after is :repair(_) }
  claim if before.is_moderate() and after.is_moderate() and result is some(aim) {
    aim.is_within(highest_aim)
  }

  // One stretch's raise never reaches into the other's sound, where that side may be at full level.
  claim if before.is_moderate() and after.is_moderate() and result is some(aim) {
    before.can_bear(aim) and after.can_bear(aim)
  }

  match (before, after) {
    (:untouched, _) | (_, :untouched) | (:free | :idle, :free | :idle) => none
    (:repair(only), :idle) | (:idle, :repair(only)) => {
      middle = meeting_of(only, mix.unchanged)
      if middle == mix.unchanged { none } else { middle }
    }
    (:repair(only), :free) | (:free, :repair(only)) => only
    (:repair(first), :repair(second)) => meeting_of(first, second)
  }
}

fn mix_inside(need: Need) -> Mix? {
  if need is :repair(wanted) { wanted } else { none }
}

// The edges from `first` up to `end`, which all aim for one mix, or are all as recorded.
type Segment { first: Size, end: Size, target: Mix? }
  claim if @target is some(aim) { aim.is_within(highest_aim) }

// Returns segments that cover the edges in order.
fn segments_of(parts: [Part], count: Size) -> List<Segment> {
  proved require parts_cover(parts, count)
  claim segments_cover(result, count + 1) and segments_suit(result, parts)

  prove every j in 0..parts.size {
    every i in 0..j { parts[i].end <= parts[j].first }
  }

  var segments = List<Segment>(), previous = Need.free, edge: Size = 0
  for index, Part { first, end, need } in parts {
    invariant edge == if index == 0 { 0 } else { parts[index - 1].end }
    invariant if index > 0 { identical(previous, parts[index - 1].need) }
    invariant previous.is_moderate()
    invariant segments_cover(segments, edge) and segments_suit(segments, parts)

    segments.push(Segment { first, end: first + 1, target: mix_between(previous, need) })
    if first + 1 < end {
      segments.push(Segment { first: first + 1, end, target: mix_inside(need) })
    }

    (previous, edge) = (need, end)
  }

  segments.push(Segment { first: edge, end: edge + 1, target: mix_between(previous, :free) })
  segments
}

// A gain under 1 at one edge, which keeps its target from clipping.
type Trim { edge: Int, gain: F64 }
  claim 0.0 <= @gain < 1.0

// Block n lies between edges n and n + 1. `trims` are in order, and an edge with none has its full
// gain. `crossfades` lists the blocks that hold one, in order.
pub type Plan { segments: List<Segment>, trims: List<Trim>, pub readonly crossfades: List<Size> }
  claim @segments.size > 0 and segments_cover(@segments, @segments[@segments.size - 1].end)
  claim are_in_order(@trims, 1)

// What an edge aims for, found the slow way.
spec fn target_in(segments: [Segment], edge: Int) -> Mix? {
  opaque

  claim if result is some(aim) { aim.is_within(highest_aim) }

  if segments.find_where(segment => edge < segment.end) is some(at) {
    segments[at].target
  } else {
    none
  }
}

fn segment_at(segments: [Segment], edge: Size) -> Segment {
  proved require segments.size > 0 and segments_cover(segments, segments[segments.size - 1].end)
  claim result.first <= edge < result.end
  claim every other in result.first..result.end {
    identical(target_in(segments, other), result.target)
  }

  at = segments.partition_point(segment => segment.end <= edge)
  segment = segments[at]
  prove every other in segment.first..segment.end {
    identical(target_in(segments, other), segment.target)
  } by {
    segment_has_target(segments, segments[segments.size - 1].end, at, other)
  }

  segment
}

fn Plan.trims_from(self, edge: Size) -> [Trim] {
  @trims[@trims.partition_point(trim => trim.edge < edge)..]
}

fn Plan.gain(self, edge: Size) -> F64 {
  claim 0.0 <= result <= 1.0
  claim every trim in @trims {
    if trim.edge == edge { result <= trim.gain }
  }

  if @trims_from(edge).first() is some(trim) and trim.edge == edge { trim.gain } else { 1.0 }
}

fn Plan.target(self, edge: Size) -> Mix? {
  claim identical(result, @aim(edge))

  segment_at(@segments, edge).target
}

// The mix that an edge aims for before it's turned down, or none if it's as recorded.
pub spec fn Plan.aim(self, edge: Int) -> Mix? { target_in(@segments, edge) }

// Whether a block is to be left exactly as it is.
pub spec fn Plan.copies(self, block: Int) -> Bool {
  @aim(block) is none and @aim(block + 1) is none
}

spec fn Plan.mix_at(self, edge: Size) -> Mix {
  claim result.is_within(128.0)

  @aim(edge)?.scaled(@gain(edge)) else mix.unchanged
}

// What's done to a block: the mixes at its two edges, each turned down as far as it has to be.
pub spec fn Plan.planned(self, block: Int) -> Ramp? {
  opaque

  claim if 0 <= block < 1 << 56 { (result is none) == @copies(block) }
  claim if result is some(ramp) { ramp.is_moderate() }

  if block < 0 or block >= 1 << 56 or @copies(block) { return none }
  Ramp { from: @mix_at(Size(block)), to: @mix_at(Size(block + 1)) }
}

fn Plan.mix(self, edge: Size) -> Mix { @target(edge)?.scaled(@gain(edge)) else mix.unchanged }

// Whether a stretch is given a mix that isn't its own repair.
fn is_foreign(target: Mix?, stretch: Stretch) -> Bool {
  aim = target else return false
  own = stretch.repair() else return true
  aim != own.mix()
}

// A block with a neighbor's mix counts even if that's the same at both its edges, as it is in one
// block of silence, or of another repair, between two repairs that are the same.
spec fn is_crossfade(segments: [Segment], stretch: Stretch, at: Int) -> Bool {
  target_in(segments, at) != target_in(segments, at + 1)
    or is_foreign(target_in(segments, at), stretch)
}

fn find_crossfades(segments: [Segment], stretches: [Stretch]) -> List<Size> {
  proved require segments.size > 0 and segments_cover(segments, segments[segments.size - 1].end)
  claim every stretch in stretches {
    every at in stretch.first..stretch.end {
      if is_crossfade(segments, stretch, at) { result.has(Size(at)) }
    }
  }

  var crossfades = List<Size>()
  for stretch in stretches {
    var at = stretch.first
    while at < stretch.end {
      invariant every block in stretch.first..at {
        if is_crossfade(segments, stretch, block) { crossfades.has(Size(block)) }
      }

      segment = segment_at(segments, at)
      (start, end) = (segment.target, segment_at(segments, at + 1).target)
      if start != end or is_foreign(start, stretch) {
        crossfades.push(at)
        at += 1
      } else {
        at = max(at + 1, segment.end - 1)
      }
    }
  }

  crossfades
}

fn safe_trim(target: Mix, peaks: Peaks, ceiling: F64) -> F64 {
  claim if ceiling > 0.0 { 0.0 <= result <= 1.0 }

  // Floats can be over full scale already. Such a block may keep its peak, but not raise it.
  limit = if peaks.highest() > 1.0 { peaks.highest() } else { ceiling }
  bound = target.peak_bound(peaks)
  if bound > limit { limit / bound } else { 1.0 }
}

// Turns each of a segment's edges down as far as the blocks on its two sides need.
fn needed_trims(segment: Segment, blocks: Blocks, ceiling: F64) -> List<Trim> {
  require ceiling > 0.0, segment.first < segment.end <= blocks.count() + 1
  claim are_in_order(result, 1)
    and every trim in result { segment.first <= trim.edge < segment.end }
  claim if segment.target is some(target) {
    every edge in segment.first..segment.end { make_room(result, edge, target, blocks, ceiling) }
  }

  target = segment.target else return []
  var trims = List<Trim>(), before = 1.0
  if segment.first > 0 {
    before = safe_trim(target, blocks.peaks(segment.first - 1), ceiling)
  }

  for edge in segment.first..segment.end {
    invariant 0.0 <= before <= 1.0 and identical(before, room_in(edge - 1, target, blocks, ceiling))
    invariant are_in_order(trims, 1) and every trim in trims { segment.first <= trim.edge < edge }
    invariant every done in segment.first..edge { make_room(trims, done, target, blocks, ceiling) }

    after = if edge < blocks.count() { safe_trim(target, blocks.peaks(edge), ceiling) } else { 1.0 }
    if before < 1.0 or after < 1.0 { trims.push(Trim { edge, gain: min(before, after) }) }
    before = after
  }

  trims
}

// Makes the gain rise gently after each trim, going by `step` as far as the edge `last`. That only
// ever lowers a gain, so each stays safe.
fn eased(trims: [Trim], step: Int, last: Int) -> List<Trim> {
  proved require (step == 1 or step == -1) and are_in_order(trims, step)
  claim are_in_order(result, step)
  claim every trim in trims { turn_down(result, trim.edge, trim.gain) }

  var all = List<Trim>(), next = 0
  while next < trims.size {
    // Each trim that's been passed is in the result, at its own gain or a lower one.
    invariant every trim in trims[..next] { turn_down(all, trim.edge, trim.gain) }

    var edge = trims[next].edge, gain = trims[next].gain
    while gain < 1.0 {
      invariant 0 <= next <= trims.size and are_in_order(all, step) and gain >= 0.0
      invariant every done in all { comes_before(done.edge, edge, step) }
      invariant every trim in trims[next..] { not comes_before(trim.edge, edge, step) }

      if trims.get(next) is some(trim) and trim.edge == edge {
        (gain, next) = (min(gain, trim.gain), next + 1)
      }

      all.push(Trim { edge, gain })
      if edge == last { break }
      (edge, gain) = (edge + step, gain * trim_slope)
    }
  }

  all
}

// Returns the trims that all the edges need, in order.
fn trims_for(segments: [Segment], blocks: Blocks, ceiling: F64) -> List<Trim> {
  proved require segments_cover(segments, blocks.count() + 1)
  require ceiling > 0.0
  claim are_in_order(result, 1)
  claim every segment in segments { make_room_along(result, segment, blocks, ceiling) }

  lists = parallel.map(segments, segment => needed_trims(segment, blocks, ceiling))
  var needed = List<Trim>()
  for at, more in lists {
    invariant are_in_order(needed, 1)
      and every trim in needed { at > 0 and trim.edge < segments[at - 1].end }
    invariant every segment in segments[..at] { make_room_along(needed, segment, blocks, ceiling) }

    needed.extend(more)

    proof lower_trims_make_room(more, needed, segments[at], blocks, ceiling)
  }

  released = eased(needed, 1, blocks.count()).reversed()
  trims = eased(released, -1, 0).reversed()
  prove every trim in needed { turn_down(released, trim.edge, trim.gain) }
  prove every trim in released { turn_down(trims, trim.edge, trim.gain) }
  prove every segment in segments { make_room_along(trims, segment, blocks, ceiling) } by {
    lower_trims_make_room(needed, released, segment, blocks, ceiling)
    lower_trims_make_room(released, trims, segment, blocks, ceiling)
  }

  trims
}

// Whether the plan does with a stretch what its finding asks for. Healthy, uncertain and kept sound
// is copied, a repair is the one for its fault or the one that was decided, and any other change of
// mix is listed as a crossfade.
pub spec fn Plan.follows(self, stretch: Stretch) -> Bool {
  every at in stretch.first..stretch.end {
    match stretch.finding {
      :healthy | :uncertain(_, _) | :decided(:keep) => @copies(at)
      :silent => @copies(at) or @crossfades.has(Size(at))
      :decided(:repair(repair)) => (@aim(at) == @aim(at + 1) or @crossfades.has(Size(at)))
        and (at == stretch.first or (@aim(at) else mix.unchanged) == repair.mix())
      :certain(fault) => (@aim(at) == @aim(at + 1) or @crossfades.has(Size(at)))
        and (if @aim(at) is some(aim) {
          aim == fault.repair(stretch.energy).mix() or @crossfades.has(Size(at))
        })
        and (at == stretch.first
          or (@aim(at) is some(aim) and identical(aim, fault.repair(stretch.energy).mix())))
    }
  }
}

// Whether a block is at full gain, with nothing nearby that it's turned down for.
pub spec fn Plan.is_untrimmed(self, block: Size) -> Bool {
  @gain(block) == 1.0 and @gain(Size(block + 1)) == 1.0
}

// Inside a dead stretch, the weak side has no part in either output.
pub proof fn dead_side_is_replaced(plan: Plan, stretch: Stretch, live: Side, block: Size) {
  require plan.follows(stretch),
    stretch.finding == :certain(:dead_side),
    stretch.energy.is_stronger(live)
  require stretch.first < block < stretch.end - 1
  claim plan.planned(block) is some(ramp) and ramp.from.only_uses(live) and ramp.to.only_uses(live)
  claim if plan.is_untrimmed(block) and plan.planned(block) is some(ramp) {
    ramp.from.copies(live) and ramp.to.copies(live)
  }

  scaled_copy(live, plan.gain(block))
  scaled_copy(live, plan.gain(Size(block + 1)))
}

// Outside the crossfades, both edges of a block in a span have just the mix that was asked for, or
// that mix turned down.
pub proof fn decided_mix_is_used(plan: Plan, span: Stretch, repair: Repair, block: Size) {
  require plan.follows(span), identical(span.finding, :decided(:repair(repair)))
  require span.first <= block < span.end, span.end - span.first >= 3
  require not plan.crossfades.has(block)
  claim every edge in block..=block + 1 { (plan.aim(edge) else mix.unchanged) == repair.mix() }
}

// Whether the mix at each edge of a block is turned down far enough for that block's peaks.
pub spec fn Plan.has_room(self, block: Size, peaks: Peaks, ceiling: F64) -> Bool {
  every edge in block..=block + 1 {
    if @aim(edge) is some(aim) { @gain(edge) <= safe_trim(aim, peaks, ceiling) }
  }
}

// `ceiling` is the highest sample that can be stored.
pub fn Plan.new(stretches: [Stretch], blocks: Blocks, ceiling: F64) -> Plan {
  require divide(stretches, blocks.count())
  claim every stretch in stretches { result.follows(stretch) }
  claim every block in 0..blocks.count() { result.has_room(block, blocks.peaks(block), ceiling) }

  parts = needs_of(stretches, blocks)
  segments = segments_of(parts, blocks.count())
  trims = trims_for(segments, blocks, ceiling)
  crossfades = find_crossfades(segments, stretches)
  prove every index, stretch in stretches {
    every at in stretch.first..stretch.end { aims_suit(segments, stretch, at) }
  } by {
    block_suits(segments, parts, stretches, blocks.count(), index, at)
  }

  plan = Plan { segments, trims, crossfades }
  prove every block in 0..blocks.count() { plan.has_room(block, blocks.peaks(block), ceiling) } by {
    edge_has_room(plan, block, blocks, ceiling)
    edge_has_room(plan, block + 1, blocks, ceiling)
  }

  plan
}

// Returns none if the block is to be copied exactly.
pub fn Plan.ramp(self, block: Size) -> Ramp? {
  claim identical(result, @planned(block))

  if @target(block) is none and @target(block + 1) is none { return none }
  Ramp { from: @mix(block), to: @mix(block + 1) }
}

// Returns the end of a run of blocks that starts with `block`, and all have its ramp.
fn Plan.end_of_run(self, block: Size) -> Size {
  segment = segment_at(@segments, block)
  next_trim = if segment.target is none { none } else { @trims_from(block).first()?.edge }
  max(min(segment.end, next_trim else segment.end) - 1, block + 1)
}

// Passes on the blocks in `part`, in runs that each have one ramp or none.
pub fn Plan.each_run<E>(self, part: Run, handle: fn(Run, Ramp?) fails E) {
  var first = part.first
  while first < part.end {
    end = min(@end_of_run(first), part.end)
    handle(Run { first, end }, @ramp(first))
    first = end
  }
}

// Returns the lowest gain that was needed to keep this stretch from clipping.
pub fn Plan.lowest_trim(self, stretch: Stretch) -> F64 {
  var lowest = 1.0
  for trim in @trims_from(stretch.first) {
    if trim.edge > stretch.end { break }
    if @target(trim.edge) is not none { lowest = min(lowest, trim.gain) }
  }

  lowest
}
