// Turns findings into a mix for every moment of the recording.
//
// The mix is set at the edges between blocks, and moves in a straight line across each block, so
// it can't jump. Each edge's mix is turned down until it's safe for the blocks on both sides. A
// sample inside a block is then a weighted average of two safe values, so it can't clip.
import parallel
import ./blocks { Blocks, Run }
import ./diagnosis { Fault }
import ./dropouts { is_alive_in_silence, nearby_blocks }
import ./measure { Energy, Peaks }
import ./mix { Blend, Mix, Ramp }
import ./survey { Stretch }

// Turning down and back up goes no faster than this factor in each block, which is 0.5 dB.
const trim_slope = 1.059

pub fn repair_for(fault: Fault, energy: Energy) -> Mix {
  match fault {
    :flipped => mix.gains(1.0, -1.0)
    :dead_side => {
      live = if energy.left > energy.right { mix.unchanged.left } else { mix.unchanged.right }
      Mix { left: live, right: live }
    }
    :uneven | :flipped_and_uneven => {
      louder = max(energy.left, energy.right)
      polarity = if fault.has_flip { -1.0 } else { 1.0 }
      mix.gains((louder / energy.left).sqrt(), polarity * (louder / energy.right).sqrt())
    }
    :sum_difference => Mix {
      left: Blend { of_left: 1.0, of_right: 1.0 },
      right: Blend { of_left: 1.0, of_right: -1.0 },
    }
  }
}

// What a block needs. One that's `free` is silent, and may hold a neighbor's crossfade.
type Need = untouched | free | repair(Mix)

fn need_of(stretch: Stretch) -> Need {
  claim (result is :repair(_)) == (stretch.finding is :certain(_))
  claim (result is :untouched) == (stretch.finding is :healthy | :uncertain(_, _))

  match stretch.finding {
    :healthy | :uncertain(_, _) => :untouched
    :silent => :free
    :certain(fault) => :repair(repair_for(fault, stretch.energy))
  }
}

// The blocks from `first` up to `end`, which all have one need.
type Part { first: Size, end: Size, need: Need }

// A side can cut out or come back during a silence, and what it recorded there has to be kept. This
// returns the blocks beside a dead stretch that show that, in order.
fn living_silences(stretches: [Stretch], blocks: Blocks) -> List<Int> {
  var living = List<Int>()
  for index, stretch in stretches {
    if stretch.finding != :certain(:dead_side) { continue }
    (side, count) = (stretch.energy.weaker_side(), min(stretch.end - stretch.first, nearby_blocks))
    for (neighbor, at, nearby) in [
      (index - 1, stretch.first - 1, Run { first: stretch.first, end: stretch.first + count }),
      (index + 1, stretch.end, Run { first: stretch.end - count, end: stretch.end }),
    ] {
      is_silent = stretches.get(neighbor)?.finding == :silent
      if is_silent and is_alive_in_silence(blocks.block(at), side, blocks.list(nearby)) {
        living.push(at)
      }
    }
  }

  living.dedup()
  living
}

// Returns parts that cover the blocks in order.
fn needs_of(stretches: [Stretch], blocks: Blocks) -> List<Part> {
  living = living_silences(stretches, blocks)
  var parts = List<Part>(), next = 0
  for stretch in stretches {
    var first = stretch.first
    need = need_of(stretch)
    while living.get(next) is some(at) and at < stretch.end {
      parts.push(Part { first, end: at, need })
      parts.push(Part { first: at, end: at + 1, need: :untouched })
      (first, next) = (at + 1, next + 1)
    }

    parts.push(Part { first, end: stretch.end, need })
  }

  parts.filter(part => part.first < part.end)
}

// Returns the mix at the edge between two blocks, or none if the sound is as recorded there.
fn mix_between(before: Need, after: Need) -> Mix? {
  claim if before is :untouched or after is :untouched { result is none }
  claim if result is not none { before is :repair(_) or after is :repair(_) }

  match (before, after) {
    (:untouched, _) | (_, :untouched) | (:free, :free) => none
    (:repair(only), :free) | (:free, :repair(only)) => only
    (:repair(first), :repair(second)) => first.toward(second, 0.5)
  }
}

// The edges from `first` up to `end`, which all aim for one mix, or are all as recorded.
type Span { first: Size, end: Size, target: Mix? }

// Returns spans that cover the edges in order.
fn spans_of(parts: [Part]) -> List<Span> {
  var spans = List<Span>(), previous = Need.free, edge: Size = 0
  for Part { first, end, need } in parts {
    spans.push(Span { first, end: first + 1, target: mix_between(previous, need) })
    if first + 1 < end {
      spans.push(Span { first: first + 1, end, target: mix_between(need, need) })
    }

    (previous, edge) = (need, end)
  }

  spans.push(Span { first: edge, end: edge + 1, target: mix_between(previous, :free) })
  spans
}

// A gain under 1 at one edge, which keeps its target from clipping.
type Trim { edge: Int, gain: F64 }

// Block n lies between edges n and n + 1. `trims` are in order, and an edge with none has its full
// gain. `crossfades` lists the blocks that hold one, in order.
pub type Plan { spans: List<Span>, trims: List<Trim>, pub readonly crossfades: List<Size> = [] }

fn Plan.span(self, edge: Size) -> Span { @spans[@spans.partition_point(span => span.end <= edge)] }

fn Plan.trims_from(self, edge: Size) -> [Trim] {
  @trims[@trims.partition_point(trim => trim.edge < edge)..]
}

fn Plan.gain(self, edge: Size) -> F64 {
  if @trims_from(edge).first() is some(trim) and trim.edge == edge { trim.gain } else { 1.0 }
}

fn Plan.target(self, edge: Size) -> Mix? { @span(edge).target }

fn Plan.mix(self, edge: Size) -> Mix { @target(edge)?.scaled(@gain(edge)) else mix.unchanged }

// Every block of a silent stretch that's mixed counts, even between two repairs that are the same.
fn Plan.find_crossfades(self, stretches: [Stretch]) -> List<Size> {
  var crossfades = List<Size>()
  for stretch in stretches {
    var at = stretch.first
    while at < stretch.end {
      (start, end) = (@target(at), @target(at + 1))
      if start != end or (stretch.finding == :silent and start is not none) {
        crossfades.push(at)
        at += 1
      } else {
        at = max(at + 1, @span(at).end - 1)
      }
    }
  }

  crossfades
}

fn safe_trim(target: Mix, peaks: Peaks, ceiling: F64) -> F64 {
  // Floats can be over full scale already. Such a block may keep its peak, but not raise it.
  limit = if peaks.highest() > 1.0 { peaks.highest() } else { ceiling }
  bound = target.peak_bound(peaks)
  if bound > limit { limit / bound } else { 1.0 }
}

// Turns each of a span's edges down as far as the blocks on its two sides need.
fn needed_trims(span: Span, blocks: Blocks, ceiling: F64) -> List<Trim> {
  target = span.target else return []
  var trims = List<Trim>(), before = 1.0
  if span.first > 0 {
    before = safe_trim(target, blocks.peaks(span.first - 1), ceiling)
  }

  for edge in span.first..span.end {
    after = if edge < blocks.count() { safe_trim(target, blocks.peaks(edge), ceiling) } else { 1.0 }
    if before < 1.0 or after < 1.0 { trims.push(Trim { edge, gain: min(before, after) }) }
    before = after
  }

  trims
}

// Makes the gain rise gently after each trim, going by `step` as far as the edge `last`. That only
// ever lowers a gain, so each stays safe.
fn eased(trims: [Trim], step: Int, last: Int) -> List<Trim> {
  var all = List<Trim>(), next = 0
  while next < trims.size {
    var edge = trims[next].edge, gain = trims[next].gain
    while gain < 1.0 {
      if trims.get(next) is some(trim) and trim.edge == edge {
        (gain, next) = (min(gain, trim.gain), next + 1)
      }

      all.push(Trim { edge, gain })
      if edge == last { break }
      (edge, gain) = (edge + step, gain * trim_slope)
    }
  }

  all
}

// The stretches have to cover the blocks in order. `ceiling` is the highest sample that can be
// stored.
pub fn Plan.new(stretches: [Stretch], blocks: Blocks, ceiling: F64) -> Plan {
  spans = spans_of(needs_of(stretches, blocks))
  var trims = parallel.map(spans, span => needed_trims(span, blocks, ceiling)).flatten()
  trims = eased(trims, 1, blocks.count())
  trims.reverse()
  trims = eased(trims, -1, 0)
  trims.reverse()

  var plan = Plan { spans, trims }
  plan.crossfades = plan.find_crossfades(stretches)
  plan
}

// Returns none if the block is to be copied exactly.
pub fn Plan.ramp(self, block: Size) -> Ramp? {
  claim (result is none) == (@target(block) is none and @target(block + 1) is none)

  if @target(block) is none and @target(block + 1) is none { return none }
  Ramp { from: @mix(block), to: @mix(block + 1) }
}

// Returns the end of a run of blocks that starts with `block`, and all have its ramp.
fn Plan.end_of_run(self, block: Size) -> Size {
  span = @span(block)
  next_trim = if span.target is none { none } else { @trims_from(block).first()?.edge }
  max(min(span.end, next_trim else span.end) - 1, block + 1)
}

// Passes on the blocks in `part`, in runs that each have one ramp or none.
pub fn Plan.each_run<E>(self, part: Run, handle: fn(Run, Ramp?) fails E) {
  var first = part.first
  while first < part.end {
    end = min(@end_of_run(first), part.end)
    handle(Run { first, end }, @ramp(first))
    first = end
  }
}

// Returns the lowest gain that was needed to keep this stretch from clipping.
pub fn Plan.lowest_trim(self, stretch: Stretch) -> F64 {
  var lowest = 1.0
  for trim in @trims_from(stretch.first) {
    if trim.edge > stretch.end { break }
    if @target(trim.edge) is not none { lowest = min(lowest, trim.gain) }
  }

  lowest
}
