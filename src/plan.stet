// Turns findings into a mix for every moment of the recording.
//
// The mix is set at the edges between blocks, and moves in a straight line across each block, so
// it can't jump. Each edge's mix is turned down until it's safe for the blocks on both sides. A
// sample inside a block is then a weighted average of two safe values, so it can't clip.
import ./diagnosis { Fault }
import ./dropouts { is_alive_in_silence, nearby_blocks }
import ./measure { Block, Energy, Peaks }
import ./mix { Blend, Mix, Ramp }
import ./survey { Stretch }

// Turning down and back up goes no faster than this factor in each block, which is 0.5 dB.
const trim_slope = 1.059

pub fn repair_for(fault: Fault, energy: Energy) -> Mix {
  match fault {
    :flipped => mix.gains(1.0, -1.0)
    :dead_side => {
      live = if energy.left > energy.right { mix.unchanged.left } else { mix.unchanged.right }
      Mix { left: live, right: live }
    }
    :uneven | :flipped_and_uneven => {
      louder = max(energy.left, energy.right)
      polarity = if fault.has_flip { -1.0 } else { 1.0 }
      mix.gains((louder / energy.left).sqrt(), polarity * (louder / energy.right).sqrt())
    }
    :sum_difference => Mix {
      left: Blend { of_left: 1.0, of_right: 1.0 },
      right: Blend { of_left: 1.0, of_right: -1.0 },
    }
  }
}

// What a block needs. One that's `free` is silent, and may hold a neighbor's crossfade.
type Need = untouched | free | repair(Mix)

fn need_of(stretch: Stretch) -> Need {
  claim (result is :repair(_)) == (stretch.finding is :certain(_))
  claim (result is :untouched) == (stretch.finding is :healthy | :uncertain(_, _))

  match stretch.finding {
    :healthy | :uncertain(_, _) => :untouched
    :silent => :free
    :certain(fault) => :repair(repair_for(fault, stretch.energy))
  }
}

// Returns what each block needs.
fn needs_of(stretches: [Stretch], blocks: [Block]) -> List<Need> {
  var needs = stretches.flat_map(each => List.filled(each.end - each.first, need_of(each)))

  // A side can cut out or come back during a silence, and what it recorded there has to be kept.
  for stretch in stretches {
    if stretch.finding != :certain(:dead_side) { continue }
    (side, dead) = (stretch.energy.weaker_side(), blocks[stretch.first..stretch.end])
    for (at, nearby) in [
      (stretch.first - 1, dead.first_items(nearby_blocks)),
      (stretch.end, dead.last_items(nearby_blocks)),
    ] {
      if needs.get(at) == :free and is_alive_in_silence(blocks[at], side, nearby) {
        needs[at] = :untouched
      }
    }
  }

  needs
}

// Returns the mix at the edge between two blocks, or none if the sound is as recorded there.
fn mix_between(before: Need, after: Need) -> Mix? {
  claim if before is :untouched or after is :untouched { result is none }
  claim if result is not none { before is :repair(_) or after is :repair(_) }

  match (before, after) {
    (:untouched, _) | (_, :untouched) | (:free, :free) => none
    (:repair(only), :free) | (:free, :repair(only)) => only
    (:repair(first), :repair(second)) => first.toward(second, 0.5)
  }
}

// `trim` is the gain, at most 1, that keeps `target` from clipping.
type Edge { target: Mix?, trim: F64 = 1.0 }

fn Edge.mix(self) -> Mix { @target?.scaled(@trim) else mix.unchanged }

// Block n lies between edges n and n + 1. `crossfades` lists the blocks that hold one, in order.
pub type Plan { edges: List<Edge>, pub readonly crossfades: List<Size> }

// Every block of a silent stretch that's mixed counts, even between two repairs that are the same.
fn find_crossfades(stretches: [Stretch], edges: [Edge]) -> List<Size> {
  var crossfades = List<Size>()
  for stretch in stretches {
    for at in stretch.first..stretch.end {
      (start, end) = (edges[at].target, edges[at + 1].target)
      if start != end or (stretch.finding == :silent and start is not none) { crossfades.push(at) }
    }
  }

  crossfades
}

fn safe_trim(target: Mix, peaks: Peaks, ceiling: F64) -> F64 {
  // Floats can be over full scale already. Such a block may keep its peak, but not raise it.
  limit = if peaks.highest() > 1.0 { peaks.highest() } else { ceiling }
  bound = target.peak_bound(peaks)
  if bound > limit { limit / bound } else { 1.0 }
}

fn trim_peaks(edit edges: [Edge], blocks: [Block], ceiling: F64) {
  require edges.size == blocks.size + 1

  for at, block in blocks {
    for edit edge in edges[at..at + 2] {
      target = edge.target else continue
      edge.trim = min(edge.trim, safe_trim(target, block.peaks, ceiling))
    }
  }

  // Easing in and out only ever lowers a trim, so each stays safe.
  for at in 1..edges.size {
    edges[at].trim = min(edges[at].trim, edges[at - 1].trim * trim_slope)
  }

  for at in reverse 0..blocks.size {
    edges[at].trim = min(edges[at].trim, edges[at + 1].trim * trim_slope)
  }
}

// The stretches have to cover the blocks in order. `ceiling` is the highest sample that can be
// stored.
pub fn Plan.new(stretches: [Stretch], blocks: [Block], ceiling: F64) -> Plan {
  var edges = List<Edge>(), previous = Need.free
  for need in needs_of(stretches, blocks) {
    edges.push(Edge { target: mix_between(previous, need) })
    previous = need
  }

  edges.push(Edge { target: mix_between(previous, :free) })
  trim_peaks(edit edges, blocks, ceiling)
  crossfades = find_crossfades(stretches, edges)
  Plan { edges, crossfades }
}

// Returns none if the block is to be copied exactly.
pub fn Plan.ramp(self, block: Size) -> Ramp? {
  claim (result is none) == (@edges[block].target is none and @edges[block + 1].target is none)

  (start, end) = (@edges[block], @edges[block + 1])
  if start.target is none and end.target is none { return none }
  Ramp { from: start.mix(), to: end.mix() }
}

// Returns the lowest gain that was needed to keep this stretch from clipping.
pub fn Plan.lowest_trim(self, stretch: Stretch) -> F64 {
  var lowest = 1.0
  for edge in @edges[stretch.first..stretch.end + 1] {
    if edge.target is not none { lowest = min(lowest, edge.trim) }
  }

  lowest
}
