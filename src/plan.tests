import ./channels { Channels }
import ./repair { Gain, Raise }
import ./diagnosis { Fault, Finding }
import ./measure { Block }
import ./measurements { energy_with }
import ./pcm { Encoding }
import ./signals { Wiring, noise, packed }
import ./survey
import ./takes

const flip = mix.gains(1.0, -1.0)
const lopsided = energy_with(1.0, 0.01)

// Makes a stretch of one block for each finding.
fn plan_for(findings: [Finding], blocks: [Block], ceiling: F64 = 1.0) -> Plan {
  stretches = List.filled_by(findings.size, at => {
    Stretch { first: at, end: at + 1, finding: findings[at], energy: lopsided }
  })

  Plan(stretches, packed(blocks), ceiling)
}

fn quiet_blocks(count: Size) -> List<Block> {
  peaks = Peaks { left: 0.01, right: 0.01, sum: 0.02, difference: 0.02 }
  List.filled(count, Block { energy: lopsided, peaks })
}

test "each repair brings back even levels and channels that agree" {
  (wiring, fault) = each(
    (Wiring.flipped, Fault.flipped),
    (Wiring.dead_left, Fault.dead_side),
    (Wiring.dead_right, Fault.dead_side),
    (Wiring.weak_left, Fault.uneven),
    (Wiring.weak_right, Fault.uneven),
    (Wiring.weak_flipped_right, Fault.flipped_and_uneven),
    (Wiring.sum_difference, Fault.sum_difference),
  )
  var bytes = noise(wiring, 500).encoded(:int32)
  repair = fault.repair(measure.block(:int32, bytes).energy).mix()
  expect Ramp { from: repair, to: repair }.apply(:int32, 500, edit bytes) is not none

  (repaired, original) =
    (measure.block(:int32, bytes).energy, noise(:healthy, 500).measured().energy)
  expect repaired.correlation() > 0.75
  expect measure.decibels(repaired.left / original.left).abs() < 0.5
  expect measure.decibels(repaired.right / original.right).abs() < 0.5
}

test "a crossfade goes in the silence if there is any, and otherwise in the repaired stretch" {
  flipped = Finding.certain(:flipped)
  plan = plan_for([:healthy, flipped, flipped, :silent, :silent], quiet_blocks(5))
  expect plan.ramp(0) is none and plan.ramp(4) is none
  expect plan.ramp(1) == Ramp { from: mix.unchanged, to: flip }
  expect plan.ramp(2) == Ramp { from: flip, to: flip }
  expect plan.ramp(3) == Ramp { from: flip, to: mix.unchanged }
  expect plan.crossfades == [1, 3]
}

test "one silent block between two equal repairs is declared" {
  flipped = Finding.certain(:flipped)
  expect plan_for([flipped, :silent, flipped], quiet_blocks(3)).crossfades == [1]
}

// Returns the crossfades, if each finding lasts three blocks.
fn crossfades_for(findings: [Finding]) -> List<Size> {
  stretches = List.filled_by(findings.size, at => {
    Stretch { first: 3 * at, end: 3 * at + 3, finding: findings[at], energy: lopsided }
  })

  Plan(stretches, packed(quiet_blocks(3 * findings.size)), 1.0).crossfades
}

fn raise_right(gain: Gain) -> Finding { :decided(:repair(:raise(Raise.by(:right, gain)))) }

test "a decision needs no crossfade to a neighbor with the same mix" {
  (mine, neighbor) = each(
    (Finding.decided(:repair(:invert(:right))), Finding.certain(:flipped)),
    (Finding.decided(:repair(:copy_from(:left))), Finding.certain(:dead_side)),
    (Finding.decided(:repair(:decode(:left))), Finding.certain(:sum_difference)),
    (raise_right(10.0), Finding.certain(:uneven)),
    (raise_right(1.0), Finding.healthy),
    (raise_right(1.0), Finding.silent),
  )
  expect crossfades_for([neighbor, mine, mine, neighbor]) == []
}

test "one block of a repair that's left between two equal decisions is declared" {
  mine = each(Finding.decided(:repair(:swap_sides)), raise_right(2.4))
  left_over = Finding.certain(each(Fault.flipped, Fault.flipped_and_uneven))
  expect plan_for([mine, left_over, mine], quiet_blocks(3)).crossfades.has(1)
}

test "a repair that comes to nothing still gives a block to a crossfade, and a kept span doesn't" {
  expect crossfades_for([raise_right(1.0), :certain(:flipped)]) == [2, 3]
  expect crossfades_for([raise_right(1.0), raise_right(2.0)]) == [3]
  expect crossfades_for([:decided(:keep), :certain(:flipped)]) == [3]
}

test "only sure faults and declared crossfades are mixed, and the mix never jumps" (
  findings: List<Finding>,
) {
  plan = plan_for(findings, quiet_blocks(findings.size))
  for at, finding in findings {
    is_mixed = plan.ramp(at) is not none
    match finding {
      :healthy | :uncertain(_, _) | :decided(:keep) => expect not is_mixed
      :silent => expect is_mixed == plan.crossfades.has(at)
      :certain(_) | :decided(:repair(_)) => {}
    }

    if at > 0 {
      expect (plan.ramp(at - 1)?.to else mix.unchanged) == (plan.ramp(at)?.from else mix.unchanged)
    }
  }
}

test "one loud block turns a repair down gently, and only close by" {
  var blocks = quiet_blocks(101)
  blocks[50].peaks.right = 0.2
  plan = plan_for(List.filled(101, Finding.certain(:uneven)), blocks)
  trims = List.filled_by(102, edge => plan.gain(edge))
  expect trims[50].is_near(0.5, 1e-9) and trims[51].is_near(0.5, 1e-9)
  expect trims[30] == 1.0 and trims[70] == 1.0
  for at in 1..trims.size {
    expect (20.0 * (trims[at] / trims[at - 1]).log10()).abs() <= 0.5
  }
}

test "nothing clips, even if every finding is wrong" (
  encoding: Encoding,
  parts: List<(Finding, [(i16, i16); 4])>,
) {
  sounds = parts.map(
    ((_, frames)) => Channels {
      left: frames.map(frame => F64(frame.0) / 32768.0),
      right: frames.map(frame => F64(frame.1) / 32768.0),
    }.encoded(encoding)
  )

  blocks = sounds.map(sound => measure.block(encoding, sound))
  plan = plan_for(parts.map(part => part.0), blocks, pcm.ceiling(encoding))
  for at, sound in sounds {
    ramp = plan.ramp(at) else continue
    var bytes = copy sound
    expect ramp.apply(encoding, 4, edit bytes) is some(peak) and F32(peak) <= 1.0
  }
}

test "floats that were over full scale keep their level, and go no higher" {
  hot = Peaks { left: 2.0, right: 2.0, sum: 4.0, difference: 0.0 }
  expect safe_trim(flip, hot, 1.0) == 1.0
  expect safe_trim(mix.gains(1.0, 4.0), hot, 1.0) == 0.25
}

// A frame in or around a pause that runs from frame 1600 to frame 2400.
type NearPause = Int where 1280 <= it <= 2720

test "no block is mixed in which a dead side was still alive, even in a silence" (
  seed: u8,
  is_left_weak: Bool,
  before: NearPause,
  after: NearPause,
) {
  outer = takes.swells(seed, 10) + List.filled(5, -70.0)
  (live, healthy) = takes.stereo(seed, outer + takes.swells(seed, 30) + outer.reversed())
  (cut, back) = (before, live.size - after)
  measured = takes.measured(takes.zeroed(healthy, cut, back), live, is_left_weak)
  blocks = packed(measured, takes.block_seconds)
  plan = Plan(survey.find_stretches(blocks, []), blocks, 1.0)

  // The repair takes in the silent blocks next to the sound, for its crossfades, if they're dead.
  first = max(cut.ceil_div(takes.block_frames), if cut > 1440 { 14 } else { 0 })
  end = min(back / takes.block_frames, if after > 1440 { 46 } else { 60 })
  for at in 0..blocks.count() { expect (plan.ramp(at) is not none) == (first <= at < end) }
}

// The plain version has a need for every block, and a target and a gain for every edge.
type Edge { target: Mix?, gain: F64 = 1.0 }

fn Edge.mix(self) -> Mix { @target?.scaled(@gain) else mix.unchanged }

fn plain_needs(stretches: [Stretch], blocks: [Block]) -> List<Need> {
  var needs = stretches.flat_map(each => List.filled(each.end - each.first, need_of(each)))
  for stretch in stretches {
    if stretch.finding != :certain(:dead_side) { continue }
    (side, dead) = (stretch.energy.weaker_side(), blocks[stretch.first..stretch.end])
    for (at, nearby) in [
      (stretch.first - 1, dead.first_items(nearby_blocks)),
      (stretch.end, dead.last_items(nearby_blocks)),
    ] {
      if needs.get(at) == :free and is_alive_in_silence(blocks[at], side, nearby) {
        needs[at] = :untouched
      }
    }
  }

  needs
}

fn plain_edges(stretches: [Stretch], blocks: [Block]) -> List<Edge> {
  needs = plain_needs(stretches, blocks)
  var edges = List.filled_by(blocks.size + 1, at => {
    Edge { target: mix_between(needs.get(at - 1) else :free, needs.get(at) else :free) }
  })

  for at, block in blocks {
    for edit edge in edges[at..at + 2] {
      target = edge.target else continue
      edge.gain = min(edge.gain, safe_trim(target, block.peaks, 1.0))
    }
  }

  for at in 1..edges.size {
    edges[at].gain = min(edges[at].gain, edges[at - 1].gain * trim_slope)
  }

  for at in reverse 0..blocks.size {
    edges[at].gain = min(edges[at].gain, edges[at + 1].gain * trim_slope)
  }

  edges
}

// Each part has a finding, a length, and the peak of one of its blocks.
fn random_survey(parts: [(Finding, u8, u8)]) -> (List<Stretch>, List<Block>) {
  var stretches = List<Stretch>(), blocks = List<Block>()
  for (finding, length, loudness) in parts {
    var more = quiet_blocks(if length < 128 { 1 + length % 3 } else { 1 + length % 32 })
    peak = F64(loudness) / 200.0
    loud = loudness % more.size
    more[loud].peaks = Peaks { left: peak, right: peak / 4.0, sum: 1.2 * peak, difference: peak }
    if loudness % 2 == 0 {
      for edit block in more { block.energy.right = 0.0 }
    }

    stretches.push(Stretch {
      first: blocks.size,
      end: blocks.size + more.size,
      finding,
      energy: lopsided,
    })

    blocks += more
  }

  (stretches, blocks)
}

test "the plan is exactly the plain one" (parts: [(Finding, u8, u8); 6], has_dropouts: Bool) {
  (stretches, blocks) = random_survey(List.filled_by(parts.size, at => {
    (finding, length, loudness) = parts[at]
    by_turns: Finding = if at % 2 == 0 { :silent } else { :certain(:dead_side) }
    (if has_dropouts { by_turns } else { finding }, length, loudness)
  }))

  (plan, edges) = (Plan(stretches, packed(blocks), 1.0), plain_edges(stretches, blocks))
  for stretch in stretches {
    var lowest = 1.0
    for at in stretch.first..stretch.end {
      (start, end) = (edges[at], edges[at + 1])
      is_mixed = start.target is not none or end.target is not none
      expect plan.ramp(at)
        == if is_mixed { Ramp { from: start.mix(), to: end.mix() } } else { none }
      is_own = start.target == mix_inside(need_of(stretch))
      expect plan.crossfades.has(at) == (start.target != end.target or (is_mixed and not is_own))
      for edge in [start, end] {
        if edge.target is not none { lowest = min(lowest, edge.gain) }
      }
    }

    expect plan.lowest_trim(stretch) == lowest

    var covered = stretch.first
    plan.each_run(stretch.run(), (run, ramp) => {
      expect covered == run.first and run.first < run.end
      for at in run.first..run.end { expect plan.ramp(at) == ramp }
      covered = run.end
    })

    expect covered == stretch.end
  }
}

// Repairs steady sound at -30 dBFS, which is miswired for so many frames in each part. Returns the
// findings, and by how many decibels the loudest block of the output is above the loudest input.
fn repair_of(parts: [(Wiring, Int)], is_mirrored: Bool = false) -> (List<Finding>, F64) {
  var sound = Channels {}
  for (wiring, frames) in parts {
    part = noise(wiring, Size(frames), peak: 0.07)
    sound.left += if is_mirrored { part.right } else { part.left }
    sound.right += if is_mirrored { part.left } else { part.right }
  }

  size = takes.block_frames
  recorded = List.filled_by(sound.left.size / size, at => Channels {
    left: sound.left[at * size..][..size],
    right: sound.right[at * size..][..size],
  })

  blocks = packed(recorded.map(block => block.measured()), takes.block_seconds)
  stretches = survey.find_stretches(blocks, [])
  plan = Plan(stretches, blocks, 1.0)
  var before = 0.0, after = 0.0
  for at, block in recorded {
    output = if plan.ramp(at) is some(ramp) { block.mixed(ramp, size) } else { block }
    (input, mixed) = (blocks.energy(at), output.measured().energy)
    before = max(before, max(input.left, input.right))
    after = max(after, max(mixed.left, mixed.right))
  }

  (stretches.map(stretch => stretch.finding), measure.decibels(after / before))
}

const raised = Finding.certain(:uneven)

test "the crossfade from another repair into a raise makes no burst" {
  (findings, rise) = repair_of([(:flipped, 6400), (:very_weak_right, 6400)])
  expect findings == [:certain(:flipped), raised] and rise < 1.0
}

test "a weak side that's at full level for a moment isn't raised into a burst" {
  moment = (Wiring.healthy, 80)
  weak = (Wiring.very_weak_right, 32_000)
  (findings, rise) = repair_of([weak, moment, weak][each(0, 1)..])
  expect findings.has(raised) and rise < 1.0
}

test "only the bursts are left out of a raise, and those close together are one" {
  moment = (Wiring.healthy, 40)
  weak = (Wiring.very_weak_right, 16_000)
  (findings, _) = repair_of([weak, moment, (:very_weak_right, 400), moment, weak, moment, weak])
  burst = Finding.uncertain(:uneven, :burst)
  expect findings == [raised, burst, raised, burst, raised]
}

// In frames, up to a third of a second.
type Glitch = Int where 0 <= it <= 533

test "whatever is beside or inside a raise, nothing comes out over 6 dB louder than any input" (
  is_mirrored: Bool,
  glitches: [(Wiring, Glitch); 3],
  neighbor: Wiring,
  delay: Glitch,
) {
  weak = (each(Wiring.very_weak_right, Wiring.weak_flipped_right), 12_000)
  parts = glitches.flat_map(((wiring, frames)) => [(wiring, Int(frames)), weak])
  expect repair_of(parts + [(neighbor, 4000 + delay), weak], is_mirrored).1 < 6.1
}
