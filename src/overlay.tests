import ./channels { Channels }
import ./repair { Decision }
import ./diagnosis { Finding }
import ./measure
import ./measurements { energy_with, span }
import ./pcm
import ./plain
import ./plain_repair
import ./plan { Plan }
import ./signals { Wiring, noise, packed }
import ./takes

const weak_right = energy_with(0.5, 0.03)

fn judged_as(first: Size, end: Size, finding: Finding) -> Stretch {
  Stretch { first, end, finding, energy: weak_right }
}

test "a span is one stretch, and what it leaves of others keeps its finding, however short" {
  (raised, kept) = (Finding.certain(:uneven), Finding.decided(:keep))
  judged = [judged_as(0, 5, raised), judged_as(5, 7, :silent), judged_as(7, 12, :healthy)]
  stretches = apply([span(1, 2), span(2, 3), span(4, 8)], judged, 12)
  expect stretches.map(each => (Int(each.end), each.finding))
    == [(1, raised), (2, kept), (3, kept), (4, raised), (8, kept), (12, Finding.healthy)]
  expect stretches[0].energy == weak_right and stretches[3].energy == weak_right
  expect apply([], judged, 12) == judged
  expect apply([span(0, 12)], judged, 12) == [span(0, 12)]
}

test "cutting a dead stretch doesn't move the crossfade at its other end" {
  // The hiss in the silence is like that of the dead blocks, apart from the first two.
  right = takes.sound(2, takes.cycled([-70.0, -70.0, -80.0, -80.0] + List.filled(8, -70.0), 12))
  left = takes.sound(1, [-70.0, -70.0] + List.filled(10, -20.0))
  blocks = packed(takes.measured(right, left, false))
  judged = [judged_as(0, 2, :silent), judged_as(2, 12, :certain(:dead_side))]
  expect Plan(judged, blocks, 1.0).crossfades == [1]
  expect Plan(apply([span(4, 12)], judged, 12), blocks, 1.0).crossfades == [1, 3]
}

const block_frames = 8

type Length = Int where 1 <= it <= 5
type Gap = Int where 0 <= it <= 6

// A stretch of sound, and what's found there, which needn't be true.
data Part { wiring: Wiring, is_loud: Bool, blocks: Length, finding: Finding }

// Returns each block's sound, and the stretches. Dead stretches beside silence have a rule of their
// own, so `has_dropouts` makes those by turns.
fn take_of(parts: [Part], has_dropouts: Bool) -> (List<Channels>, List<Stretch>) {
  var sounds = List<Channels>(), judged = List<Stretch>()
  for at, part in parts {
    by_turns: Finding = if at % 2 == 0 { :silent } else { :certain(:dead_side) }
    finding = if has_dropouts or part.finding is :decided(_) { by_turns } else { part.finding }
    judged.push(judged_as(sounds.size, sounds.size + part.blocks, finding))
    for block in 0..part.blocks {
      peak = if part.is_loud and block != 2 { 0.999 } else { 0.001 * F64(1 + block % 2) }
      sounds.push(noise(part.wiring, block_frames, peak))
    }
  }

  (sounds, judged)
}

// Returns as many of the spans as fit in `count` blocks.
fn spans_of(wishes: [(Gap, Length, Decision)], count: Size) -> List<Stretch> {
  var spans = List<Stretch>()
  for (gap, length, decided) in wishes {
    first = (spans.last()?.end else 0) + gap
    if first < count { spans.push(span(first, min(first + length, count), decided)) }
  }

  spans
}

test "the output is the plain repair, whatever is judged and decided" (
  encoding: pcm.Encoding,
  parts: [Part; 5],
  has_dropouts: Bool,
  wishes: [(Gap, Length, Decision); 4],
) {
  (sounds, judged) = take_of(parts, has_dropouts)
  spans = spans_of(wishes, sounds.size)
  inputs = sounds.map(sound => sound.encoded(encoding))
  blocks = packed(inputs.map(bytes => measure.block(encoding, bytes)))
  repairs = Plan(apply(spans, judged, sounds.size), blocks, pcm.ceiling(encoding))

  var outputs = copy inputs
  for at, edit bytes in outputs {
    ramp = repairs.ramp(at) else continue
    expect ramp.apply(encoding, block_frames, edit bytes) is some(peak) and F32(peak) <= 1.0
  }

  expected = plain_repair.repair(encoding, inputs.flatten(), judged, block_frames, spans)
  expect plain.agree(plain.samples(encoding, outputs.flatten()), expected.samples)
  expect repairs.crossfades == expected.crossfades
  for Stretch { first, end, finding, .. } in spans {
    if finding == :decided(:keep) { expect outputs[first..end] == inputs[first..end] }
  }
}

// One silent block may hold the crossfade from the stretch beyond it, so that's beside a span too.
fn is_beside(at: Int, decided: Stretch, judged: [Stretch]) -> Bool {
  slivers = judged.filter(each => each.finding == :silent and each.end == each.first + 1)
  before = 1 + slivers.count(each => each.end == decided.first)
  after = 1 + slivers.count(each => each.first == decided.end)
  decided.first - before <= at < decided.end + after
}

test "outside the spans, only the crossfades beside them change, unless something is turned down" (
  parts: [Part; 8],
  has_dropouts: Bool,
  wishes: [(Gap, Length, Decision); 2],
) {
  (sounds, judged) = take_of(parts, has_dropouts)
  spans = spans_of(wishes, sounds.size)
  blocks = packed(sounds.map(sound => sound.measured()))

  // With this much room, nothing is turned down.
  (without, with_spans) =
    (Plan(judged, blocks, 1000.0), Plan(apply(spans, judged, sounds.size), blocks, 1000.0))
  for at in 0..sounds.size {
    if spans.any(each => is_beside(at, each, judged)) { continue }
    expect with_spans.ramp(at) == without.ramp(at)
    expect with_spans.crossfades.has(at) == without.crossfades.has(at)
  }
}
