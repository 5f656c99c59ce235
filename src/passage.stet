// A passage is sound that's judged together, by its totals. It may become several stretches.
import ./blocks { Blocks }
import ./diagnosis { Evidence, Fault }
import ./measure { Energy, Side }
import ./runs { Run }

// These are in seconds.
pub const long_pause = 2.0     // A pause this long is a stretch of its own.
pub const brief_passage = 1.0  // A shorter passage says little by itself.

// A passage with no evidence is healthy.
pub table Kind | has_evidence: Bool {
  sound        | true   // anything but the kinds below
  dropout      | true   // a side was found to be dead, block by block
  edge         | false  // only a block in which a side cut out or came back
  pause        | true   // a long pause in a dropout, which is reported with that one's evidence
  even_pause   | false  // such a pause, if its two sides are about as loud as each other
}

// `run` begins and ends with sound. Pieces that are judged together each have the evidence of the
// whole. That leaves out the `moments`, which are judged by themselves.
pub data Passage { run: Run, kind: Kind, evidence: Evidence, moments: List<Run> = [] }

pub fn Passage.energy(self) -> Energy { @evidence.energy }

pub fn Passage.seconds(self) -> F64 { @evidence.seconds }

pub fn Passage.is_brief(self) -> Bool { @seconds() < brief_passage }

// The fault that its totals suggest, whether or not its weaker side is steady.
pub fn Passage.suspect(self) -> Fault? { diagnosis.suspect(@energy()) }

pub fn Passage.weaker_side(self) -> Side { @energy().weaker_side() }

pub fn Passage.absorb(edit self, next: Passage) {
  if next.kind == :sound { @kind = :sound }
  @run.end = next.run.end
  @evidence.add(next.evidence)
  @moments.extend(next.moments)
}

pub spec fn have_no_dropouts(passages: [Passage]) -> Bool {
  every passage in passages { passage.kind != :dropout }
}

// The block next to a dropout may be partly dead, so it isn't evidence. This returns the rest of a
// run, which is one of `count` that divide up the sound in `part`.
pub fn evidence_in(run: Run, index: Size, count: Size, part: Run, blocks: Blocks) -> Run {
  skips_first = part.first > 0 and index == 0
  skips_last = part.end < blocks.count() and index == count - 1
  first = run.first + Int(skips_first)
  Run { first, end: max(run.end - Int(skips_last), first) }
}
