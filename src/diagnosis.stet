// Decides what's wrong with one passage of sound, and whether that's sure enough to act on.
import ./repair { Decision, Gain, Raise, Repair }
import ./measure { Energy, Side }

// A wide gap between the levels may be a moment of panning, so it takes this many seconds of sound
// to believe.
pub const seconds_for_levels = 2.0

pub table Fault      | seconds_needed: F64 | has_flip: Bool | has_level_gap: Bool {
  flipped            | 1.0                 | true           | false
  dead_side          | 1.0                 | false          | false
  uneven             | seconds_for_levels  | false          | true
  flipped_and_uneven | seconds_for_levels  | true           | true
  sum_difference     | seconds_for_levels  | false          | false
}

// It's reported as the gap that was measured, which `Raise.by` could round the other way.
fn raise_for(energy: Energy) -> Raise {
  gain = Gain.of(energy.evening_gain()) else panic("a side that weak is dead")
  Raise { side: energy.weaker_side(), gain, decibels: energy.balance().abs() }
}

// Returns the repair for this fault, in sound with that energy.
pub fn Fault.repair(self, energy: Energy) -> Repair {
  // It's the weak side that's replaced, and the live one is kept.
  claim every live: Side {
    if self == :dead_side and energy.is_stronger(live) { result == :copy_from(live) }
  }

  match self {
    :flipped => :invert(:right)
    :dead_side => :copy_from(energy.weaker_side().other())
    :uneven => :raise(raise_for(energy))
    :flipped_and_uneven => :invert_and_raise(:right, raise_for(energy))
    :sum_difference => :decode(:left)
  }
}

pub table Doubt | reason: Str {
  too_short     | "there's too little sound to be sure"
  borderline    | "the measurements are borderline"
  unrelated     | "the sides may hold different things"
  takes_turns   | "the sound moves from side to side, which may be meant"
  interrupted   | "the side isn't dead all the way through"
  burst         | "it would come out far too loud"
  offset        | "it would raise a constant offset"
  overruled     | "you asked to leave it"
}

// `decided` is the editor's word, which takes the place of what was judged.
pub type Finding = silent | healthy | uncertain(Fault, Doubt) | certain(Fault) | decided(Decision)

// What was measured in some sound, without its pauses.
pub data Evidence {
  energy: Energy = Energy {},
  seconds: F64 = 0.0,
  is_steady: Bool = false,  // the weaker side stays at one level, whatever the other does
}

pub fn Evidence.add(edit self, other: Evidence) {
  @energy.add(other.energy)
  @seconds += other.seconds
  @is_steady = @is_steady or other.is_steady
}

// What else bears on a finding.
pub data Context {
  is_dropout: Bool = false,   // a dead side was found block by block, and not just in the totals
  takes_turns: Bool = false,  // a passage close by leans the other way
  offset: F64 = 0.0,          // the weaker side's mean, over the one stretch that's being judged
}

// Gaps between the two sides' levels, in decibels.
const noticeable_gap = 3.0
pub const uneven_gap = 5.0
const sum_difference_gap = 6.0
const wide_gap = 10.0
const dead_gap_if_silent = 20.0
const dead_gap_if_steady = 20.0
const dead_gap = 40.0

pub const weak_correlation = 0.25
pub const strong_correlation = 0.5
const close_tracking = 0.85

const shortest_turn = 1.0  // in seconds

// A raise may add this much of full scale to a side's offset.
const offset_tolerance = 0.05

// `is_steady` says that the weaker side stays at one level, as hiss and hum do.
pub fn has_dead_side(energy: Energy, is_steady: Bool = false) -> Bool {
  gap = energy.balance().abs()
  gap >= dead_gap
    or (gap >= dead_gap_if_silent and energy.has_silent_side())
    or (gap >= dead_gap_if_steady and is_steady and energy.correlation().abs() <= weak_correlation)
}

// Returns the fault that best explains the measurements, however faintly.
//
// Healthy stereo has even levels and channels that are alike. Taking the sum and difference trades
// those two: the channels become unrelated, and the left becomes the louder.
pub fn suspect(energy: Energy, is_steady: Bool = false) -> Fault? {
  (gap, correlation) = (energy.balance().abs(), energy.correlation())
  if has_dead_side(energy, is_steady) {
    :dead_side
  } else if energy.balance() >= noticeable_gap and correlation.abs() < strong_correlation {
    :sum_difference
  } else if correlation <= -weak_correlation {
    if gap >= uneven_gap { :flipped_and_uneven } else { :flipped }
  } else if gap >= noticeable_gap {
    :uneven
  } else {
    none
  }
}

// Whether two passages are alike, except that they lean opposite ways. Panning and conversation do
// that, and a bad cable doesn't.
pub fn are_mirror_images(one: Evidence, other: Evidence) -> Bool {
  (a, b) = (one.energy, other.energy)

  // Of two speakers who take turns over the same hiss, only the louder may be 20 dB above it.
  are_both_lopsided = min(a.balance().abs(), b.balance().abs()) >= wide_gap
  is_same_kind = has_dead_side(a, one.is_steady) == has_dead_side(b, other.is_steady)
    or (are_both_lopsided and has_dead_side(a) == has_dead_side(b))

  min(a.balance(), b.balance()) <= -noticeable_gap
    and max(a.balance(), b.balance()) >= noticeable_gap
    and (a.correlation() - b.correlation()).abs() < strong_correlation
    and is_same_kind
}

// Whether a passage could be one person's turn, on a microphone of their own.
fn Evidence.may_be_turn(self) -> Bool {
  @seconds >= shortest_turn
    and @energy.balance().abs() >= wide_gap
    and suspect(@energy, @is_steady) is :dead_side | :uneven | :flipped_and_uneven
}

// Two speakers needn't be alike, since the level of the bleed decides whether a side is called dead
// or uneven.
pub fn are_opposite_speakers(one: Evidence, other: Evidence) -> Bool {
  one.energy.weaker_side() != other.energy.weaker_side()
    and one.may_be_turn()
    and other.may_be_turn()
}

fn is_clear(fault: Fault, energy: Energy) -> Bool {
  (gap, correlation) = (energy.balance().abs(), energy.correlation())
  match fault {
    :dead_side => true
    :flipped | :flipped_and_uneven => correlation <= -strong_correlation
    :uneven => gap >= uneven_gap and correlation >= strong_correlation
    :sum_difference => gap >= sum_difference_gap and correlation.abs() <= weak_correlation
  }
}

// How much larger the weaker side's offset would be, if that side were raised to match the other.
fn offset_growth(offset: F64, energy: Energy) -> F64 {
  offset.abs() * (energy.evening_gain() - 1.0)
}

fn doubt_about(fault: Fault, evidence: Evidence, context: Context, leave: [Fault]) -> Doubt? {
  if not is_clear(fault, evidence.energy) { return :borderline }
  if evidence.seconds < fault.seconds_needed { return :too_short }
  if context.takes_turns and fault != :flipped { return :takes_turns }
  if fault == :dead_side and not context.is_dropout { return :interrupted }

  needs_one_source = fault.has_level_gap or fault == :sum_difference
  if needs_one_source and evidence.energy.tracking() < close_tracking { return :unrelated }
  if fault.has_level_gap and offset_growth(context.offset, evidence.energy) > offset_tolerance {
    return :offset
  }

  is_partly_left = fault == :flipped_and_uneven and (leave.has(:flipped) or leave.has(:uneven))
  if leave.has(fault) or is_partly_left { :overruled } else { none }
}

// `leave` has the faults that the editor only wants reported.
pub fn judge(evidence: Evidence, context: Context, leave: [Fault]) -> Finding {
  claim (result == :silent) == evidence.energy.is_silent()
  claim if result is :certain(fault) { not leave.has(fault) }
  claim if suspect(evidence.energy, evidence.is_steady) is some(fault) and leave.has(fault) {
    result is not :certain(_)
  }

  claim if evidence.seconds < 1.0 { result is not :certain(_) }

  // Channels that add up well in mono are never made to cancel.
  claim if result is :certain(fault) and fault.has_flip { evidence.energy.correlation() < 0.0 }

  // Faint, steady noise is called dead on either side, and a side is only replaced if it's faint.
  claim if evidence.is_steady
      and evidence.energy.balance().abs() >= 20.0
      and evidence.energy.correlation().abs() <= 0.25 {
    result is :silent | :certain(:dead_side) | :uncertain(:dead_side, _)
  }

  claim if result == :certain(:dead_side) { evidence.energy.balance().abs() >= 20.0 }
  claim if result == :certain(:dead_side) { context.is_dropout }

  if evidence.energy.is_silent() { return :silent }
  fault = suspect(evidence.energy, evidence.is_steady) else return :healthy
  doubt = doubt_about(fault, evidence, context, leave) else return :certain(fault)
  if leave.has(fault) { return :uncertain(fault, doubt) }

  // Doubt about the levels is no reason to leave the polarity wrong.
  if fault == :flipped_and_uneven and doubt_about(:flipped, evidence, context, leave) is none {
    return :certain(:flipped)
  }

  :uncertain(fault, doubt)
}

// Judges sound that's never to be repaired. A fault that's clear is put down to too little sound.
pub fn only_report(evidence: Evidence) -> Finding {
  claim result is not :certain(_)

  if evidence.energy.is_silent() { return :silent }
  fault = suspect(evidence.energy, evidence.is_steady) else return :healthy
  :uncertain(fault, if is_clear(fault, evidence.energy) { :too_short } else { :borderline })
}

// What a plain run reports is left wholly alone if it's named, and isn't repaired by another name.
pub proof fn named_fault_is_left(
  evidence: Evidence,
  context: Context,
  leave: [Fault],
  fault: Fault,
) {
  require leave.has(fault)
  require judge(evidence, context, []) == :certain(fault)
    or (judge(evidence, context, []) is :uncertain(doubted, _) and doubted == fault)
  claim judge(evidence, context, leave) is :uncertain(_, _)
}
