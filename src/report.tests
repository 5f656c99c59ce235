import ./measurements { energy_with, power_of, span }
import ./repair { Decision }
import ./times
import ./wav_files { layout_of }

test "the loss in mono" {
  expect loss_text(energy_with(1.0, 1.0, 1.0)) == "0.0 dB"
  expect loss_text(energy_with(1.0, 1.0, 0.0)) == "3.0 dB"
  expect loss_text(energy_with(1.0, 0.0, 0.0)) == "3.0 dB"
  expect loss_text(energy_with(1.0, 1.0, -0.98)) == "20.0 dB"
  expect loss_text(energy_with(1.0, 1.0, each(-1.0, -1.0000001))) == "all"
  expect loss_text(energy_with(0.0, 0.0, 0.0)) == "-"
}

test "how sound survives in mono" {
  expect survival(energy_with(1.0, 1.0, 0.0)) == :survives
  expect survival(energy_with(1.0, 1.0, -0.5)) == :thin
  expect survival(energy_with(1.0, 1.0, -0.9)) == :vanishes
  expect survival(energy_with(0.0, 0.0, 0.0)) is none
}

test "a time is printed in minutes, or in hours if it has any" {
  expect time_text(61 * 44100 + 882, 44100) == "1:01.020"
  expect time_text(3723 * 48000, 48000) == "1:02:03.000"
}

// These are in decibels, in tenths, and in half seconds.
type Gap = Int where -45 <= it <= 45
type Correlation = Int where -10 <= it <= 10
type Length = Int where 1 <= it <= 6

fn judged_row(
  gap: Gap,
  correlation: Correlation,
  length: Length,
  takes_turns: Bool,
  leave: [Fault],
) -> Row {
  sound = energy_with(1.0, power_of(-F64(gap)), F64(correlation) / 10.0)
  evidence = diagnosis.Evidence { energy: sound, seconds: F64(length) / 2.0 }
  finding = diagnosis.judge(evidence, diagnosis.Context { is_dropout: true, takes_turns }, leave)
  stretch = Stretch { first: 0, end: 1, finding, energy: sound }
  Row { stretch, before: sound, after: sound, lowest_trim: 1.0 }
}

test "a row names all that's suspected, whatever is repaired, doubted or left" (
  gap: Gap,
  correlation: Correlation,
  length: Length,
  takes_turns: Bool,
  leave: List<Fault>,
) {
  row = judged_row(gap, correlation, length, takes_turns, leave)
  (words, _) = row.finding_and_repair()

  fault = diagnosis.suspect(row.before)
  expect words.contains("flipped") == (fault?.has_flip == true)
  expect words.contains("uneven") == (fault?.has_level_gap == true)
  expect words.contains("dead") == (fault == :dead_side)
  expect words.contains("sum and difference") == (fault == :sum_difference)
}

test "a proposal is what its row says it would do, without any note on peaks" (
  gap: Gap,
  correlation: Correlation,
  length: Length,
  takes_turns: Bool,
  leave: List<Fault>,
) {
  row = Row { ..judged_row(gap, correlation, length, takes_turns, leave), lowest_trim: 0.5 }
  (_, repair) = row.finding_and_repair()
  expect proposal(row.stretch)
    == if repair.cut_text(" (would also ") is (done, some(more)) {
      "{done}, {more.cut(')').0}"
    } else {
      repair.cut_text(" (would ").1.map(rest => "{rest.cut(')').0}")
    }
}

test "a proposed raise is the gap as it's measured, even where that's about to round up" {
  gap = F64(each(30..399)) / 10.0 + 0.05
  for nudge in -8..=8 {
    energy = energy_with(0.3 * power_of(gap) * (1.0 + F64(nudge) * F64.epsilon()), 0.3)
    stretch = Stretch { first: 0, end: 3, finding: :uncertain(:uneven, :borderline), energy }
    expect proposal(stretch) == "raise right {energy.balance().to_fixed(1)} dB"
  }
}

fn decided_row(decided: Decision, lowest_trim: F64 = 1.0) -> (Text, Text) {
  stretch = span(0, 3, decided)
  Row { stretch, before: Energy {}, after: Energy {}, lowest_trim }.finding_and_repair()
}

test "a decided row has its repair, and any note on peaks" {
  repair = Repair.invert_and_raise(:left, Raise.by(:right, 2.0))
  expect decided_row(:keep) == ("your decision", "none")
  expect decided_row(:repair(repair)) == ("your decision", "invert left, raise right 6.0 dB")
  expect decided_row(:repair(:swap_sides), 0.5).1 == "swap sides; peaks turned down by up to 6.0 dB"
}

test "a row's own times name its edges, unless they print as the length" (
  frames: u32,
  any_rate: wav.SampleRate,
  pick: u32,
) {
  rate = each(any_rate, 1, 7999, 11_025, 44_100, 48_000)
  layout = layout_of(frames, rate)
  count = layout.block_count()
  for edge in [pick % (count + 1), max(count - 1, 0), count] {
    time = time_at(layout, edge)
    expect times.edge_at(time, layout) == if time == time_at(layout, count) { count } else { edge }
  }
}
