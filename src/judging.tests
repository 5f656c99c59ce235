import ./diagnosis { Finding }
import ./measurements { Correlation, Level, block_at, silent_blocks }
import ./signals { blocks_of }
import ./surveys { dead, surveyed }
import ./takes { Phrase, steady }

test "a conversation from side to side is left alone" {
  turn = Finding.uncertain(:uneven, :takes_turns)
  expect surveyed(blocks_of([(:weak_right, 150), (:healthy, 100), (:weak_left, 150)])).outline()
    == [(150, turn), (250, :healthy), (400, turn)]
}

test "two speakers who take turns over hiss are left alone" {
  (talk, pause, wait) = (takes.swells(1, 20), List.filled(5, -56.0), List.filled(20, -56.0))
  (first, second) = (takes.sound(1, talk + pause + wait), takes.sound(2, wait + pause + talk))
  turn = Finding.uncertain(:dead_side, :takes_turns)
  expect surveyed(takes.measured(first, second, true), takes.block_seconds).outline()
    == [(25, turn), (45, turn)]
}

// These are in decibels, and in blocks.
type Bleed = Int where 11 <= it <= 60
type Turn = Int where 50 <= it <= 200
type Wait = Int where 0 <= it <= 490

test "two speakers on opposite sides are never both centered, at any level or correlation" (
  speakers: [(Level, Bleed, Correlation, Turn); 2],
  wait: Wait,
  is_left_first: Bool,
) {
  turns = List.filled_by(2, at => {
    (level, bleed, correlation, count) = speakers[at]
    (down, gap) = if (at == 0) == is_left_first { (level, bleed) } else { (level + bleed, -bleed) }
    List.filled(count, block_at(-F64(down), 0.999 * F64(gap), F64(correlation) / 11.0))
  })

  // One that's taken for sum and difference isn't a speaker.
  alone = turns.map(turn => surveyed(turn).findings()[0])
  if alone.any(finding => finding is :uncertain(:sum_difference, _)) { return }

  // Nor is steady sound at the level of the other's bleed, which is just a dead side's hum.
  if (speakers[0].0 + speakers[0].1 - speakers[1].0).abs() <= 3 { return }
  if (speakers[1].0 + speakers[1].1 - speakers[0].0).abs() <= 3 { return }

  // Steady noise isn't called dead if it falls right away, so a breath parts the two.
  both = surveyed(turns[0] + silent_blocks(2 + wait) + turns[1]).findings()
  for at, finding in [both[0], both[both.size - 1]] {
    match alone[at] {
      :certain(:flipped) | :certain(:flipped_and_uneven) => {
        expect finding is :certain(:flipped) | :uncertain(_, _)
      }
      :certain(fault) => expect finding == :uncertain(fault, :takes_turns)
      else => expect finding is :uncertain(_, _)
    }
  }
}

// What a weak side has for a while, and its offset in thousandths of full scale.
type Event = sound | pause | burst
type Offset = Int where -30 <= it <= 30
type WideGap = Int where 6 <= it <= 24

test "a side is raised just where that adds no more than 5% to the offset of that very stretch" (
  is_left_weak: Bool,
  is_flipped: Bool,
  gap: WideGap,
  events: [(Event, Phrase, Offset); 5],
) {
  var live = List<F64>(), weak = List<F64>()
  gain = 10.0.pow(-F64(gap) / 20.0)
  for (event, length, offset) in events {
    (level, share, blocks) = match event {
      :sound => (-20.0, gain, Int(length))
      :pause => (-200.0, gain, Int(length))
      :burst => (-20.0, 2.5 * gain, 1)
    }

    sound = steady(1, level, blocks)
    live += takes.shifted(sound, 0.3)
    weak += takes.shifted(
      takes.scaled(sound, if is_flipped { -share } else { share }),
      F64(offset) / 1000.0,
    )
  }

  for stretch in surveyed(takes.measured(weak, live, is_left_weak), takes.block_seconds).stretches {
    samples = weak[stretch.first * takes.block_frames..stretch.end * takes.block_frames]
    offset = samples.sum().abs() / F64(samples.size)
    growth = offset * 10.0.pow(stretch.energy.balance().abs() / 20.0) - offset
    match stretch.finding {
      :certain(:uneven) | :certain(:flipped_and_uneven) => expect growth < 0.050001
      :uncertain(_, doubt) if doubt.reason.contains("offset") => {
        expect growth > 0.049999 and not is_flipped
      }
      else => {}
    }
  }
}

test "a long pause in a dropout is nobody's turn, so a lean the other way after it is repaired" {
  (phrase, pause) = (List.filled(15, block_at(-15.0, 30.0)), List.filled(110, block_at(-40.0, 5.0)))
  other = List.filled(30, block_at(-27.0, -12.0, 0.9))
  expect surveyed(phrase + pause + other, 0.1).findings()
    == [dead, :uncertain(:dead_side, :too_short), :certain(:uneven)]
}
