import random
import ./channels { Channels }
import ./diagnosis { Finding }
import ./measurements { Level, block_at, block_with }
import ./signals { Wiring, blocks_of }
import ./surveys { dead, surveyed }
import ./takes { Phrase, spliced, steady }

test "the median is the middle one in order, or the higher of two" (first: u8, rest: List<u8>) {
  values = (rest + [first]).map(number => F64(number))
  in_order = values.sorted_by(value => value)
  expect median(values) == in_order[in_order.size / 2]
}

// Returns the outline of a take, and checks that no side but the weak one is called dead.
fn outline_of_take(weak: [F64], live: [F64], is_left_weak: Bool) -> List<(Int, Finding)> {
  found = surveyed(takes.measured(weak, live, is_left_weak), takes.block_seconds)
  for stretch in found.stretches {
    if stretch.finding is :certain(:dead_side) | :uncertain(:dead_side, _) {
      expect (stretch.energy.left < stretch.energy.right) == is_left_weak
    }
  }

  found.outline()
}

// What's left on a side that has died.
type Remains = nothing | faint_hiss | leak | hiss | hum

fn Remains.beside(self, live: [F64]) -> List<F64> {
  blocks = live.size / takes.block_frames
  match self {
    :nothing => List.filled(live.size, 0.0)
    :faint_hiss => steady(1000, -70.0, blocks)
    :leak => takes.scaled(live, 0.003)
    :hiss => steady(1000, -56.0, blocks)
    :hum => takes.hum(60.0, -56.0, blocks)
  }
}

// A frame in the first or the last two seconds of a take.
type Margin = Int where 0 <= it <= 3200

test "a dropout is just the blocks that are dead throughout, wherever it starts, ends or clicks" (
  seed: u8,
  is_left_weak: Bool,
  remains: Remains,
  before: Margin,
  after: Margin,
  click: Margin?,
) {
  (live, healthy) = takes.stereo(seed, takes.swells(seed, 70))
  (cut, back) = (before, live.size - after)
  var weak = spliced(healthy, cut, back, remains.beside(live))
  if click is some(frame) { weak[4000 + frame] = 0.9 }

  var expected = List<(Int, Finding)>()
  if before > 0 { expected.push((cut.ceil_div(takes.block_frames), :healthy)) }
  expected.push((back / takes.block_frames, dead))
  if after > 0 { expected.push((70, :healthy)) }
  expect outline_of_take(weak, live, is_left_weak) == expected
}

// A whole block of sound, up to two seconds of it.
type Return = Int where 160 <= it <= 3200

test "a side that comes back between two dropouts is kept, however briefly" (
  seed: u8,
  is_left_weak: Bool,
  remains: Remains,
  delay: Margin,
  length: Return,
) {
  (live, healthy) = takes.stereo(seed, takes.swells(seed, 80))
  (back, cut) = (3200 + delay, 3200 + delay + length)
  weak = spliced(remains.beside(live), back, cut, healthy)
  expect outline_of_take(weak, live, is_left_weak)
    == [(back / takes.block_frames, dead), (cut.ceil_div(takes.block_frames), :healthy), (80, dead)]
}

test "clicks at the very ends are stray, but a side that keeps ticking isn't dead" {
  (live, is_left_weak) = (steady(1, -22.0), each(false, true))
  var weak = List.filled(live.size, 0.0)
  for frame in [5, 3199, 3200, 7990] { weak[frame] = 0.5 }
  expect outline_of_take(weak, live, is_left_weak) == [(50, dead)]

  for frame in 0..weak.size by 800 { weak[frame] = 0.5 }
  expect outline_of_take(weak, live, is_left_weak).all(((_, finding)) => finding is not :certain(_))
}

test "a loud block in which a side cuts out doesn't make quiet sound before it uneven" {
  live = takes.sound(1, List.filled(25, -50.0) + List.filled(25, -10.0))
  expect outline_of_take(takes.zeroed(live, 4045, 8000), live, each(false, true))
    == [(26, :healthy), (50, dead)]
}

test "a dropout is in doubt if it's short, or if the sides take turns" {
  expect surveyed(blocks_of([(:healthy, 100), (:dead_left, 40), (:healthy, 100)])).outline()
    == [(100, :healthy), (140, :uncertain(:dead_side, :too_short)), (240, :healthy)]

  turn = Finding.uncertain(:dead_side, :takes_turns)
  expect surveyed(blocks_of([(:dead_right, 100), (:dead_left, 100)])).outline()
    == [(100, turn), (200, turn)]
}

test "notes that bounce from side to side are no dropouts" {
  left = (Wiring.dead_right, u8(20))
  right = (Wiring.dead_left, u8(20))
  expect surveyed(blocks_of([left, right, left, right, left, right])).outline() == [(120, :healthy)]
}

test "one live frame at the very end is kept, even after a leak" {
  (live, healthy) = takes.stereo(0, takes.swells(0, 70))
  weak = spliced(healthy, 0, live.size - 1, Remains.leak.beside(live))
  expect outline_of_take(weak, live, false) == [(69, dead), (70, :healthy)]
}

// These are in decibels below full scale.
type Faint = Int where 45 <= it <= 58
type OwnNoise = Int where 45 <= it <= 90

// This is in blocks.
type ShortPause = Int where 0 <= it < 20

test "a side with only steady hiss or hum is dead from end to end, through every short pause" (
  seed: u8,
  is_left_weak: Bool,
  is_hum: Bool,
  faint: Faint,
  own_noise: OwnNoise,
  opening: ShortPause,
  phrases: [(Phrase, ShortPause); 3],
) {
  var levels = List.filled(opening, -F64(own_noise))
  for (phrase, pause) in phrases {
    levels += takes.swells(seed, phrase).map(level => level + 6.0)
    levels += List.filled(pause, -F64(own_noise))
  }

  (level, blocks) = (-F64(faint), levels.size)
  weak = if is_hum { takes.hum(50.0, level, blocks) } else { steady(seed +% 1, level, blocks) }
  expect outline_of_take(weak, takes.sound(seed, levels), is_left_weak) == [(blocks, dead)]
}

// These are in decibels.
type Gap = Int where 20 <= it <= 35
type Swing = Int where 4 <= it <= 15

test "a weak copy isn't dead, and nor is a side that rises and falls with the sound" (
  seed: u8,
  is_left_weak: Bool,
  gap: Gap,
  swing: Swing,
  phrase: Phrase,
) {
  levels = takes.cycled(List.filled(phrase, -6.0) + List.filled(phrase, -6.0 - F64(swing)), 60)
  (live, even, gain) =
    (takes.sound(seed, levels), steady(seed, -6.0, 60), 10.0.pow(-F64(gap) / 20.0))
  bleed = takes.scaled(takes.sound(seed +% 1, levels), gain)
  for (_, finding) in outline_of_take(bleed, live, is_left_weak) {
    expect finding is not :certain(:dead_side) | :uncertain(:dead_side, _)
  }

  expect outline_of_take(takes.scaled(even, gain), even, is_left_weak) == [(60, :certain(:uneven))]
}

test "bleed that falls away in each pause isn't dead, however even the sound is" {
  (phrase, pause) = (each(15, 25), each(5, 25))
  levels = takes.cycled(List.filled(phrase, -20.0) + List.filled(pause, -57.0), 100)
  bleed = takes.sound(2, levels.map(level => max(level - 23.0, -57.0)))
  for (_, finding) in outline_of_take(bleed, takes.sound(1, levels), each(false, true)) {
    expect finding is not :certain(:dead_side) | :uncertain(:dead_side, _)
  }
}

test "hum is told from a weak copy or quiet sound of the same level beside it" {
  (live, hum) = (steady(1, -20.0, 80), takes.hum(50.0, -45.0, 80))
  weak = spliced(takes.scaled(live, 0.056), 6400, 12800, hum)
  expect outline_of_take(weak, live, each(false, true)) == [(40, :certain(:uneven)), (80, dead)]

  quiet = steady(1, -45.0, 80)
  expect outline_of_take(spliced(hum, 9600, 12800, quiet), spliced(live, 9600, 12800, quiet), false)
    == [(60, dead), (80, :healthy)]
}

test "a side that hums and then goes silent is one dropout" {
  weak = takes.zeroed(takes.hum(50.0, -45.0, 160), each(0, 12850), each(12850, 25600))
  expect outline_of_take(weak, steady(1, -20.0, 160), false) == [(160, dead)]
}

test "a dropout doesn't take in the silence before it" {
  expect surveyed(blocks_of([(:muted, 1), (:dead_right, 1)])).outline()
    == [(1, :silent), (2, :uncertain(:dead_side, :too_short))]
}

test "one live frame at the very start is kept, even before hum" {
  (live, healthy) = takes.stereo(221, takes.swells(221, 70))
  weak = spliced(healthy, 1, live.size, Remains.hum.beside(live))
  expect outline_of_take(weak, live, false) == [(1, :healthy), (70, dead)]
}

test "a pause of 2 s is set apart and left alone, whatever the live side's own noise is" (
  is_left_weak: Bool,
  own_noise: OwnNoise,
) {
  // Neither phrase is long enough to be sure of by itself.
  phrase = List.filled(7, -15.0)
  live = takes.sound(1, phrase + List.filled(20, -F64(own_noise)) + phrase)
  [before, (end, pause), after] = outline_of_take(
    takes.hum(50.0, -45.5, 34),
    live,
    is_left_weak,
  ) else {
    panic("there are three stretches")
  }

  expect before == (7, dead) and end == 27 and after == (34, dead)
  expect pause == if own_noise < 49 { Finding.healthy } else { :uncertain(:dead_side, :too_short) }
}

test "quiet sound beside hum is a long pause, once it lasts 2 s" {
  (loud, count) = (List.filled(15, -15.0), each(19, 20, 30))
  live = takes.sound(1, loud + takes.cycled([-38.0, -50.0], count) + loud)
  expect outline_of_take(takes.hum(50.0, -45.0, 30 + count), live, each(false, true))
    == if count < 20 {
      [(30 + count, dead)]
    } else {
      [(15, dead), (15 + count, :uncertain(:dead_side, :too_short)), (30 + count, dead)]
    }
}

// How many decibels the live side is above the dead one's hum.
type Hush = Int where -30 <= it <= 9

test "a long pause is one stretch that's left, whatever the live side does in it" (
  is_left_weak: Bool,
  shares_hum: Bool,
  spells: [(Phrase, Hush); 5],
) {
  (loud, quiet) = (
    List.filled(15, -15.0),
    spells.flat_map(((count, hush)) => List.filled(count, F64(hush) - 45.0)),
  )
  end = 15 + quiet.size
  hum = takes.hum(50.0, -45.0, end + 15)
  var live = takes.sound(1, loud + quiet + loud)
  if shares_hum {
    for at in 15 * takes.block_frames..end * takes.block_frames {
      live[at] = -hum[at] * 10.0.pow((quiet[at / takes.block_frames - 15] + 45.0) / 20.0)
    }
  }

  found = outline_of_take(hum, live, is_left_weak)
  expect found == [(15, dead), (end, :healthy), (end + 15, dead)]
    or found == [(15, dead), (end, :uncertain(:dead_side, :too_short)), (end + 15, dead)]
}

// Spells of loud, quiet and silent sound, beside noise or a leak that changes now and then.
fn patchwork(seed: u32, is_left_weak: Bool) -> List<Block> {
  var rng = random.new(seed), blocks = List<Block>(), weak = 1e-5, correlation = 0.0
  for _ in 0..40 {
    if rng.below(4) == 0 {
      (weak, correlation) = (10.0.pow(-7.0 + 3.0 * rng.float()), F64(rng.below(2)))
    }

    live = weak
      * 10.0.pow(if rng.below(2) == 0 { 2.0 + 3.0 * rng.float() } else { 3.0 * rng.float() - 1.5 })
    (left, right) = if is_left_weak { (weak, live) } else { (live, weak) }
    blocks.grow_by(1 + rng.below(18), block_with(left, right, correlation))
  }

  blocks
}

fn check_no_long_pause_is_replaced(blocks: [Block]) {
  stretches = surveyed(blocks, takes.block_seconds).stretches
  for side in measure.Side.all {
    var replaced = 0
    for stretch in stretches {
      is_replaced = stretch.finding == dead and stretch.energy.weaker_side() == side
      for Block { energy, .. } in blocks[stretch.first..stretch.end] {
        is_down = 10.0 * energy.level(side) <= energy.level(side.other())
        replaced = if is_replaced and not is_down { replaced + 1 } else { 0 }
        expect replaced < 20
      }
    }
  }
}

test "no side is replaced through 2 s in which it's never 10 dB down" (
  seed: u32,
  is_left_weak: Bool,
) {
  check_no_long_pause_is_replaced(patchwork(seed, is_left_weak))
}

// About one take in 3,000 has that, and these are the first few.
test "no side is replaced through a long pause in which two dropouts meet" {
  seed = u32(each(6988, 19552, 22717, 28480, 28654, 29592))
  check_no_long_pause_is_replaced(patchwork(seed, each(false, true)))
}

test "a pause in which nothing shows when a side died or came back goes with the sound before it" {
  (phrase, pause) = (List.filled(20, -20.0), List.filled(10, -200.0))
  speech = takes.sound(1, phrase + pause + phrase + pause + phrase)
  live = takes.added(speech, steady(2, -56.0, 80))
  weak = takes.added(takes.zeroed(speech, 4000, 8800), steady(3, -56.0, 80))
  expect outline_of_take(weak, live, each(false, true))
    == [(30, :healthy), (60, dead), (80, :healthy)]
}

test "a last block of a few frames stays dead, though its hiss happens to be louder" {
  var blocks = takes.measured(steady(2, -56.0), steady(1, -20.0), false)
  blocks.push(
    Channels { left: [0.1, -0.1, 0.1, -0.1], right: [0.003, -0.003, 0.0, -0.003] }.measured()
  )

  expect surveyed(blocks, takes.block_seconds).findings() == [dead]
}

test "hum that starts in a pause is dead from there, however softly the sound resumes" {
  (phrase, pause) = (List.filled(20, -20.0), List.filled(8, -200.0))
  speech = takes.sound(1, phrase + pause + [-F64(each(30..50))] + phrase)
  weak = spliced(speech, 3200, speech.size, takes.hum(50.0, -48.0, 49))
  expect outline_of_take(weak, speech, each(false, true)) == [(20, :healthy), (49, dead)]
}

// Each part is a number of blocks, the sound's level there, and whether the weak side is alive.
// Returns the outline, and the level of each healthy block that's in a sure dead stretch.
fn intermittent(
  parts: [(Int, Int, Bool)],
  seed: u8,
  remains: Remains,
  is_left_weak: Bool,
) -> (List<(Int, Finding)>, List<F64>) {
  levels = parts.flat_map(((blocks, level, _)) => List.filled(blocks, -F64(level)))
  is_alive = parts.flat_map(((blocks, _, is_alive)) => List.filled(blocks, is_alive))
  (live, healthy) = takes.stereo(seed, levels)
  left_over = remains.beside(live)
  weak = List.filled_by(live.size, at => if is_alive[at / takes.block_frames] {
    healthy[at]
  } else {
    left_over[at]
  })

  found = outline_of_take(weak, live, is_left_weak)
  var replaced = List<F64>(), first = 0
  for (end, finding) in found {
    for at in first..end {
      if finding == dead and is_alive[at] { replaced.push(levels[at]) }
    }

    first = end
  }

  (found, replaced)
}

// This is in blocks.
type Spell = Int where 1 <= it <= 25

test "however a side comes and goes, no healthy sound is replaced that's louder than its noise" (
  seed: u8,
  is_left_weak: Bool,
  remains: Remains,
  spells: [(Spell, Level); 6],
) {
  parts = List.filled_by(12, at => (Int(spells[at % 6].0), Int(spells[at % 6].1), at % 2 == 1))
  (_, replaced) = intermittent(parts, seed, remains, is_left_weak)
  expect replaced.all(level => remains is :hiss | :hum | :leak and level < -52.0)
}

test "healthy blocks at the ends of a passage that's dead by its totals are kept" {
  parts = [(1, 8, false), (1, 40, true), (6, 8, false), (1, 8, true), (10, 8, false), (1, 8, true)]
  (found, replaced) = intermittent(parts[..] + parts, 0, :leak, each(false, true))
  expect replaced.is_empty() and found.count(((_, finding)) => finding == dead) == 2
}

test "quiet healthy sound between loud dropouts is kept, though the totals are 40 dB apart" {
  parts = List.filled_by(16, at => if at % 2 == 0 { (3, 8, false) } else { (1, 50, true) })
  (found, _) = intermittent(parts, 0, :nothing, each(false, true))
  expect found == [(32, :uncertain(:dead_side, :interrupted))]
}

test "hum is dead before a longer part that has nothing, though it's only just 40 dB down" {
  live = takes.sound(1, takes.cycled([-5.0, -5.0, -5.0, -12.0, -12.0, -12.0], 90))
  weak = takes.zeroed(takes.hum(50.0, -48.0, 90), 4800, live.size)
  found = outline_of_take(weak, live, each(false, true))
  expect found.all(((_, finding)) => finding == dead)
}

test "three short words over the live side's own noise still show that the other is dead" {
  word = takes.swells(220, 4).map(level => level + 6.0) + List.filled(19, -45.0)
  live = takes.sound(220, List.filled(3, -45.0) + word + word + word)
  expect outline_of_take(steady(221, -56.0, 72), live, false) == [(72, dead)]
}

test "noise in an even pause is healthy, though it looks flipped" {
  (phrase, pause) =
    (List.filled(15, block_at(-15.0, 30.0)), List.filled(25, block_at(-45.0, 0.0, -0.9)))
  expect surveyed(phrase + pause + phrase, 0.1).outline()
    == [(15, dead), (40, :healthy), (55, dead)]
}

test "sound that's joined to an even pause is still searched for flipped sounds" {
  (phrase, pause) = (List.filled(15, block_at(-15.0, 30.0)), List.filled(25, block_at(-45.0, 0.0)))
  healthy = List.filled(30, block_at(-20.0, 0.0, 0.9))
  flipped = List.filled(5, block_at(-20.0, 0.0, -0.9))
  expect surveyed(phrase + pause + healthy + flipped + healthy, 0.1).outline()
    == [(15, dead), (70, :healthy), (75, :uncertain(:flipped, :too_short)), (105, :healthy)]
}
