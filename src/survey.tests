import random
import ./channels { Channels }
import ./measure { Block }
import ./measurements {
  Balance, Correlation, Level, TakeLevel, block_at, block_with, silent_blocks, swaying, take_of,
}
import ./signals { Wiring, blocks_of, noise, packed }
import ./surveys { dead, surveyed }
import ./takes { spliced, steady }

test "a fault between healthy stretches is found, from its first block to its last" {
  (wiring, fault) = each(
    (Wiring.flipped, Fault.flipped),
    (Wiring.dead_left, Fault.dead_side),
    (Wiring.dead_right, Fault.dead_side),
    (Wiring.weak_left, Fault.uneven),
    (Wiring.weak_flipped_right, Fault.flipped_and_uneven),
    (Wiring.sum_difference, Fault.sum_difference),
  )
  expect surveyed(blocks_of([(:healthy, 100), (wiring, 120), (:healthy, 100)])).outline()
    == [(100, :healthy), (220, :certain(fault)), (320, :healthy)]
}

test "evidence adds up across pauses, and only a long pause is set apart" {
  word = (Wiring.flipped, u8(20))
  expect surveyed(blocks_of([(:muted, 5), word, (:muted, 99), word, (:muted, 100), word])).outline()
    == [(5, :silent), (144, :certain(:flipped)), (244, :silent), (264, :certain(:flipped))]
}

test "silence that looks faulty adds nothing to the evidence" {
  expect surveyed(blocks_of([(:flipped, 10), (:flipped_hiss, 90), (:flipped, 10)])).outline()
    == [(110, :uncertain(:flipped, :too_short))]
  expect surveyed(blocks_of([(:flipped_hiss, 250)])).outline() == [(250, :silent)]
}

test "different gaps in level get stretches of their own" {
  expect surveyed(blocks_of([(:weak_right, 150), (:very_weak_right, 150)])).outline()
    == [(150, :certain(:uneven)), (300, :certain(:uneven))]
}

test "a panned note leaves no hole in a repair" {
  expect surveyed(blocks_of([(:weak_right, 150), (:very_weak_right, 75), (:weak_right, 150)]))
      .outline()
    == [(375, :certain(:uneven))]
}

test "an off-center solo doesn't interrupt sum and difference, but healthy sound does" {
  around = (Wiring.sum_difference, u8(250))
  decoded = Finding.certain(:sum_difference)
  expect surveyed(blocks_of([around, (:weak_flipped_right, 110), around])).outline()
    == [(610, decoded)]
  expect surveyed(blocks_of([around, (:healthy, 110), around])).outline()
    == [(250, decoded), (360, :healthy), (610, decoded)]
}

test "a conversation from side to side is left alone" {
  turn = Finding.uncertain(:uneven, :takes_turns)
  expect surveyed(blocks_of([(:weak_right, 150), (:healthy, 100), (:weak_left, 150)])).outline()
    == [(150, turn), (250, :healthy), (400, turn)]
}

fn check_cover(parts: [(Wiring, u8)], block_seconds: F64) {
  blocks = blocks_of(parts)
  var covered = 0
  for stretch in surveyed(blocks, block_seconds).stretches {
    expect covered == stretch.first and stretch.first < stretch.end
    is_silent = blocks[stretch.first..stretch.end].all(block => block.energy.is_silent())
    expect is_silent == (stretch.finding == :silent)
    covered = stretch.end
  }

  expect covered == blocks.size
}

test "the stretches cover every block once, and only silence is called silent" (
  parts: [(Wiring, u8); 5],
) {
  check_cover(parts, 0.02)
}

test "that holds too where dropouts, clicks and pauses crowd together" (
  parts: [(Wiring, u8); 16],
  has_long_blocks: Bool,
) {
  check_cover(
    parts.map(((wiring, count)) => (wiring, count % 16)),
    if has_long_blocks { 1.0 } else { 0.1 },
  )
}

fn with_pauses(parts: [(Wiring, u8)], pause: (Wiring, u8)) -> List<(Wiring, u8)> {
  var spaced = List<(Wiring, u8)>()
  for part in parts { spaced.extend([part, pause]) }
  spaced
}

test "what's in the silence never changes a finding" (parts: [(Wiring, u8); 3], pause: u8) {
  expect surveyed(blocks_of(with_pauses(parts, (:flipped_hiss, pause)))).outline()
    == surveyed(blocks_of(with_pauses(parts, (:muted, pause)))).outline()
}

// Returns the outline of a take, and checks that no side but the weak one is called dead.
fn outline_of_take(weak: [F64], live: [F64], is_left_weak: Bool) -> List<(Int, Finding)> {
  found = surveyed(takes.measured(weak, live, is_left_weak), takes.block_seconds)
  for stretch in found.stretches {
    if stretch.finding is :certain(:dead_side) | :uncertain(:dead_side, _) {
      expect (stretch.energy.left < stretch.energy.right) == is_left_weak
    }
  }

  found.outline()
}

// What's left on a side that has died.
type Remains = nothing | faint_hiss | leak | hiss | hum

fn Remains.beside(self, live: [F64]) -> List<F64> {
  blocks = live.size / takes.block_frames
  match self {
    :nothing => List.filled(live.size, 0.0)
    :faint_hiss => steady(1000, -70.0, blocks)
    :leak => takes.scaled(live, 0.003)
    :hiss => steady(1000, -56.0, blocks)
    :hum => takes.hum(60.0, -56.0, blocks)
  }
}

// A frame in the first or the last two seconds of a take.
type Margin = Int where 0 <= it <= 3200

test "a dropout is just the blocks that are dead throughout, wherever it starts, ends or clicks" (
  seed: u8,
  is_left_weak: Bool,
  remains: Remains,
  before: Margin,
  after: Margin,
  click: Margin?,
) {
  (live, healthy) = takes.stereo(seed, takes.swells(seed, 70))
  (cut, back) = (before, live.size - after)
  var weak = spliced(healthy, cut, back, remains.beside(live))
  if click is some(frame) { weak[4000 + frame] = 0.9 }

  var expected = List<(Int, Finding)>()
  if before > 0 { expected.push((cut.ceil_div(takes.block_frames), :healthy)) }
  expected.push((back / takes.block_frames, dead))
  if after > 0 { expected.push((70, :healthy)) }
  expect outline_of_take(weak, live, is_left_weak) == expected
}

// A whole block of sound, up to two seconds of it.
type Return = Int where 160 <= it <= 3200

test "a side that comes back between two dropouts is kept, however briefly" (
  seed: u8,
  is_left_weak: Bool,
  remains: Remains,
  delay: Margin,
  length: Return,
) {
  (live, healthy) = takes.stereo(seed, takes.swells(seed, 80))
  (back, cut) = (3200 + delay, 3200 + delay + length)
  weak = spliced(remains.beside(live), back, cut, healthy)
  expect outline_of_take(weak, live, is_left_weak)
    == [(back / takes.block_frames, dead), (cut.ceil_div(takes.block_frames), :healthy), (80, dead)]
}

test "clicks at the very ends are stray, but a side that keeps ticking isn't dead" {
  (live, is_left_weak) = (steady(1, -22.0), each(false, true))
  var weak = List.filled(live.size, 0.0)
  for frame in [5, 3199, 3200, 7990] { weak[frame] = 0.5 }
  expect outline_of_take(weak, live, is_left_weak) == [(50, dead)]

  for frame in 0..weak.size by 800 { weak[frame] = 0.5 }
  expect outline_of_take(weak, live, is_left_weak).all(((_, finding)) => finding is not :certain(_))
}

test "a loud block in which a side cuts out doesn't make quiet sound before it uneven" {
  live = takes.sound(1, List.filled(25, -50.0) + List.filled(25, -10.0))
  expect outline_of_take(takes.zeroed(live, 4045, 8000), live, each(false, true))
    == [(26, :healthy), (50, dead)]
}

test "a dropout is in doubt if it's short, or if the sides take turns" {
  expect surveyed(blocks_of([(:healthy, 100), (:dead_left, 40), (:healthy, 100)])).outline()
    == [(100, :healthy), (140, :uncertain(:dead_side, :too_short)), (240, :healthy)]

  turn = Finding.uncertain(:dead_side, :takes_turns)
  expect surveyed(blocks_of([(:dead_right, 100), (:dead_left, 100)])).outline()
    == [(100, turn), (200, turn)]
}

test "notes that bounce from side to side are no dropouts" {
  left = (Wiring.dead_right, u8(20))
  right = (Wiring.dead_left, u8(20))
  expect surveyed(blocks_of([left, right, left, right, left, right])).outline() == [(120, :healthy)]
}

test "one live frame at the very end is kept, even after a leak" {
  (live, healthy) = takes.stereo(0, takes.swells(0, 70))
  weak = spliced(healthy, 0, live.size - 1, Remains.leak.beside(live))
  expect outline_of_take(weak, live, false) == [(69, dead), (70, :healthy)]
}

// These are in decibels below full scale.
type Faint = Int where 45 <= it <= 58
type OwnNoise = Int where 45 <= it <= 90

// These are in blocks.
type Phrase = Int where 4 <= it <= 30
type ShortPause = Int where 0 <= it < 20

test "a side with only steady hiss or hum is dead from end to end, through every short pause" (
  seed: u8,
  is_left_weak: Bool,
  is_hum: Bool,
  faint: Faint,
  own_noise: OwnNoise,
  opening: ShortPause,
  phrases: [(Phrase, ShortPause); 3],
) {
  var levels = List.filled(opening, -F64(own_noise))
  for (phrase, pause) in phrases {
    levels += takes.swells(seed, phrase).map(level => level + 6.0)
    levels += List.filled(pause, -F64(own_noise))
  }

  (level, blocks) = (-F64(faint), levels.size)
  weak = if is_hum { takes.hum(50.0, level, blocks) } else { steady(seed +% 1, level, blocks) }
  expect outline_of_take(weak, takes.sound(seed, levels), is_left_weak) == [(blocks, dead)]
}

// These are in decibels.
type Gap = Int where 20 <= it <= 35
type Swing = Int where 4 <= it <= 15

test "a weak copy isn't dead, and nor is a side that rises and falls with the sound" (
  seed: u8,
  is_left_weak: Bool,
  gap: Gap,
  swing: Swing,
  phrase: Phrase,
) {
  levels = takes.cycled(List.filled(phrase, -6.0) + List.filled(phrase, -6.0 - F64(swing)), 60)
  (live, even, gain) =
    (takes.sound(seed, levels), steady(seed, -6.0, 60), 10.0.pow(-F64(gap) / 20.0))
  bleed = takes.scaled(takes.sound(seed +% 1, levels), gain)
  for (_, finding) in outline_of_take(bleed, live, is_left_weak) {
    expect finding is not :certain(:dead_side) | :uncertain(:dead_side, _)
  }

  expect outline_of_take(takes.scaled(even, gain), even, is_left_weak) == [(60, :certain(:uneven))]
}

test "bleed that falls away in each pause isn't dead, however even the sound is" {
  (phrase, pause) = (each(15, 25), each(5, 25))
  levels = takes.cycled(List.filled(phrase, -20.0) + List.filled(pause, -57.0), 100)
  bleed = takes.sound(2, levels.map(level => max(level - 23.0, -57.0)))
  for (_, finding) in outline_of_take(bleed, takes.sound(1, levels), each(false, true)) {
    expect finding is not :certain(:dead_side) | :uncertain(:dead_side, _)
  }
}

test "hum is told from a weak copy or quiet sound of the same level beside it" {
  (live, hum) = (steady(1, -20.0, 80), takes.hum(50.0, -45.0, 80))
  weak = spliced(takes.scaled(live, 0.056), 6400, 12800, hum)
  expect outline_of_take(weak, live, each(false, true)) == [(40, :certain(:uneven)), (80, dead)]

  quiet = steady(1, -45.0, 80)
  expect outline_of_take(spliced(hum, 9600, 12800, quiet), spliced(live, 9600, 12800, quiet), false)
    == [(60, dead), (80, :healthy)]
}

test "a side that hums and then goes silent is one dropout" {
  weak = takes.zeroed(takes.hum(50.0, -45.0, 160), each(0, 12850), each(12850, 25600))
  expect outline_of_take(weak, steady(1, -20.0, 160), false) == [(160, dead)]
}

test "two speakers who take turns over hiss are left alone" {
  (talk, pause, wait) = (takes.swells(1, 20), List.filled(5, -56.0), List.filled(20, -56.0))
  (first, second) = (takes.sound(1, talk + pause + wait), takes.sound(2, wait + pause + talk))
  turn = Finding.uncertain(:dead_side, :takes_turns)
  expect surveyed(takes.measured(first, second, true), takes.block_seconds).outline()
    == [(25, turn), (45, turn)]
}

test "a dropout doesn't take in the silence before it" {
  expect surveyed(blocks_of([(:muted, 1), (:dead_right, 1)])).outline()
    == [(1, :silent), (2, :uncertain(:dead_side, :too_short))]
}

test "one live frame at the very start is kept, even before hum" {
  (live, healthy) = takes.stereo(221, takes.swells(221, 70))
  weak = spliced(healthy, 1, live.size, Remains.hum.beside(live))
  expect outline_of_take(weak, live, false) == [(1, :healthy), (70, dead)]
}

test "a pause of 2 s is set apart and left alone, whatever the live side's own noise is" (
  is_left_weak: Bool,
  own_noise: OwnNoise,
) {
  // Neither phrase is long enough to be sure of by itself.
  phrase = List.filled(7, -15.0)
  live = takes.sound(1, phrase + List.filled(20, -F64(own_noise)) + phrase)
  [before, (end, pause), after] = outline_of_take(
    takes.hum(50.0, -45.5, 34),
    live,
    is_left_weak,
  ) else {
    panic("there are three stretches")
  }

  expect before == (7, dead) and end == 27 and after == (34, dead)
  expect pause == if own_noise < 49 { Finding.healthy } else { :uncertain(:dead_side, :too_short) }
}

test "quiet sound is a pause too, once it lasts 2 s" {
  (loud, count) = (List.filled(15, -15.0), each(19, 20, 30))
  live = takes.sound(1, loud + takes.cycled([-38.0, -50.0], count) + loud)
  expect outline_of_take(takes.hum(50.0, -45.0, 30 + count), live, each(false, true))
    == if count < 20 {
      [(30 + count, dead)]
    } else {
      [(15, dead), (15 + count, :uncertain(:dead_side, :too_short)), (30 + count, dead)]
    }
}

// How many decibels the live side is above the dead one's hum.
type Hush = Int where -30 <= it <= 9

test "a long pause is one stretch that's left, whatever the live side does in it" (
  is_left_weak: Bool,
  shares_hum: Bool,
  spells: [(Phrase, Hush); 5],
) {
  (loud, quiet) = (
    List.filled(15, -15.0),
    spells.flat_map(((count, hush)) => List.filled(count, F64(hush) - 45.0)),
  )
  end = 15 + quiet.size
  hum = takes.hum(50.0, -45.0, end + 15)
  var live = takes.sound(1, loud + quiet + loud)
  if shares_hum {
    for at in 15 * takes.block_frames..end * takes.block_frames {
      live[at] = -hum[at] * 10.0.pow((quiet[at / takes.block_frames - 15] + 45.0) / 20.0)
    }
  }

  found = outline_of_take(hum, live, is_left_weak)
  expect found == [(15, dead), (end, :healthy), (end + 15, dead)]
    or found == [(15, dead), (end, :uncertain(:dead_side, :too_short)), (end + 15, dead)]
}

// Spells of loud, quiet and silent sound, beside noise or a leak that changes now and then.
fn patchwork(seed: u32, is_left_weak: Bool) -> List<Block> {
  var rng = random.new(seed), blocks = List<Block>(), weak = 1e-5, correlation = 0.0
  for _ in 0..40 {
    if rng.below(4) == 0 {
      (weak, correlation) = (10.0.pow(-7.0 + 3.0 * rng.float()), F64(rng.below(2)))
    }

    live = weak
      * 10.0.pow(if rng.below(2) == 0 { 2.0 + 3.0 * rng.float() } else { 3.0 * rng.float() - 1.5 })
    (left, right) = if is_left_weak { (weak, live) } else { (live, weak) }
    blocks.grow_by(1 + rng.below(18), block_with(left, right, correlation))
  }

  blocks
}

fn check_no_long_pause_is_replaced(blocks: [Block]) {
  stretches = surveyed(blocks, takes.block_seconds).stretches
  for side in measure.Side.all {
    var replaced = 0
    for stretch in stretches {
      is_replaced = stretch.finding == dead and stretch.energy.weaker_side() == side
      for Block { energy, .. } in blocks[stretch.first..stretch.end] {
        is_down = 10.0 * energy.level(side) <= energy.level(side.other())
        replaced = if is_replaced and not is_down { replaced + 1 } else { 0 }
        expect replaced < 20
      }
    }
  }
}

test "no side is replaced through 2 s in which it's never 10 dB down" (
  seed: u32,
  is_left_weak: Bool,
) {
  check_no_long_pause_is_replaced(patchwork(seed, is_left_weak))
}

// About one take in 3,000 has that, and these are the first few.
test "nor is it where two dropouts meet in the pause" {
  seed = u32(each(6988, 19552, 22717, 28480, 28654, 29592))
  check_no_long_pause_is_replaced(patchwork(seed, each(false, true)))
}

test "a pause in which nothing shows when a side died or came back goes with the sound before it" {
  (phrase, pause) = (List.filled(20, -20.0), List.filled(10, -200.0))
  speech = takes.sound(1, phrase + pause + phrase + pause + phrase)
  live = takes.added(speech, steady(2, -56.0, 80))
  weak = takes.added(takes.zeroed(speech, 4000, 8800), steady(3, -56.0, 80))
  expect outline_of_take(weak, live, each(false, true))
    == [(30, :healthy), (60, dead), (80, :healthy)]
}

test "a last block of a few frames stays dead, though its hiss happens to be louder" {
  var blocks = takes.measured(steady(2, -56.0), steady(1, -20.0), false)
  blocks.push(
    Channels { left: [0.1, -0.1, 0.1, -0.1], right: [0.003, -0.003, 0.0, -0.003] }.measured()
  )

  expect surveyed(blocks, takes.block_seconds).findings() == [dead]
}

test "hum that starts in a pause is dead from there, however softly the sound resumes" {
  (phrase, pause) = (List.filled(20, -20.0), List.filled(8, -200.0))
  speech = takes.sound(1, phrase + pause + [-F64(each(30..50))] + phrase)
  weak = spliced(speech, 3200, speech.size, takes.hum(50.0, -48.0, 49))
  expect outline_of_take(weak, speech, each(false, true)) == [(20, :healthy), (49, dead)]
}

// Each part is a number of blocks, the sound's level there, and whether the weak side is alive.
// Returns the outline, and the level of each healthy block that's in a sure dead stretch.
fn intermittent(
  parts: [(Int, Int, Bool)],
  seed: u8,
  remains: Remains,
  is_left_weak: Bool,
) -> (List<(Int, Finding)>, List<F64>) {
  levels = parts.flat_map(((blocks, level, _)) => List.filled(blocks, -F64(level)))
  is_alive = parts.flat_map(((blocks, _, is_alive)) => List.filled(blocks, is_alive))
  (live, healthy) = takes.stereo(seed, levels)
  left_over = remains.beside(live)
  weak = List.filled_by(live.size, at => if is_alive[at / takes.block_frames] {
    healthy[at]
  } else {
    left_over[at]
  })

  found = outline_of_take(weak, live, is_left_weak)
  var replaced = List<F64>(), first = 0
  for (end, finding) in found {
    for at in first..end {
      if finding == dead and is_alive[at] { replaced.push(levels[at]) }
    }

    first = end
  }

  (found, replaced)
}

// This is in blocks.
type Spell = Int where 1 <= it <= 25

test "however a side comes and goes, no healthy sound is replaced that's louder than its noise" (
  seed: u8,
  is_left_weak: Bool,
  remains: Remains,
  spells: [(Spell, Level); 6],
) {
  parts = List.filled_by(12, at => (Int(spells[at % 6].0), Int(spells[at % 6].1), at % 2 == 1))
  (_, replaced) = intermittent(parts, seed, remains, is_left_weak)
  expect replaced.all(level => remains is :hiss | :hum | :leak and level < -52.0)
}

test "healthy blocks at the ends of a passage that's dead by its totals are kept" {
  parts = [(1, 8, false), (1, 40, true), (6, 8, false), (1, 8, true), (10, 8, false), (1, 8, true)]
  (found, replaced) = intermittent(parts[..] + parts, 0, :leak, each(false, true))
  expect replaced.is_empty() and found.count(((_, finding)) => finding == dead) == 2
}

test "quiet healthy sound between loud dropouts is kept, though the totals are 40 dB apart" {
  parts = List.filled_by(16, at => if at % 2 == 0 { (3, 8, false) } else { (1, 50, true) })
  (found, _) = intermittent(parts, 0, :nothing, each(false, true))
  expect found == [(32, :uncertain(:dead_side, :interrupted))]
}

test "hum is dead before a longer part that has nothing, though it's only just 40 dB down" {
  live = takes.sound(1, takes.cycled([-5.0, -5.0, -5.0, -12.0, -12.0, -12.0], 90))
  weak = takes.zeroed(takes.hum(50.0, -48.0, 90), 4800, live.size)
  found = outline_of_take(weak, live, each(false, true))
  expect found.all(((_, finding)) => finding == dead)
}

// Each part is how many decibels the right side is down, and how many blocks that lasts.
fn with_gaps(parts: [(Int, Int)], is_flipped: Bool) -> List<Block> {
  even = noise(if is_flipped { :flipped } else { :healthy }, 160)
  parts.flat_map(((gap, count)) => {
    right = takes.scaled(even.right, 10.0.pow(-F64(gap) / 20.0))
    List.filled(count, Channels { left: even.left, right }.measured())
  })
}

test "a short step between two different gaps doesn't give them one gain" {
  expect surveyed(with_gaps([(4, 250), (8, 75), (14, 2700)], false)).outline()[0].1
    is not :certain(_)
  expect surveyed(with_gaps([(0, 250), (6, 75), (12, 4200)], true)).outline()
    == [(325, :certain(:flipped)), (4525, :certain(:flipped_and_uneven))]
}

test "nor does it put two sure gaps in doubt" {
  expect surveyed(with_gaps([(6, 1500), (14, 75), (24, 1500)], false)).outline()
    == [(1575, :certain(:uneven)), (3075, :certain(:uneven))]
}

// These are in decibels, and in blocks.
type Lean = Int where 0 <= it <= 24
type Step = Int where 0 <= it <= 99

fn overall_gap(parts: [(Int, Int)]) -> F64 {
  right = parts.sum(((gap, count)) => F64(count) * 10.0.pow(-F64(gap) / 10.0))
  10.0 * (F64(parts.sum(part => part.1)) / right).log10()
}

test "however a gap wanders, a stretch's gain suits every part of it that lasts" (
  is_flipped: Bool,
  moves: [(Lean, Step); 4],
) {
  // Each gap lasts 10 s. The next is reached by a step halfway, which is too short to be judged.
  var parts = List<(Int, Int)>()
  for at, (gap, step) in moves {
    if at > 0 { parts.push(((moves[at - 1].0 + gap) / 2, step)) }
    parts.push((gap, 500))
  }

  var first = 0
  found = surveyed(with_gaps(parts, is_flipped))
  for at, (gap, count) in parts {
    middle = first + count / 2
    first += count
    if count < 500 { continue }

    // A step of about a second may not be noticed, and then it counts as part of the sound.
    around = parts[max(at - 1, 0)..min(at + 2, parts.size)]
    blurred = overall_gap(around.filter(((_, blocks)) => blocks < 60 or blocks == count))
    expect min(F64(gap), blurred) - 5.0 < found.stretch_at(middle).energy.balance() < F64(gap) + 5.0
  }
}

test "nor does a slow fade get one gain" (from: Lean, to: Lean, is_flipped: Bool) {
  gaps = List.filled_by((to - from).abs() + 1, at => from + at * (to - from).sign())
  for stretch in surveyed(with_gaps(gaps.map(gap => (gap, 150)), is_flipped)).stretches {
    for at in stretch.first..stretch.end {
      expect (F64(gaps[at / 150]) - stretch.energy.balance()).abs() < 6.0
    }
  }
}

test "nor do phrases that are joined across pauses with unrelated noise" (
  before: Lean,
  after: Lean,
) {
  (phrase, pause) = (noise(:healthy, 160), noise(:sum_difference, 160, peak: 0.02))
  gaps = List.filled(3, before) + List.filled(9, after)
  blocks = gaps.flat_map(gap => {
    right = takes.scaled(phrase.right, 10.0.pow(-F64(gap) / 20.0))
    List.filled(175, Channels { left: phrase.left, right }.measured())
      + List.filled(75, pause.measured())
  })

  found = surveyed(blocks)
  for at, gap in gaps {
    stretch = found.stretch_at(250 * at + 87)
    if stretch.finding is :certain(:uneven) | :uncertain(:uneven, _) {
      expect (F64(gap) - stretch.energy.balance()).abs() < 5.0
    }
  }
}

// What a weak side has for a while, and its offset in thousandths of full scale.
type Event = sound | pause | burst
type Offset = Int where -30 <= it <= 30
type WideGap = Int where 6 <= it <= 24

test "a side is raised just where that adds no more than 5% to the offset of that very stretch" (
  is_left_weak: Bool,
  is_flipped: Bool,
  gap: WideGap,
  events: [(Event, Phrase, Offset); 5],
) {
  var live = List<F64>(), weak = List<F64>()
  gain = 10.0.pow(-F64(gap) / 20.0)
  for (event, length, offset) in events {
    (level, share, blocks) = match event {
      :sound => (-20.0, gain, Int(length))
      :pause => (-200.0, gain, Int(length))
      :burst => (-20.0, 2.5 * gain, 1)
    }

    sound = steady(1, level, blocks)
    live += takes.shifted(sound, 0.3)
    weak += takes.shifted(
      takes.scaled(sound, if is_flipped { -share } else { share }),
      F64(offset) / 1000.0,
    )
  }

  for stretch in surveyed(takes.measured(weak, live, is_left_weak), takes.block_seconds).stretches {
    samples = weak[stretch.first * takes.block_frames..stretch.end * takes.block_frames]
    offset = samples.sum().abs() / F64(samples.size)
    growth = offset * 10.0.pow(stretch.energy.balance().abs() / 20.0) - offset
    match stretch.finding {
      :certain(:uneven) | :certain(:flipped_and_uneven) => expect growth < 0.050001
      :uncertain(_, doubt) if doubt.reason.contains("offset") => {
        expect growth > 0.049999 and not is_flipped
      }
      else => {}
    }
  }
}

// What the right does while notes on the left fall by `swing` decibels.
type Right = follows | hum | hum_and_trace | buzz | rumble | opposite

// These are in decibels, and in blocks.
type Width = Int where 8 <= it <= 17
type NoteSwing = Int where 0 <= it <= 16
type NoteLength = Int where 6 <= it <= 40

fn notes_beside(
  right: Right,
  width: Width,
  swing: NoteSwing,
  length: NoteLength,
  count: Size,
) -> List<Block> {
  var rng = random.new(width + swing + length)
  List.filled_by(count, at => {
    note = F64(swing) * (0.5 - F64(at % length) / F64(length))
    change = match right {
      :follows => note + 2.0 * rng.float() - 1.0
      :hum => 0.0
      :hum_and_trace => note / 12.0
      :buzz => if at % 5 == 0 { 4.0 } else { -1.0 }
      :rumble => 12.0 * rng.float() - 7.0
      :opposite => -note / 2.0
    }

    block_at(note - 20.0, note - change + F64(width))
  })
}

fn decoded_runs(blocks: [Block]) -> List<Run> {
  surveyed(blocks).stretches
    .filter(stretch => stretch.finding == :certain(:sum_difference))
    .map(stretch => stretch.run())
}

test "sound is decoded if its sides rise and fall together, and not otherwise" (
  right: Right,
  width: Width,
  swing: NoteSwing,
  length: NoteLength,
  bump: u8?,
) {
  var blocks = notes_beside(right, width, swing, length, 300)
  if right == :follows and swing >= 6 {
    expect decoded_runs(blocks) == [Run { first: 0, end: 300 }]
  } else if right != :follows or swing <= 3 {
    // One knock or dip that the sides share isn't enough.
    if bump is some(at) { blocks[at] = block_at(-50.0, F64(width)) }
    expect decoded_runs(blocks).is_empty()
  }
}

test "hum isn't decoded along with true sum and difference beside it" (
  width: Width,
  hum_width: Width,
  swing: NoteSwing,
  length: NoteLength,
  extra: u8,
) {
  sound = notes_beside(:follows, width, 12, length, 500)
  noise_end = 700 + Int(extra)
  blocks = sound + notes_beside(:hum, hum_width, swing, length, noise_end - 500) + sound
  [before, after] = decoded_runs(blocks) else panic("the sound on each side is decoded")

  // Hum that's 20 dB down is dead, and the block at a dropout's edge may go with the sound beside
  // it.
  edge = Int(surveyed(blocks).stretch_at(600).finding == dead)
  expect before.first == 0 and 300 < before.end <= 500 + edge
  expect noise_end - edge <= after.first < noise_end + 200 and after.end == noise_end + 500
}

test "phrases are decoded together across silence, which is no rise or fall itself" {
  silence = List.filled(each(30, 150), block_at(-90.0, 10.0))
  (phrase, even) = (notes_beside(:follows, 10, 12, 20, 60), notes_beside(:hum, 10, 0, 20, 60))
  decoded = decoded_runs(phrase + silence + phrase)
  expect decoded.first()?.first == 0 and decoded.last()?.end == 120 + silence.size
  expect decoded_runs(even + silence + even).is_empty()
}

test "noise is in doubt for its own reason, even if sum and difference is to be left" {
  (right, doubt) =
    each((Right.follows, diagnosis.Doubt.overruled), (Right.hum, diagnosis.Doubt.unrelated))
  expect surveyed(notes_beside(right, 15, 6, 20, 300), leave: [:sum_difference]).findings()
    == [:uncertain(:sum_difference, doubt)]
}

// These are in decibels, and in blocks.
type Bleed = Int where 11 <= it <= 60
type Turn = Int where 50 <= it <= 200
type Wait = Int where 0 <= it <= 490

test "two speakers on opposite sides are never both centered, at any level or correlation" (
  speakers: [(Level, Bleed, Correlation, Turn); 2],
  wait: Wait,
  is_left_first: Bool,
) {
  turns = List.filled_by(2, at => {
    (level, bleed, correlation, count) = speakers[at]
    (down, gap) = if (at == 0) == is_left_first { (level, bleed) } else { (level + bleed, -bleed) }
    List.filled(count, block_at(-F64(down), 0.999 * F64(gap), F64(correlation) / 11.0))
  })

  // One that's taken for sum and difference isn't a speaker.
  alone = turns.map(turn => surveyed(turn).findings()[0])
  if alone.any(finding => finding is :uncertain(:sum_difference, _)) { return }

  // Nor is steady sound at the level of the other's bleed, which is just a dead side's hum.
  if (speakers[0].0 + speakers[0].1 - speakers[1].0).abs() <= 3 { return }
  if (speakers[1].0 + speakers[1].1 - speakers[0].0).abs() <= 3 { return }

  // Steady noise isn't called dead if it falls right away, so a breath parts the two.
  both = surveyed(turns[0] + silent_blocks(2 + wait) + turns[1]).findings()
  for at, finding in [both[0], both[both.size - 1]] {
    match alone[at] {
      :certain(:flipped) | :certain(:flipped_and_uneven) => {
        expect finding is :certain(:flipped) | :uncertain(_, _)
      }
      :certain(fault) => expect finding == :uncertain(fault, :takes_turns)
      else => expect finding is :uncertain(_, _)
    }
  }
}

test "two flipped speakers aren't joined under one raise, though each turn is short" {
  turns =
    List.filled(50, block_at(-19.0, -11.0, -0.6)) + List.filled(50, block_at(-23.0, 11.0, -0.6))
  expect surveyed(turns).findings() == [:certain(:flipped), :certain(:flipped)]
}

// This is in blocks.
type TakeLength = Int where 110 <= it <= 480

test "whatever is around it, no take of 2 s gets a raise that's far from its own gap" (
  parts: [(TakeLevel, Lean, Correlation, TakeLength); 3],
  wait: u8,
) {
  sounds = parts.map(((level, gap, correlation, count)) => {
    swaying(-F64(level), F64(gap), F64(correlation) / 11.0, count)
  })

  found = surveyed(sounds.flat_map(sound => sound + silent_blocks(wait)))
  var first = 0
  for (_, gap, _, count) in parts {
    stretch = found.stretch_at(first + count / 2)
    first += count + wait

    // Gaps that differ by less than 8 dB may not be noticed as a change, if they're wide.
    if stretch.finding is :certain(:uneven) | :certain(:flipped_and_uneven) {
      expect (stretch.energy.balance() - F64(gap)).abs() < if gap < 10 { 5.0 } else { 8.0 }
    }
  }
}

// This is in decibels.
type LineGap = Int where 8 <= it <= 38

test "takes around a loud line from one side each get the finding that they have alone" (
  is_sum_difference: Bool,
  line_gap: LineGap,
  room_length: TakeLength,
  line_length: TakeLength,
  wait: u8,
) {
  (gap, correlation) = if is_sum_difference { (10.0, 0.0) } else { (3.5, 0.45) }
  room = swaying(-36.0, gap, correlation, room_length)
  (line, pause) = (swaying(-6.0, F64(line_gap), 1.0, line_length), silent_blocks(wait))
  found = surveyed(room + pause + line + pause + room).findings()
  expect found.filter(finding => finding != :silent)
    == [room, line, room].map(alone => surveyed(alone).findings()[0])
}

test "short phrases share their raise across long pauses, which keep it only if it suits them" {
  (phrase, noise_gap) = (swaying(-10.0, 20.0, 1.0, 75), each(10.0, 19.0))
  pause = List.filled(150, block_at(-50.0, noise_gap, 0.0))
  found = surveyed(pause + phrase + pause + phrase + pause).findings()
  (left, raised) = (Finding.uncertain(:sum_difference, :unrelated), Finding.certain(:uneven))
  expect found == if noise_gap == 10.0 { [left, raised, left, raised, left] } else { [raised] }
}

test "short flipped sounds aren't called healthy along with as many healthy ones" {
  flipped = (Wiring.flipped, u8(45))
  healthy = (Wiring.healthy, u8(45))
  doubted = Finding.uncertain(:flipped, :too_short)
  expect surveyed(blocks_of([flipped, healthy, flipped, healthy])).outline()
    == [(45, doubted), (90, :healthy), (135, doubted), (180, :healthy)]
}

// These are in blocks.
type Effect = Int where 24 <= it <= 70
type Instant = Int where 1 <= it <= 99

test "in any reel of effects, no healthy one is inverted, and no flipped one is called healthy" (
  effects: [(Bool, TakeLevel, Effect, u8?); 8],
) {
  found = surveyed(effects.flat_map(((is_flipped, level, count, wait)) => {
    swaying(-F64(level), 0.0, if is_flipped { -0.6 } else { 0.6 }, count)
      + silent_blocks(wait else 0)
  }))

  var first = 0
  for (is_flipped, _, count, wait) in effects {
    for at in first..first + count {
      finding = found.stretch_at(at).finding
      expect (finding == :healthy) != is_flipped
    }

    first += count + (wait else 0)
  }
}

test "between long silences, a short sound that's healthy by itself is healthy" (
  around: [(TakeLevel, Balance, Correlation); 2],
  level: Level,
  correlation: Correlation,
  count: Instant,
) {
  sound = List.filled(count, block_at(-F64(level), 0.0, F64(correlation.abs()) / 11.0))
  others = around.map(((loudness, balance, likeness)) => take_of(loudness, balance, likeness, 150))
  pause = silent_blocks(100)
  found = surveyed(others[0] + pause + sound + pause + others[1])
  stretch = found.stretch_at(250)
  expect stretch.finding == :healthy and stretch.run() == Run { first: 250, end: 250 + count }
}

test "the fading end of a flipped take is no row of its own" {
  fading = [block_at(-50.0, 0.0, -0.3)]
  found = surveyed(take_of(10, 0, -11, 100) + fading + take_of(50, 0, 0, 100))
  expect found.findings() == [:certain(:flipped), :healthy]
}

// These are in decibels below full scale, in decibels, and in blocks.
type QuietLevel = Int where 30 <= it <= 50
type Rise = Int where 10 <= it <= 30
type MomentLength = Int where 1 <= it <= 49
type Place = Int where 0 <= it <= 300

// Takes that are clear of every threshold, with the left's lead in decibels and their correlation.
table Take           | balance: F64 | correlation: F64 {
  healthy            | 0.0          | 0.87
  wide               | 0.5          | 0.1
  flipped            | 0.0          | -0.87
  weak_right         | 12.0         | 0.87
  weak_left          | -15.0        | 0.87
  flipped_and_uneven | 9.0          | -0.87
  unrelated_right    | 12.0         | 0.0
}

// Returns a take with the moment put in at `place`. A side that the moment has less on than the
// take goes on as it was.
fn with_moment(sound: [Block], moment: Block, place: Size, count: Size) -> List<Block> {
  var block = moment
  block.energy.left = max(moment.energy.left, sound[0].energy.left)
  block.energy.right = max(moment.energy.right, sound[0].energy.right)
  sound[..place] + List.filled(count, block) + sound[place..]
}

test "however loud a moment is, the sound around it has the finding and gain that it has alone" (
  kind: Take,
  level: QuietLevel,
  is_even: Bool,
  moment: (Rise, Balance, Correlation, MomentLength),
  place: Place,
) {
  (rise, balance, correlation, count) = moment
  top = min(kind.balance, 0.0) - F64(level)
  sound = if is_even {
    List.filled(300, block_at(top, kind.balance, kind.correlation))
  } else {
    swaying(top, kind.balance, kind.correlation, 300)
  }

  alone = surveyed(sound).stretch_at(0)
  knock = take_of(level - rise, balance, correlation, 1)[0]
  found = surveyed(with_moment(sound, knock, place, count))
  for at in 0..300 + count {
    if place <= at < place + count { continue }
    stretch = found.stretch_at(at)

    is_level_left = stretch.finding is not :certain(_)
      or (kind == :flipped_and_uneven and stretch.finding == :certain(:flipped))

    // The moment may cut off some sound that's too short to be judged. Under a second of that may
    // go with it, unless its sides are alike.
    length = if at < place { Int(place) } else { 300 - place }
    if length < 100 and is_level_left { continue }
    if length < 50 and kind != :healthy { continue }

    // One that leans the other way still puts a lean in doubt.
    is_mirrored = F64(balance) * kind.balance < 0.0 and kind.balance.abs() > 3.0
    if is_mirrored and is_level_left and stretch.finding != :healthy { continue }
    if alone.finding is :uncertain(_, _) and stretch.finding is :uncertain(_, _) { continue }

    expect stretch.finding == alone.finding
    if alone.finding is :certain(fault) and fault.has_level_gap {
      expect (stretch.energy.balance() - kind.balance).abs() < 3.0
    }
  }
}

test "a loud moment on both sides doesn't make steady noise rise and fall with the sound" {
  noise_beside = List.filled(100, block_at(-40.0, 12.0, 0.0))
  knock = List.filled(45, block_at(-10.0, 12.0, 0.0))
  expect decoded_runs(noise_beside + knock + noise_beside).is_empty()
}

test "a knock among a few healthy words doesn't get the noise between them inverted" {
  (noise_between, word) = (List.filled(25, block_at(-55.0, 0.0, 0.0)), take_of(25, 0, 11, 8))
  knock = take_of(5, 0, -11, 5)
  sound = noise_between + word + noise_between + knock + noise_between + word + noise_between
  expect surveyed(sound).outline()
    == [(58, :healthy), (63, :uncertain(:flipped, :too_short)), (121, :healthy)]
}

test "a loud moment neither hides a dead side, nor loses its own" {
  knock = List.filled(10, block_at(-10.0, 26.0, 0.9))
  faint = swaying(-40.0, 22.0, 0.9, 150)
  expect surveyed(faint + knock + faint).findings() == [dead, :uncertain(:uneven, :too_short), dead]

  (tones, note) = (block_at(-31.0, 12.0, 0.0), block_at(-4.0, 39.0, 0.0))
  left = Finding.uncertain(:sum_difference, :unrelated)
  expect surveyed(List.filled(750, tones) + List.filled(25, note) + List.filled(750, tones))
      .findings()
    == [left, :uncertain(:dead_side, :too_short), left]
}

// These are in blocks.
type Knock = Int where 1 <= it <= 15
type Spacing = Int where 150 <= it <= 400

test "several knocks leave healthy sound healthy, and each is left as it was" (
  is_wide: Bool,
  knocks: [(Rise, Balance, Correlation, Knock, Spacing); 4],
) {
  sound = knocks.flat_map(((rise, balance, correlation, count, spacing)) => {
    List.filled(count, take_of(40 - rise, balance, correlation, 1)[0])
      + swaying(-40.0, 0.0, if is_wide { 0.1 } else { 0.9 }, spacing)
  })

  expect surveyed(sound).findings().all(finding => finding is :healthy | :uncertain(_, _))
}

// These are in blocks, and in decibels.
type Word = Int where 8 <= it <= 20
type Breath = Int where 0 <= it <= 15
type Accent = Int where 0 <= it <= 25

test "speech with one fault throughout has no holes, at loud words or in the hiss between them" (
  words: [(Word, Accent, Breath); 16],
) {
  kind = each(Take.flipped, :weak_left, :weak_right, :flipped_and_uneven)
  top = min(kind.balance, 0.0) - 30.0
  sound = words.flat_map(((count, accent, breath)) => {
    List.filled(breath, block_at(top - 25.0, kind.balance, 0.0))
      + swaying(top + F64(accent), kind.balance, kind.correlation, count)
  })

  expect surveyed(sound[words[0].2..]).findings().all(finding => finding is :certain(_))
}

test "a loud moment doesn't take in the top of the sound that it touches" {
  sound = take_of(25, 0, -7, 24) + take_of(6, 0, 7, 24) + take_of(23, 0, -7, 35)
  expect surveyed(sound).outline()
    == [(24, :certain(:flipped)), (48, :healthy), (83, :certain(:flipped))]
}

test "nor is the faint end of a flipped moment called healthy" {
  effects = [(21, 7, 48), (11, -7, 24), (17, 7, 25), (6, -7, 48), (6, 7, 50)]
  found =
    surveyed(effects.flat_map(((level, likeness, count)) => take_of(level, 0, likeness, count)))
  for at in 48..72 { expect found.stretch_at(at).finding != :healthy }
}

test "three short words over the live side's own noise still show that the other is dead" {
  word = takes.swells(220, 4).map(level => level + 6.0) + List.filled(19, -45.0)
  live = takes.sound(220, List.filled(3, -45.0) + word + word + word)
  expect outline_of_take(steady(221, -56.0, 72), live, false) == [(72, dead)]
}

test "two notes on opposite sides, with no other sound, aren't moments" {
  blocks = blocks_of([(:weak_right, 10), (:muted, 1), (:weak_left, 10)])
  expect moments.find(packed(blocks), Run { first: 0, end: 21 }, 0.1) is none
}
