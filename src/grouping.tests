import ./channels { Channels }
import ./diagnosis { Finding }
import ./measure { Block }
import ./measurements { Correlation, TakeLevel, block_at, silent_blocks, swaying }
import ./signals { Wiring, blocks_of, noise }
import ./surveys { surveyed }
import ./takes

test "different gaps in level get stretches of their own" {
  expect surveyed(blocks_of([(:weak_right, 150), (:very_weak_right, 150)])).outline()
    == [(150, :certain(:uneven)), (300, :certain(:uneven))]
}

test "a panned note leaves no hole in a repair" {
  expect surveyed(blocks_of([(:weak_right, 150), (:very_weak_right, 75), (:weak_right, 150)]))
      .outline()
    == [(375, :certain(:uneven))]
}

test "an off-center solo doesn't interrupt sum and difference, but healthy sound does" {
  around = (Wiring.sum_difference, u8(250))
  decoded = Finding.certain(:sum_difference)
  expect surveyed(blocks_of([around, (:weak_flipped_right, 110), around])).outline()
    == [(610, decoded)]
  expect surveyed(blocks_of([around, (:healthy, 110), around])).outline()
    == [(250, decoded), (360, :healthy), (610, decoded)]
}

// Each part is how many decibels the right side is down, and how many blocks that lasts.
fn with_gaps(parts: [(Int, Int)], is_flipped: Bool) -> List<Block> {
  even = noise(if is_flipped { :flipped } else { :healthy }, 160)
  parts.flat_map(((gap, count)) => {
    right = takes.scaled(even.right, 10.0.pow(-F64(gap) / 20.0))
    List.filled(count, Channels { left: even.left, right }.measured())
  })
}

test "a short step between two different gaps doesn't give them one gain" {
  expect surveyed(with_gaps([(4, 250), (8, 75), (14, 2700)], false)).outline()[0].1
    is not :certain(_)
  expect surveyed(with_gaps([(0, 250), (6, 75), (12, 4200)], true)).outline()
    == [(325, :certain(:flipped)), (4525, :certain(:flipped_and_uneven))]
}

test "a short step between two sure gaps doesn't put them in doubt" {
  expect surveyed(with_gaps([(6, 1500), (14, 75), (24, 1500)], false)).outline()
    == [(1575, :certain(:uneven)), (3075, :certain(:uneven))]
}

// These are in decibels, and in blocks.
type Lean = Int where 0 <= it <= 24
type Step = Int where 0 <= it <= 99

fn overall_gap(parts: [(Int, Int)]) -> F64 {
  right = parts.sum(((gap, count)) => F64(count) * 10.0.pow(-F64(gap) / 10.0))
  10.0 * (F64(parts.sum(part => part.1)) / right).log10()
}

// Each gap lasts 10 s. The next is reached by a step halfway, which is too short to be judged.
fn check_wandering(moves: [(Lean, Step)], is_flipped: Bool) {
  var parts = List<(Int, Int)>()
  for at, (gap, step) in moves {
    if at > 0 { parts.push(((moves[at - 1].0 + gap) / 2, step)) }
    parts.push((gap, 500))
  }

  var first = 0
  found = surveyed(with_gaps(parts, is_flipped))
  for at, (gap, count) in parts {
    middle = first + count / 2
    first += count
    if count < 500 { continue }

    // A step of under a second may not be noticed, and then it counts as part of the sound. That's
    // 1.2 s for a gap of 20 dB or more, and for one that has a second or more on each side.
    around = parts[max(at - 1, 0)..min(at + 2, parts.size)]
    noticed = if gap >= 20 or around.count(part => part.1 >= 50) == 3 { 60 } else { 50 }
    blurred = overall_gap(around.filter(((_, blocks)) => blocks < noticed or blocks == count))
    expect min(F64(gap), blurred) - 5.0 < found.stretch_at(middle).energy.balance() < F64(gap) + 5.0
  }
}

test "however a gap wanders, a stretch's gain suits every part of it that lasts" (
  is_flipped: Bool,
  moves: [(Lean, Step); 4],
) {
  check_wandering(moves, is_flipped)
}

// Each of these fails if every step of a second or more has to be noticed.
test "a wandering gap keeps a suitable gain where a step of 1 to 1.2 s counts as part of it" {
  check_wandering([(0, 0), (23, 99), (7, 50)], false)
  check_wandering([(14, 0), (17, 22), (22, 18), (9, 59)], false)
  check_wandering([(6, 0), (13, 70), (15, 79), (4, 55)], false)
}

test "a slow fade doesn't get one gain" (from: Lean, to: Lean, is_flipped: Bool) {
  gaps = List.filled_by((to - from).abs() + 1, at => from + at * (to - from).sign())
  for stretch in surveyed(with_gaps(gaps.map(gap => (gap, 150)), is_flipped)).stretches {
    for at in stretch.first..stretch.end {
      expect (F64(gaps[at / 150]) - stretch.energy.balance()).abs() < 6.0
    }
  }
}

test "phrases with different gaps don't get one gain across pauses with unrelated noise" (
  before: Lean,
  after: Lean,
) {
  (phrase, pause) = (noise(:healthy, 160), noise(:sum_difference, 160, peak: 0.02))
  gaps = List.filled(3, before) + List.filled(9, after)
  blocks = gaps.flat_map(gap => {
    right = takes.scaled(phrase.right, 10.0.pow(-F64(gap) / 20.0))
    List.filled(175, Channels { left: phrase.left, right }.measured())
      + List.filled(75, pause.measured())
  })

  found = surveyed(blocks)
  for at, gap in gaps {
    stretch = found.stretch_at(250 * at + 87)
    if stretch.finding is :certain(:uneven) | :uncertain(:uneven, _) {
      expect (F64(gap) - stretch.energy.balance()).abs() < 5.0
    }
  }
}

// This is in blocks.
type TakeLength = Int where 110 <= it <= 480

test "whatever is around it, no take of 2 s gets a raise that's far from its own gap" (
  parts: [(TakeLevel, Lean, Correlation, TakeLength); 3],
  wait: u8,
) {
  sounds = parts.map(((level, gap, correlation, count)) => {
    swaying(-F64(level), F64(gap), F64(correlation) / 11.0, count)
  })

  found = surveyed(sounds.flat_map(sound => sound + silent_blocks(wait)))
  var first = 0
  for (_, gap, _, count) in parts {
    stretch = found.stretch_at(first + count / 2)
    first += count + wait

    // Gaps that differ by less than 8 dB may not be noticed as a change, if they're wide.
    if stretch.finding is :certain(:uneven) | :certain(:flipped_and_uneven) {
      expect (stretch.energy.balance() - F64(gap)).abs() < if gap < 10 { 5.0 } else { 8.0 }
    }
  }
}

// This is in decibels.
type LineGap = Int where 8 <= it <= 38

test "takes around a loud line from one side each get the finding that they have alone" (
  is_sum_difference: Bool,
  line_gap: LineGap,
  room_length: TakeLength,
  line_length: TakeLength,
  wait: u8,
) {
  (gap, correlation) = if is_sum_difference { (10.0, 0.0) } else { (3.5, 0.45) }
  room = swaying(-36.0, gap, correlation, room_length)
  (line, pause) = (swaying(-6.0, F64(line_gap), 1.0, line_length), silent_blocks(wait))
  found = surveyed(room + pause + line + pause + room).findings()
  expect found.filter(finding => finding != :silent)
    == [room, line, room].map(alone => surveyed(alone).findings()[0])
}

test "short phrases share their raise across long pauses, which keep it only if it suits them" {
  (phrase, noise_gap) = (swaying(-10.0, 20.0, 1.0, 75), each(10.0, 19.0))
  pause = List.filled(150, block_at(-50.0, noise_gap, 0.0))
  found = surveyed(pause + phrase + pause + phrase + pause).findings()
  (left, raised) = (Finding.uncertain(:sum_difference, :unrelated), Finding.certain(:uneven))
  expect found == if noise_gap == 10.0 { [left, raised, left, raised, left] } else { [raised] }
}

test "two flipped speakers aren't joined under one raise, though each turn is short" {
  turns =
    List.filled(50, block_at(-19.0, -11.0, -0.6)) + List.filled(50, block_at(-23.0, 11.0, -0.6))
  expect surveyed(turns).findings() == [:certain(:flipped), :certain(:flipped)]
}
