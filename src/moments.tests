import ./diagnosis { Finding }
import ./measure { Block }
import ./measurements { Balance, Correlation, block_at, swaying, take_of }
import ./signals { blocks_of, packed }
import ./surveys { dead, surveyed }

// These are in decibels below full scale, in decibels, and in blocks.
type QuietLevel = Int where 30 <= it <= 50
type Rise = Int where 10 <= it <= 30
type MomentLength = Int where 1 <= it <= 49
type Place = Int where 0 <= it <= 300

// Takes that are clear of every threshold, with the left's lead in decibels and their correlation.
table Take           | balance: F64 | correlation: F64 {
  healthy            | 0.0          | 0.87
  wide               | 0.5          | 0.1
  flipped            | 0.0          | -0.87
  weak_right         | 12.0         | 0.87
  weak_left          | -15.0        | 0.87
  flipped_and_uneven | 9.0          | -0.87
  unrelated_right    | 12.0         | 0.0
}

// Returns a take with the moment put in at `place`. A side that the moment has less on than the
// take goes on as it was.
fn with_moment(sound: [Block], moment: Block, place: Size, count: Size) -> List<Block> {
  var block = moment
  block.energy.left = max(moment.energy.left, sound[0].energy.left)
  block.energy.right = max(moment.energy.right, sound[0].energy.right)
  sound[..place] + List.filled(count, block) + sound[place..]
}

test "however loud a moment is, the sound around it has the finding and gain that it has alone" (
  kind: Take,
  level: QuietLevel,
  is_even: Bool,
  moment: (Rise, Balance, Correlation, MomentLength),
  place: Place,
) {
  (rise, balance, correlation, count) = moment
  top = min(kind.balance, 0.0) - F64(level)
  sound = if is_even {
    List.filled(300, block_at(top, kind.balance, kind.correlation))
  } else {
    swaying(top, kind.balance, kind.correlation, 300)
  }

  alone = surveyed(sound).stretch_at(0)
  knock = take_of(level - rise, balance, correlation, 1)[0]
  found = surveyed(with_moment(sound, knock, place, count))
  for at in 0..300 + count {
    if place <= at < place + count { continue }
    stretch = found.stretch_at(at)

    is_level_left = stretch.finding is not :certain(_)
      or (kind == :flipped_and_uneven and stretch.finding == :certain(:flipped))

    // The moment may cut off some sound that's too short to be judged. Under a second of that may
    // go with it, unless its sides are alike.
    length = if at < place { Int(place) } else { 300 - place }
    if length < 100 and is_level_left { continue }
    if length < 50 and kind != :healthy { continue }

    // One that leans the other way still puts a lean in doubt.
    is_mirrored = F64(balance) * kind.balance < 0.0 and kind.balance.abs() > 3.0
    if is_mirrored and is_level_left and stretch.finding != :healthy { continue }
    if alone.finding is :uncertain(_, _) and stretch.finding is :uncertain(_, _) { continue }

    expect stretch.finding == alone.finding
    if alone.finding is :certain(fault) and fault.has_level_gap {
      expect (stretch.energy.balance() - kind.balance).abs() < 3.0
    }
  }
}

test "a knock among a few healthy words doesn't get the noise between them inverted" {
  (noise_between, word) = (List.filled(25, block_at(-55.0, 0.0, 0.0)), take_of(25, 0, 11, 8))
  knock = take_of(5, 0, -11, 5)
  sound = noise_between + word + noise_between + knock + noise_between + word + noise_between
  expect surveyed(sound).outline()
    == [(58, :healthy), (63, :uncertain(:flipped, :too_short)), (121, :healthy)]
}

test "a loud moment neither hides a dead side, nor loses its own" {
  knock = List.filled(10, block_at(-10.0, 26.0, 0.9))
  faint = swaying(-40.0, 22.0, 0.9, 150)
  expect surveyed(faint + knock + faint).findings() == [dead, :uncertain(:uneven, :too_short), dead]

  (tones, note) = (block_at(-31.0, 12.0, 0.0), block_at(-4.0, 39.0, 0.0))
  left = Finding.uncertain(:sum_difference, :unrelated)
  expect surveyed(List.filled(750, tones) + List.filled(25, note) + List.filled(750, tones))
      .findings()
    == [left, :uncertain(:dead_side, :too_short), left]
}

// These are in blocks.
type Knock = Int where 1 <= it <= 15
type Spacing = Int where 150 <= it <= 400

test "several knocks leave healthy sound healthy, and each is left as it was" (
  is_wide: Bool,
  knocks: [(Rise, Balance, Correlation, Knock, Spacing); 4],
) {
  sound = knocks.flat_map(((rise, balance, correlation, count, spacing)) => {
    List.filled(count, take_of(40 - rise, balance, correlation, 1)[0])
      + swaying(-40.0, 0.0, if is_wide { 0.1 } else { 0.9 }, spacing)
  })

  expect surveyed(sound).findings().all(finding => finding is :healthy | :uncertain(_, _))
}

// These are in blocks, and in decibels.
type Word = Int where 8 <= it <= 20
type Breath = Int where 0 <= it <= 15
type Accent = Int where 0 <= it <= 25

test "speech with one fault throughout has no holes, at loud words or in the hiss between them" (
  words: [(Word, Accent, Breath); 16],
) {
  kind = each(Take.flipped, :weak_left, :weak_right, :flipped_and_uneven)
  top = min(kind.balance, 0.0) - 30.0
  sound = words.flat_map(((count, accent, breath)) => {
    List.filled(breath, block_at(top - 25.0, kind.balance, 0.0))
      + swaying(top + F64(accent), kind.balance, kind.correlation, count)
  })

  expect surveyed(sound[words[0].2..]).findings().all(finding => finding is :certain(_))
}

test "a loud moment doesn't take in the top of the sound that it touches" {
  sound = take_of(25, 0, -7, 24) + take_of(6, 0, 7, 24) + take_of(23, 0, -7, 35)
  expect surveyed(sound).outline()
    == [(24, :certain(:flipped)), (48, :healthy), (83, :certain(:flipped))]
}

test "two notes on opposite sides, with no other sound, aren't moments" {
  blocks = blocks_of([(:weak_right, 10), (:muted, 1), (:weak_left, 10)])
  expect find(packed(blocks, 0.1), Run { first: 0, end: 21 }) is none
}
