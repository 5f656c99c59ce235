import random
import ./measure { Block }
import ./measurements { block_at }
import ./surveys { dead, surveyed }

// What the right does while notes on the left fall by `swing` decibels.
type Right = follows | hum | hum_and_trace | buzz | rumble | opposite

// These are in decibels, and in blocks.
type Width = Int where 8 <= it <= 17
type NoteSwing = Int where 0 <= it <= 16
type NoteLength = Int where 6 <= it <= 40

fn notes_beside(
  right: Right,
  width: Width,
  swing: NoteSwing,
  length: NoteLength,
  count: Size,
) -> List<Block> {
  var rng = random.new(width + swing + length)
  List.filled_by(count, at => {
    note = F64(swing) * (0.5 - F64(at % length) / F64(length))
    change = match right {
      :follows => note + 2.0 * rng.float() - 1.0
      :hum => 0.0
      :hum_and_trace => note / 12.0
      :buzz => if at % 5 == 0 { 4.0 } else { -1.0 }
      :rumble => 12.0 * rng.float() - 7.0
      :opposite => -note / 2.0
    }

    block_at(note - 20.0, note - change + F64(width))
  })
}

fn decoded_runs(blocks: [Block]) -> List<Run> {
  surveyed(blocks).stretches
    .filter(stretch => stretch.finding == :certain(:sum_difference))
    .map(stretch => stretch.run())
}

test "sound is decoded if its sides rise and fall together, and not otherwise" (
  right: Right,
  width: Width,
  swing: NoteSwing,
  length: NoteLength,
  bump: u8?,
) {
  var blocks = notes_beside(right, width, swing, length, 300)
  if right == :follows and swing >= 6 {
    expect decoded_runs(blocks) == [Run { first: 0, end: 300 }]
  } else if right != :follows or swing <= 3 {
    // One knock or dip that the sides share isn't enough.
    if bump is some(at) { blocks[at] = block_at(-50.0, F64(width)) }
    expect decoded_runs(blocks).is_empty()
  }
}

test "hum isn't decoded along with true sum and difference beside it" (
  width: Width,
  hum_width: Width,
  swing: NoteSwing,
  length: NoteLength,
  extra: u8,
) {
  sound = notes_beside(:follows, width, 12, length, 500)
  noise_end = 700 + Int(extra)
  blocks = sound + notes_beside(:hum, hum_width, swing, length, noise_end - 500) + sound
  [before, after] = decoded_runs(blocks) else panic("the sound on each side is decoded")

  // Hum that's 20 dB down is dead, and the block at a dropout's edge may go with the sound beside
  // it.
  edge = Int(surveyed(blocks).stretch_at(600).finding == dead)
  expect before.first == 0 and 300 < before.end <= 500 + edge
  expect noise_end - edge <= after.first < noise_end + 200 and after.end == noise_end + 500
}

test "phrases are decoded together across silence, which is no rise or fall itself" {
  silence = List.filled(each(30, 150), block_at(-90.0, 10.0))
  (phrase, even) = (notes_beside(:follows, 10, 12, 20, 60), notes_beside(:hum, 10, 0, 20, 60))
  decoded = decoded_runs(phrase + silence + phrase)
  expect decoded.first()?.first == 0 and decoded.last()?.end == 120 + silence.size
  expect decoded_runs(even + silence + even).is_empty()
}

test "noise is in doubt for its own reason, even if sum and difference is to be left" {
  (right, doubt) =
    each((Right.follows, diagnosis.Doubt.overruled), (Right.hum, diagnosis.Doubt.unrelated))
  expect surveyed(notes_beside(right, 15, 6, 20, 300), leave: [:sum_difference]).findings()
    == [:uncertain(:sum_difference, doubt)]
}

test "a loud moment on both sides doesn't make steady noise rise and fall with the sound" {
  noise_beside = List.filled(100, block_at(-40.0, 12.0, 0.0))
  knock = List.filled(45, block_at(-10.0, 12.0, 0.0))
  expect decoded_runs(noise_beside + knock + noise_beside).is_empty()
}
