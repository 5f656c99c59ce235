import ./signals { packed }
import ./takes

// A take is at -20 dBFS on one side and -40 on the other. In a gap of `pause` blocks each way, the
// weak side has one block at `level`. Returns whether that's a burst.
fn bursts_at(level: F64, pause: Size, is_left_weak: Bool) -> Bool {
  (sound, gap) = (List.filled(10, -20.0), List.filled(pause, -200.0))
  faint = sound.map(each => each - 20.0)
  live = takes.sound(1, sound + gap + [-200.0] + gap + sound)
  weak = takes.sound(1, faint + gap + [level] + gap + faint)
  blocks = packed(takes.measured(weak, live, is_left_weak), takes.block_seconds)

  found = find(blocks, blocks.all(), blocks.total(Run { first: 0, end: 10 }))
  expect found.all(run => run == Run { first: 10 + pause, end: 11 + pause })
  not found.is_empty()
}

test "a note on the weak side is raised with the rest, unless it would be 6 dB above them" {
  (pause, is_left_weak) = (Size(each(0, 4)), each(false, true))
  expect not bursts_at(-34.5, pause, is_left_weak) and bursts_at(-33.5, pause, is_left_weak)
}

test "a note with nothing nearby is raised, unless it would be louder than the passage" {
  is_left_weak = each(false, true)
  expect not bursts_at(-40.5, 5, is_left_weak) and bursts_at(-39.5, 5, is_left_weak)
}
