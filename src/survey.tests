import ./signals { Wiring, blocks_of }

// Returns where each stretch ends, and its finding. There are 50 blocks in a second.
fn outline(parts: [(Wiring, u8)]) -> List<(Int, Finding)> {
  find_stretches(blocks_of(parts), 0.02, []).map(stretch => (Int(stretch.end), stretch.finding))
}

test "a fault between healthy stretches is found, from its first block to its last" {
  (wiring, fault) = each(
    (Wiring.flipped, Fault.flipped),
    (Wiring.dead_left, Fault.dead_side),
    (Wiring.dead_right, Fault.dead_side),
    (Wiring.weak_left, Fault.uneven),
    (Wiring.weak_flipped_right, Fault.flipped_and_uneven),
    (Wiring.sum_difference, Fault.sum_difference),
  )
  expect outline([(:healthy, 100), (wiring, 120), (:healthy, 100)])
    == [(100, :healthy), (220, :certain(fault)), (320, :healthy)]
}

test "evidence adds up across pauses, and only a long pause is set apart" {
  word = (Wiring.flipped, u8(20))
  expect outline([(:muted, 5), word, (:muted, 99), word, (:muted, 100), word])
    == [(5, :silent), (144, :certain(:flipped)), (244, :silent), (264, :certain(:flipped))]
}

test "silence that looks faulty adds nothing to the evidence" {
  expect outline([(:flipped, 10), (:flipped_hiss, 90), (:flipped, 10)])
    == [(110, :uncertain(:flipped, :too_short))]
  expect outline([(:flipped_hiss, 250)]) == [(250, :silent)]
}

test "different gaps in level get stretches of their own" {
  expect outline([(:weak_right, 150), (:very_weak_right, 150)])
    == [(150, :certain(:uneven)), (300, :certain(:uneven))]
}

test "a panned note leaves no hole in a repair" {
  expect outline([(:weak_right, 150), (:very_weak_right, 75), (:weak_right, 150)])
    == [(375, :certain(:uneven))]
}

test "an off-center solo doesn't interrupt sum and difference, but healthy sound does" {
  around = (Wiring.sum_difference, u8(250))
  decoded = Finding.certain(:sum_difference)
  expect outline([around, (:weak_flipped_right, 110), around]) == [(610, decoded)]
  expect outline([around, (:healthy, 110), around])
    == [(250, decoded), (360, :healthy), (610, decoded)]
}

test "a conversation from side to side is left alone" {
  turn = Finding.uncertain(:uneven, :takes_turns)
  expect outline([(:weak_right, 150), (:healthy, 100), (:weak_left, 150)])
    == [(150, turn), (250, :healthy), (400, turn)]
}

test "the stretches cover every block once, and only silence is called silent" (
  parts: [(Wiring, u8); 5],
) {
  blocks = blocks_of(parts)
  var covered = 0
  for stretch in find_stretches(blocks, 0.02, []) {
    expect covered == stretch.first and stretch.first < stretch.end
    is_silent = blocks[stretch.first..stretch.end].all(block => block.energy.is_silent())
    expect is_silent == (stretch.finding == :silent)
    covered = stretch.end
  }

  expect covered == blocks.size
}

fn with_pauses(parts: [(Wiring, u8)], pause: (Wiring, u8)) -> List<(Wiring, u8)> {
  var spaced = List<(Wiring, u8)>()
  for part in parts { spaced.extend([part, pause]) }
  spaced
}

test "what's in the silence never changes a finding" (parts: [(Wiring, u8); 3], pause: u8) {
  expect outline(with_pauses(parts, (:flipped_hiss, pause)))
    == outline(with_pauses(parts, (:muted, pause)))
}
