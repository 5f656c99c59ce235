import ./signals { Wiring, blocks_of }
import ./surveys { surveyed }

test "a fault between healthy stretches is found, from its first block to its last" {
  (wiring, fault) = each(
    (Wiring.flipped, Fault.flipped),
    (Wiring.dead_left, Fault.dead_side),
    (Wiring.dead_right, Fault.dead_side),
    (Wiring.weak_left, Fault.uneven),
    (Wiring.weak_flipped_right, Fault.flipped_and_uneven),
    (Wiring.sum_difference, Fault.sum_difference),
  )
  expect surveyed(blocks_of([(:healthy, 100), (wiring, 120), (:healthy, 100)])).outline()
    == [(100, :healthy), (220, :certain(fault)), (320, :healthy)]
}

test "evidence adds up across pauses, and only a long pause is set apart" {
  word = (Wiring.flipped, u8(20))
  expect surveyed(blocks_of([(:muted, 5), word, (:muted, 99), word, (:muted, 100), word])).outline()
    == [(5, :silent), (144, :certain(:flipped)), (244, :silent), (264, :certain(:flipped))]
}

test "silence that looks faulty adds nothing to the evidence" {
  expect surveyed(blocks_of([(:flipped, 10), (:flipped_hiss, 90), (:flipped, 10)])).outline()
    == [(110, :uncertain(:flipped, :too_short))]
  expect surveyed(blocks_of([(:flipped_hiss, 250)])).outline() == [(250, :silent)]
}

fn check_cover(parts: [(Wiring, u8)], block_seconds: F64) {
  blocks = blocks_of(parts)
  var covered = 0
  for stretch in surveyed(blocks, block_seconds).stretches {
    expect covered == stretch.first and stretch.first < stretch.end
    is_silent = blocks[stretch.first..stretch.end].all(block => block.energy.is_silent())
    expect is_silent == (stretch.finding == :silent)
    covered = stretch.end
  }

  expect covered == blocks.size
}

test "the stretches cover every block once, and only silence is called silent" (
  parts: [(Wiring, u8); 5],
) {
  check_cover(parts, 0.02)
}

test "the stretches cover every block once where dropouts, clicks and pauses crowd together" (
  parts: [(Wiring, u8); 16],
  has_long_blocks: Bool,
) {
  check_cover(
    parts.map(((wiring, count)) => (wiring, count % 16)),
    if has_long_blocks { 1.0 } else { 0.1 },
  )
}

fn with_pauses(parts: [(Wiring, u8)], pause: (Wiring, u8)) -> List<(Wiring, u8)> {
  var spaced = List<(Wiring, u8)>()
  for part in parts { spaced.extend([part, pause]) }
  spaced
}

test "what's in the silence never changes a finding" (parts: [(Wiring, u8); 3], pause: u8) {
  expect surveyed(blocks_of(with_pauses(parts, (:flipped_hiss, pause)))).outline()
    == surveyed(blocks_of(with_pauses(parts, (:muted, pause)))).outline()
}
