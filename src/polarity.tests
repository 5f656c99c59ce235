import ./diagnosis { Finding }
import ./measurements { TakeLevel, block_at, silent_blocks, swaying, take_of }
import ./signals { Wiring, blocks_of }
import ./surveys { surveyed }

test "short flipped sounds aren't called healthy along with as many healthy ones" {
  flipped = (Wiring.flipped, u8(45))
  healthy = (Wiring.healthy, u8(45))
  doubted = Finding.uncertain(:flipped, :too_short)
  expect surveyed(blocks_of([flipped, healthy, flipped, healthy])).outline()
    == [(45, doubted), (90, :healthy), (135, doubted), (180, :healthy)]
}

// This is in blocks.
type Effect = Int where 24 <= it <= 70

test "in any reel of effects, no healthy one is inverted, and no flipped one is called healthy" (
  effects: [(Bool, TakeLevel, Effect, u8?); 8],
) {
  found = surveyed(effects.flat_map(((is_flipped, level, count, wait)) => {
    swaying(-F64(level), 0.0, if is_flipped { -0.6 } else { 0.6 }, count)
      + silent_blocks(wait else 0)
  }))

  var first = 0
  for (is_flipped, _, count, wait) in effects {
    for at in first..first + count {
      finding = found.stretch_at(at).finding
      expect (finding == :healthy) != is_flipped
    }

    first += count + (wait else 0)
  }
}

test "the fading end of a flipped take is no row of its own" {
  fading = [block_at(-50.0, 0.0, -0.3)]
  found = surveyed(take_of(10, 0, -11, 100) + fading + take_of(50, 0, 0, 100))
  expect found.findings() == [:certain(:flipped), :healthy]
}

test "the faint end of a flipped moment isn't called healthy" {
  effects = [(21, 7, 48), (11, -7, 24), (17, 7, 25), (6, -7, 48), (6, 7, 50)]
  found =
    surveyed(effects.flat_map(((level, likeness, count)) => take_of(level, 0, likeness, count)))
  for at in 48..72 { expect found.stretch_at(at).finding != :healthy }
}
