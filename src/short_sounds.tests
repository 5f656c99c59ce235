import ./measurements { Balance, Correlation, Level, TakeLevel, block_at, silent_blocks, take_of }
import ./runs { Run }
import ./surveys { surveyed }

// This is in blocks.
type Instant = Int where 1 <= it <= 99

test "between long silences, a short sound that's healthy by itself is healthy" (
  around: [(TakeLevel, Balance, Correlation); 2],
  level: Level,
  correlation: Correlation,
  count: Instant,
) {
  sound = List.filled(count, block_at(-F64(level), 0.0, F64(correlation.abs()) / 11.0))
  others = around.map(((loudness, balance, likeness)) => take_of(loudness, balance, likeness, 150))
  pause = silent_blocks(100)
  found = surveyed(others[0] + pause + sound + pause + others[1])
  stretch = found.stretch_at(250)
  expect stretch.finding == :healthy and stretch.run() == Run { first: 250, end: 250 + count }
}
