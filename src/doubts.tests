import io
import system { FakeDisk }
import ./diagnosis { Fault, Finding }
import ./measurements { energy_with, power_of, silent_blocks }
import ./signals { packed }
import ./wav_files { layout_of }

with Fs, Disk, FileInfo, FileControl = FakeDisk.new()

// Only the number of blocks matters, since no doubt says `even levels`.
fn blocks_in(layout: Layout) -> Blocks { packed(silent_blocks(layout.block_count())) }

fn text_of(layout: Layout, stretches: [Stretch]) -> Text {
  text(layout, stretches, blocks_in(layout))
}

// The sound is flipped, and its right is `gap` decibels down.
fn row(first: Size, end: Size, finding: Finding, gap: F64 = 0.0) -> Stretch {
  Stretch { first, end, finding, energy: energy_with(1.0, power_of(-gap), -1.0) }
}

fn doubted(fault: Fault) -> Finding { :uncertain(fault, :borderline) }

test "each row that proposes a repair has a line, and no other row does" {
  rows = [
    row(0, 3, doubted(:flipped)),
    row(3, 6, :healthy),
    row(6, 9, doubted(:dead_side), -50.0),
    row(9, 12, :silent),
    row(12, 15, doubted(:uneven), 4.0),
    row(15, 18, :certain(:flipped)),
    row(18, 21, :certain(:flipped), 12.0),
    row(21, 24, :certain(:flipped_and_uneven), 12.0),
    row(24, 27, doubted(:flipped_and_uneven), -6.0),
    row(27, 30, :decided(:repair(:swap_sides))),
    row(30, 36_001, doubted(:sum_difference), 9.0),
  ]
  expect text_of(layout_of(36_001 * 160), rows) == """
    0:00.000  0:00.300  invert right
    0:00.600  0:00.900  copy right to left
    0:01.200  0:01.500  raise right 4.0 dB
    0:01.800  0:02.100  invert right, raise right 12.0 dB
    0:02.400  0:02.700  invert right, raise left 6.0 dB
    0:03.000  1:00:00.100  decode to left and right

    """
  expect text_of(layout_of(0), []) == ""
}

test "a line that would be refused is a comment" {
  (end, gap, line) = each(
    (2, 4.0, "# 0:00.000  0:00.200  raise right 4.0 dB\n"),
    (3, 39.96, "0:00.000  0:00.300  raise right 40.0 dB\n"),
  )
  expect text_of(layout_of(8000), [row(0, Size(end), doubted(:uneven), gap)]) == line

  // No row proposes this much, since a side that weak is dead.
  (layout, run) = (layout_of(8000), Run { first: 0, end: 3 })
  expect decision_line(run, "raise right 40.1 dB", layout, blocks_in(layout))
    == "# 0:00.000  0:00.300  raise right 40.1 dB"
}

test "a line is a comment if it would take in a last block that isn't its row's" {
  rows = [row(0, 50, doubted(:flipped)), row(50, 51, :silent)]
  expect text_of(layout_of(48_047, 48_000), rows) == "# 0:00.000  0:01.000  invert right\n"
  expect text_of(layout_of(48_048, 48_000), rows) == "0:00.000  0:01.000  invert right\n"
}

// These are in blocks, and in decibels.
type Length = Int where 1 <= it <= 6
type Gap = Int where -39 <= it <= 39

test "the list is accepted, and has just the rows that are long enough and can be named" (
  parts: List<(Length, Fault?, Gap)>,
  any_rate: wav.SampleRate,
  pick: u32,
) {
  var rows = List<Stretch>(), count: Size = 0
  for (length, fault, gap) in parts {
    finding = if fault is some(suspected) { doubted(suspected) } else { :healthy }
    rows.push(row(count, count + length, finding, F64(gap) + 0.5))
    count += length
  }

  // The last block is a row of its own, of any length.
  rows.push(row(count, count + 1, doubted(:flipped)))
  rate = each(any_rate, 1, 7999, 44_100)
  size = layout_of(0, rate).format.block_frames()
  layout = layout_of(count * size + each(1, 1 + pick % size), rate)

  list = text_of(layout, rows)
  io.save("doubts.txt", list)
  spans = decision_list.read("doubts.txt", layout, blocks_in(layout))

  doubts = rows.filter(stretch => stretch.finding != :healthy)
  length = report.time_at(layout, count + 1)
  usable = doubts.filter(stretch => {
    stretch.end - stretch.first >= 3 and report.time_at(layout, stretch.end) != length
  })

  expect list.count("\n") == doubts.size
  expect spans.map(span => span.run()) == usable.map(stretch => stretch.run())
}
