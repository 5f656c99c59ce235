import system { FakeDisk }
import ./channels
import ./repair { Repair }
import ./measurements { block_with, span }
import ./signals { packed }
import ./wav_files { layout_of }

with Fs, Disk, FileInfo, FileControl = FakeDisk.new()

// Each is a block of 100 ms, with that mean power on its left and its right.
fn spans_in(list: [u8], powers: [(F64, F64)] = [(0.04, 0.01); 50]) -> List<Stretch> {
  blocks = packed(powers.map(((left, right)) => block_with(left, right)))
  io.save("mine.txt", list)
  read("mine.txt", layout_of(160 * powers.size), blocks)
}

// Returns the number of the line that's refused, and why.
fn refusal(list: [u8], powers: [(F64, F64)] = [(0.04, 0.01); 50]) -> (Int, Text)? {
  _ = spans_in(list, powers) catch BadLine(bad) { return (bad.number, bad.reason) }
  none
}

fn at_line(number: Int, problem: Problem) -> (Int, Text)? { (number, problem.message) }

test "every decision is understood" {
  (tenfold, even) = (Raise.by(:left, 10.0), Raise.by(:right, 2.0))
  (words, repair) = each(
    ("invert left", Repair.invert(:left)),
    ("invert right", Repair.invert(:right)),
    ("raise left 20 dB", Repair.raise(tenfold)),
    ("raise right 40.0 dB", Repair.raise(Raise.by(:right, 100.0))),
    ("even levels", Repair.raise(even)),
    ("invert right, raise left 20 dB", Repair.invert_and_raise(:right, tenfold)),
    ("invert\tleft ,even  levels", Repair.invert_and_raise(:left, even)),
    ("copy left to right", Repair.copy_from(:left)),
    ("copy right to left", Repair.copy_from(:right)),
    ("swap sides", Repair.swap_sides),
    ("decode to left and right", Repair.decode(:left)),
    ("decode with the sum on the right", Repair.decode(:right)),
  )
  expect spans_in("0:01 0:01.3 {words}") == [span(10, 13, :repair(repair))]
}

test "a line that isn't one of the decisions is refused" {
  words = each(
    "",
    "Keep",
    "keep it",
    "keep # the solo",
    "keep,",
    "invert",
    "invert both",
    "invert left,",
    "invert left even levels",
    "invert left, keep",
    "invert left, invert right",
    "invert left, even levels,",
    "even levels, invert left",
    "swap sides, even levels",
    "raise left 3",
    "raise left 3dB",
    "raise left 3 db",
    "copy left to left",
    "swap\rsides",
  )
  expect refusal("0:01 0:02 {words}") == at_line(1, :unclear)
  expect refusal(concat(["0:01 0:02 keep", [0xff]])) == at_line(1, :unclear)
}

test "a raise is from 0.1 to 40 dB, with at most one decimal" {
  amount = each("0", "0.0", "40.1", "3.25", "3.00", "3.", ".5", "-3", "+3", "1e1", "9".repeat(30))
  expect refusal("0:01 0:02 raise left {amount} dB") == at_line(1, :bad_amount)
  expect parse_gain("0.1") is some(gain) and gain.is_near(1.01158, 1e-5)
}

test "blank lines and comments are skipped but counted, whatever they hold" {
  list =
    concat(["\u{feff}# caf", [0xe9], "\r\n \t\r\n\n  # more\n\t0:04\tend keep \r\n0:01 0:02 keep"])
  expect spans_in(list) == [span(10, 20), span(40, 50)]
  expect refusal(concat([list, "\n\n0:00"])) == at_line(8, :unclear)
  expect spans_in("") == []
}

test "a span needs a block, and a repair needs three" {
  span_times = each("0:01 0:01.049", "0:02 0:01", "end 0:05", "0:04.95 end")
  expect refusal("{span_times} keep") == at_line(1, :empty)
  expect spans_in("0:01.049 0:01.05 keep") == [span(10, 11)]
  expect refusal("0:01 0:01.249 swap sides") == at_line(1, :too_short)
  expect refusal("0:01 0:01.25 swap sides") is none
}

test "levels are evened by the gap over the span's blocks that aren't silent" {
  powers = [(1.0, 0.0), (1e-6, 3e-6), (1e-6, 0.0), (1e-6, 5e-6), (1.0, 0.0)]
  [Stretch { finding: :decided(:repair(:raise(raise))), .. }] =
    spans_in("0:00.1 0:00.4 even levels", powers) else panic("it's a raise")
  expect raise.side == :left and raise.gain.is_near(2.0, 1e-12)
}

test "levels aren't evened in silence, or across more than 40 dB" {
  list = "0:00 end {each("", "invert left, ")}even levels"
  expect refusal(list, [(1e-6, 1e-7); 3]) == at_line(1, :all_silent)
  expect refusal(list, [each((0.5, 0.0), (0.0, 0.5), (0.5, 4.99e-5)); 3]) == at_line(1, :too_uneven)
  expect refusal(list, [each((0.625, 0.0000625), (0.0000625, 0.625)); 3]) is none
}

test "a gap of just 40 dB is evened, though measuring it rounds" (steps: [i8; 7]) {
  weak = steps.map(step => F64(step) / 32768.0) + [0.0078125, -0.0078125]
  block = channels.Channels { left: weak.map(sample => 100.0 * sample), right: weak }.measured()
  expect raise_to_even(packed([block]), Run { first: 0, end: 1 }).gain.is_near(100.0, 1e-9)
}

// These are in blocks.
type Start = Int where 0 <= it < 45
type Length = Int where 1 <= it <= 5

test "spans in any order may touch, and the first line that overlaps one above it is named" (
  places: List<(Start, Length)>,
) {
  spans = places.map(((first, length)) => span(first, first + length))
  list = spans
    .map(each => "0:0{each.first / 10}.{each.first % 10} 0:0{each.end / 10}.{each.end % 10} keep")
    .join("\n")
  for at, later in spans {
    if spans[..at].any(earlier => earlier.first < later.end and later.first < earlier.end) {
      expect refusal(list + "\nnonsense") == at_line(at + 1, :overlap)
      return
    }
  }

  expect spans_in(list) == spans.sorted_by(each => each.first)
}
