// Finds the edge of a block that one of the editor's times names.
import ./wav { Layout }

pub table Problem | message: Str {
  not_a_time      | "a time has to be like 1:02, 1:02.400, 1:02:03.5 or end"
  past_the_end    | "a time is past the end of the recording"
}

fn under_sixty(digits: Str) -> Int? {
  number = try digits.parse_digits(10)
  if digits.size == 2 and number < 60 { number } else { none }
}

fn parse_milliseconds(word: Str) -> i128? {
  (clock, fraction) = word.cut('.')
  numbers = clock.split(':').list()
  if numbers.size < 2 or numbers.size > 3 { return none }

  var seconds = i128(try numbers[0].parse_digits(10))
  for digits in numbers[1..] { seconds = 60 * seconds + (try under_sixty(digits)) }

  digits = fraction else return 1000 * seconds
  if digits.is_empty() or digits.size > 3 { return none }
  1000 * seconds + (try digits.pad_end(3, '0').parse_digits(10))
}

spec fn distance(place: Int, edge: Int, layout: Layout) -> Int {
  (place - 1000 * min(edge * layout.format.block_frames(), layout.frames)).abs()
}

// `place` is in thousandths of a frame. The last block may be short, and its end is an edge too.
fn nearest_edge(place: i128, layout: Layout) -> Size {
  require 0 <= place < 1000 * i128(layout.frames)
  claim result <= layout.block_count()
  claim every edge in 0..=layout.block_count() {
    (chosen, other) = (distance(place, result, layout), distance(place, edge, layout))
    chosen < other or (chosen == other and result >= edge)
  }

  size = i128(layout.format.block_frames())
  earlier = place / (1000 * size)
  (start, end) = (earlier * size, min((earlier + 1) * size, i128(layout.frames)))
  Size(if place - 1000 * start < 1000 * end - place { earlier } else { earlier + 1 })
}

// Block n lies between edges n and n + 1.
pub fn edge_at(word: Str, layout: Layout) -> Size {
  if word == "end" { return layout.block_count() }
  milliseconds = parse_milliseconds(word) else fail Problem.not_a_time

  // The report rounds down, so this can be just short of the true end.
  printed_length = 1000 * i128(layout.frames) / i128(layout.format.rate)
  if milliseconds > printed_length { fail Problem.past_the_end }
  if milliseconds == printed_length { return layout.block_count() }
  nearest_edge(milliseconds * i128(layout.format.rate), layout)
}
