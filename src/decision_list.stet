// Reads the editor's list of decisions, which has a line for each span.
import io
import ./blocks { Blocks }
import ./repair { Decision, Gain, Raise }
import ./measure { Side }
import ./runs { Run }
import ./stretch { Stretch }
import ./times
import ./wav { Layout }

// A repair needs a block for each crossfade, and one for itself.
const shortest_repair = 3

const blanks = ascii_set(" \t")

table Problem | message: Str {
  unclear     | "expected a start, an end and a decision, such as 1:02.400 1:31 keep"
  bad_amount  | "a raise has to be from 0.1 to 40 dB, with at most one decimal"
  empty       | "the span is empty or backwards, once its times are at the edges of blocks"
  too_short   | "a repair needs at least three blocks"
  all_silent  | "there's nothing but silence to even"
  too_uneven  | "the levels are over 40 dB apart"
  overlap     | "the span overlaps one on an earlier line"
}

pub data BadLine { number: Int, reason: Text }

fn words_of(text: Str) -> List<Str> { text.split_in(blanks).filter(word => not word.is_empty()) }

fn parse_side(word: Str) -> Side { Side.from_name(word) else fail Problem.unclear }

fn parse_gain(decibels: Str) -> Gain? {
  (whole, fraction) = decibels.cut('.')
  digit = fraction else "0"
  if digit.size != 1 { return none }

  tenths = 10.0 * F64(try whole.parse_digits(10)) + F64(try digit.parse_digits(10))
  if 1.0 <= tenths <= 400.0 { Gain(10.0.pow(tenths / 200.0)) } else { none }
}

fn raise_to_even(blocks: Blocks, span: Run) -> Raise {
  (sound, count) = blocks.sound(span)
  if count == 0 { fail Problem.all_silent }
  Raise.by(sound.weaker_side(), Gain.of(sound.evening_gain()) else fail Problem.too_uneven)
}

fn parse_raise(words: [Str], blocks: Blocks, span: Run) -> Raise {
  match words {
    ["raise", side, amount, "dB"] =>
      Raise.by(parse_side(side), parse_gain(amount) else fail Problem.bad_amount)
    ["even", "levels"] => raise_to_even(blocks, span)
    else => fail Problem.unclear
  }
}

fn parse_decision(words: [Str], after_comma: Str?, blocks: Blocks, span: Run) -> Decision {
  if after_comma is some(rest) {
    ["invert", side] = words else fail Problem.unclear
    return :repair(:invert_and_raise(parse_side(side), parse_raise(words_of(rest), blocks, span)))
  }

  match words {
    ["keep"] => :keep
    ["invert", side] => :repair(:invert(parse_side(side)))
    ["copy", "left", "to", "right"] => :repair(:copy_from(:left))
    ["copy", "right", "to", "left"] => :repair(:copy_from(:right))
    ["swap", "sides"] => :repair(:swap_sides)
    ["decode", "to", "left", "and", "right"] => :repair(:decode(:left))
    ["decode", "with", "the", "sum", "on", "the", "right"] => :repair(:decode(:right))
    else => :repair(:raise(parse_raise(words, blocks, span)))
  }
}

// Returns none for a blank line or a comment.
fn parse_line(line: [u8], layout: Layout, blocks: Blocks) -> Stretch? {
  content = line.trim_chars(blanks)
  if content.is_empty() or content.starts_with("#") { return none }

  (before_comma, after_comma) = (content.utf8() else fail Problem.unclear).cut(',')
  words = words_of(before_comma)
  if words.size < 3 { fail Problem.unclear }

  (first, end) = (times.edge_at(words[0], layout), times.edge_at(words[1], layout))
  if first >= end { fail Problem.empty }

  decided = parse_decision(words[2..], after_comma, blocks, Run { first, end })
  if decided is :repair(_) and end - first < shortest_repair { fail Problem.too_short }
  Stretch { first, end, finding: :decided(decided) }
}

// Returns the blocks that a line decides, or none if it's refused or skipped.
pub fn span_of(line: [u8], layout: Layout, blocks: Blocks) -> Run? {
  span = parse_line(line, layout, blocks) catch _ { return none }
  span?.run()
}

// Returns the spans in the order of their times. It fails at the first line that's at fault.
pub fn read(path: Path, layout: Layout, blocks: Blocks) -> List<Stretch> {
  claim if succeeds {
    every span in result {
      span.finding is :decided(decided) and (decided is :keep or span.end - span.first >= 3)
    }
  }

  var spans = List<Stretch>(), is_taken = List.filled(blocks.count(), false), number = 0
  io.reader(path).each_line(line => {
    number += 1
    span = parse_line(line, layout, blocks) else return
    for edit taken in is_taken[span.first..span.end] {
      if taken { fail Problem.overlap }
      taken = true
    }

    spans.push(span)
  }) catch e {
    match e {
      Problem(problem) => fail BadLine { number, reason: problem.message }
      times.Problem(problem) => fail BadLine { number, reason: problem.message }
      io.Error(error) => fail error
    }
  }

  spans.sort_by_int(span => span.first)
  spans
}
