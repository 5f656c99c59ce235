import ./wav_files { layout_of }

test "a time is written as in the report, though its fraction may be shorter or absent" {
  expect parse_milliseconds(each("1:02.400", "1:02.40", "1:02.4", "01:02.4")) == 62_400
  expect parse_milliseconds("0:00.007") == 7
  expect parse_milliseconds(each("1:15:03", "75:03")) == 4_503_000
}

test "a word that isn't written like the report's times is refused" {
  word = each(
    "",
    "3",
    "3.5",
    ":03",
    "0:3",
    "0:003",
    "0:60",
    "0:60:00",
    "1:2:03",
    "0:00:00:01",
    "0:01.",
    "0:01.0000",
    "0:01.2.3",
    "0:01,5",
    "-0:01",
    "+0:01",
    "0:+1",
    "0:01.-5",
    "0:01s",
    "End",
    "0:é",
  )
  expect edge_at(word, layout_of(8000)) fails :not_a_time
}

test "a time moves to the nearest edge, and the later on a tie" {
  // A block is 100 ms, and the last is 40.
  (word, edge) =
    each(("0:00", 0), ("0:01.949", 19), ("0:01.95", 20), ("0:05.019", 50), ("0:05.02", 51))
  expect edge_at(word, layout_of(8064)) == edge
}

test "the length that the report prints is the end, and any later time is past it" {
  // This is 1.00002 s long, so its last block is one frame.
  layout = layout_of(48_001, 48_000)
  expect edge_at(each("end", "0:01.000", "0:01"), layout) == 51
  expect edge_at("0:00.999", layout) == 50
  expect edge_at(each("0:01.001", "9223372036854775807:00:00"), layout) fails :past_the_end
  expect edge_at(each("end", "0:00"), layout_of(0)) == 0
}
