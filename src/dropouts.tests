test "the median is the middle one in order, or the higher of two" (first: u8, rest: List<u8>) {
  var values = (rest + [first]).map(number => F64(number))
  in_order = values.sorted_by(value => value)
  expect median(edit values) == in_order[in_order.size / 2]
  expect values.sorted_by(value => value) == in_order
}
