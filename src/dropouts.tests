test "the median is the middle one in order, or the higher of two" (first: u8, rest: List<u8>) {
  values = (rest + [first]).map(number => F64(number))
  in_order = values.sorted_by(value => value)
  expect median(values) == in_order[in_order.size / 2]
}
