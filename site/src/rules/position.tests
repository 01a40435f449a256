import scan

fn places(text: Str) -> List<Int> {
  var input = scan.new(text)
  formula = read_formula(edit input)
  input.expect_end()
  [1, 2, 3, 4, 5, 6, 7].filter(place => formula.picks(place))
}

test "each way of writing a formula picks its places" {
  expect places("ODD") == [1, 3, 5, 7]
  expect places("even") == [2, 4, 6]
  expect places(" +3 ") == [3]
  expect places("3n - 1") == [2, 5]
  expect places("n+5") == [5, 6, 7]
  expect places("-n+3") == [1, 2, 3]
  expect places("-2N+5") == [1, 3, 5]
  expect places(each("0", "-n", "0n", "99999999999999999999")).is_empty()
}

test "a broken formula is refused" {
  expect places(each("", "2 n", "n+", "1+n", "- n", "n+-1", "1.5")) fails scan.ParseError { .. }
}

test "a formula picks the places that counting n upward reaches" (
  stride: i8,
  offset: i8,
  place: u8,
) {
  reached = List.filled_by(400, n => Int(stride) * n + offset)
  expect Formula { stride, offset }.picks(place) == reached.has(place)
}
