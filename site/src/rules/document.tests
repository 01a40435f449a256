import ./samples { document_of }

test "each link leads to its own relatives, with the nearest first" {
  sample = document_of("<div><p></p><ul><li><b></b></li><li></li><li></li></ul></div>")
  expect sample.follow(:same, 6) == [6]
  expect sample.follow(:parent, 6) == [2]
  expect sample.follow(:ancestor, 4) == [3, 2, 0]
  expect sample.follow(:previous, 5) == [3]
  expect sample.follow(:earlier, 6) == [5, 3]
  expect sample.follow(:earlier, 3).is_empty() and sample.follow(:ancestor, 0).is_empty()
  expect sample.family(5) == [3, 5, 6] and sample.family(0) == [0]
}
