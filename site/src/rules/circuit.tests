fn is_simple(corners: [(Int, Int)]) -> Bool {
  is_simple_loop(corners.map(((x, y)) => Point { x, y }))
}

test "a square and a dented square are simple, whichever way they're walked" {
  expect is_simple([(0, 0), (9, 0), (9, 9), (0, 9)])
  expect is_simple([(0, 9), (9, 9), (9, 0), (0, 0)])
  expect is_simple([(0, 0), (9, 0), (4, 5), (9, 9), (0, 9)])
}

test "a figure of eight isn't simple, even if it's the closing leg that crosses" {
  expect not is_simple([(0, 0), (9, 9), (9, 0), (0, 9)])
  expect not is_simple([(0, 0), (9, 0), (0, 9), (9, 9)])
}

test "a loop may not touch itself or double back" {
  expect not is_simple([(0, 0), (8, 0), (8, 8), (4, 0), (0, 8)])
  expect not is_simple([(0, 0), (8, 0), (4, 0)])
}

test "a loop needs three corners" {
  expect not is_simple([])
  expect not is_simple([(0, 0), (5, 5)])
  expect is_simple([(0, 0), (5, 5), (0, 5)])
}
