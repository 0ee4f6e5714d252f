pub fn walk_through(features: [Int], clause_count: Size = 4) -> Walk {
  var walk = Walk(0, clause_count)
  for feature in features { walk.beat(feature) }
  walk
}

test "the circuit closes only at the start, and only after the other clauses" {
  expect walk_through([1, 0]).marks == [0, 1] and not walk_through([1, 0]).is_over
  expect walk_through([1, 2, 3, 4]).marks == [0, 1, 2, 3] and not walk_through([1, 2, 3, 4]).is_over
  expect walk_through([1, 2, 3, 0]).is_over
}

test "a mark can be taken back and beaten again, but the start stays" {
  var walk = walk_through([1, 1])
  expect walk.marks == [0, 1]
  walk.take_back()
  walk.take_back()
  expect walk.marks == [0]
  walk.beat(1)
  expect walk.marks == [0, 1]
}

test "help that was given isn't forgotten" {
  var walk = walk_through([1])
  walk.accept_help(1, :shown)
  walk.accept_help(1, :told)
  walk.take_back()
  expect walk.help == [:unaided, :shown, :unaided, :unaided]
}
