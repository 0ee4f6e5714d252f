import ./bounds { square_bounds }
import ./walk { walk_through }

fn reckon_square(features: [Int]) -> Reckoning { reckon(walk_through(features), square_bounds()) }

// The square has 40,000 square yards, which is 8.3 acres.
const perfect = Reckoning { found: 3, sought: 3, acres: 8, acres_lost: 0, acres_taken: 0 }

test "a true walk neither loses nor takes any land" {
  expect reckon_square([1, 2, 3, 0]) == perfect
}

test "cutting a corner to the middle loses half of the square" {
  expect reckon_square([1, 5, 3, 0]) == Reckoning { ..perfect, found: 2, acres_lost: 4 }
}

test "going 100 yards too far takes a triangle of 10,000 square yards" {
  expect reckon_square([4, 2, 3, 0]) == Reckoning { ..perfect, found: 2, acres_taken: 2 }
}

test "the right markers in the wrong order don't count, and a figure of eight loses half" {
  expect reckon_square([1, 3, 2, 0]) == Reckoning { ..perfect, found: 1, acres_lost: 4 }
}

test "a walk of one leg or none encloses nothing" {
  expect reckon_square([]) == Reckoning { ..perfect, found: 0, acres_lost: 8 }
  expect reckon_square([2]) == Reckoning { ..perfect, found: 0, acres_lost: 8 }
}

test "the first mistake is the one that's reported" {
  expect first_mistake(walk_through([1, 2]), square_bounds()) is none
  expect first_mistake(walk_through([1, 4, 5]), square_bounds()) == 1
}
