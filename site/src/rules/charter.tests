import ./land { Kind }

fn landmark(kind: Kind, x: Int, y: Int) -> Landmark { Landmark { at: Point { x, y }, kind } }

// Four markers in a square, and whatever else a test puts beside them.
fn square_with(others: [Landmark]) -> Land {
  square = [
    landmark(:hollow_oak, 0, 0), landmark(:thorn, 200, 0), landmark(:mere, 200, 200),
    landmark(:cross, 0, 200),
  ]
  Land { landmarks: square + others, ways: [] }
}

fn bare(kinds: [Kind]) -> List<Clause> { kinds.map(kind => Clause { kind }) }

const round_the_square = bare([:thorn, :mere, :cross, :hollow_oak])

pub fn square_charter() -> Charter {
  land = square_with([landmark(:willow, 300, 0)])
  Charter.witnessed(land, [0, 1, 2, 3], round_the_square) else panic("it keeps the rules")
}

test "a charter leads from its first marker round to the same one" {
  charter = square_charter()
  expect charter.target(0) == 1 and charter.target(3) == 0
}

test "a second thorn in sight spoils a clause, until that says which way to go" {
  land = square_with([landmark(:thorn, -200, 0)])
  expect Charter.witnessed(land, [0, 1, 2, 3], round_the_square) is none

  clauses = [Clause { kind: :thorn, heading: :east }] + round_the_square[1..]
  expect Charter.witnessed(land, [0, 1, 2, 3], clauses) is not none
}

test "a second thorn that's out of sight does no harm" {
  land = square_with([landmark(:thorn, -331, 0)])
  expect Charter.witnessed(land, [0, 1, 2, 3], round_the_square) is not none
}

test "a charter is refused if it crosses itself, is out of order or doesn't close" {
  land = square_with([])
  expect Charter.witnessed(land, [0, 2, 1, 3], bare([:mere, :thorn, :cross, :hollow_oak])) is none
  expect Charter.witnessed(land, [0, 1, 2, 3], bare([:mere, :thorn, :cross, :hollow_oak])) is none
  expect Charter.witnessed(land, [0, 1, 2, 3], bare([:thorn, :mere, :cross, :thorn])) is none
  expect Charter.witnessed(land, [0, 1, 2, 3], bare([:thorn, :mere, :cross])) is none
  expect Charter.witnessed(land, [0, 1, 2, 4], round_the_square) is none
}
