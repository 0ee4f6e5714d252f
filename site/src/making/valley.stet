// Where on the lattice the water and the lanes go. Two brooks pass on either side of the village,
// and meet below it.
import random { Rng }
import ./lattice { cells, middle }

// A brook is the column that it's in at each row. The tributary stops where they meet.
pub data Valley { main_brook: List<Int>, tributary: List<Int>, lane_rows: List<Int> }

pub fn Valley.new(edit rng: Rng) -> Valley {
  meeting_row = rng.between(10, 11)
  side = if rng.chance(0.5) { 1 } else { -1 }
  var main_brook = wander(side, meeting_row, edit rng)
  main_brook.grow_by(cells - meeting_row, middle)
  Valley {
    main_brook,
    tributary: wander(-side, meeting_row, edit rng),
    lane_rows: [rng.between(2, 3), middle],
  }
}

fn wander(side: Int, meeting_row: Int, edit rng: Rng) -> List<Int> {
  var columns = List<Int>(), offset = rng.between(2, 4)
  for row in 0..=meeting_row {
    offset = min((offset + rng.between(-1, 1)).clamp(2, 4), meeting_row - row)
    columns.push(middle + side * offset)
  }

  columns
}

pub fn Valley.has_water(self, column: Int, row: Int) -> Bool {
  @main_brook.get(row) == column or @tributary.get(row) == column
}

// Besides the lanes that cross the valley, one runs up it from the village.
pub fn Valley.has_lane(self, column: Int, row: Int) -> Bool {
  @lane_rows.has(row) or (column == middle and row <= middle)
}

// Whether a brook runs through a cell from corner to corner.
pub fn Valley.cuts_cell(self, column: Int, row: Int) -> Bool {
  (@has_water(column, row) and @has_water(column + 1, row + 1))
    or (@has_water(column + 1, row) and @has_water(column, row + 1))
}
