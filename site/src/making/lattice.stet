// A bent grid. Its cells become fields, and brooks and lanes run between its nodes.
import math { tau }
import random { Rng }
import ../rules/point { Point }

pub const cells = 12  // There are this many each way.
pub const middle = cells / 2
const cell_yards = 170
pub const map_yards = cells * cell_yards

pub type Lattice { nodes: List<Point> }

// Row 0 is upstream, and is as likely to be in the south as in the north.
pub fn Lattice.new(edit rng: Rng) -> Lattice {
  (across, down) = (rng.float() * tau, rng.float() * tau)
  is_flipped = rng.chance(0.5)
  var nodes = List<Point>()
  for row in 0..=cells {
    for column in 0..=cells {
      x = bent(column, across + F64(row) * 0.7 + F64(column) * 0.3, edit rng)
      y = bent(row, down + F64(column) * 0.7 - F64(row) * 0.3, edit rng)
      nodes.push(Point { x, y: if is_flipped { map_yards - y } else { y } })
    }
  }

  Lattice { nodes }
}

// Where a line of the grid lies. The outermost ones stay straight, as the map's edges.
fn bent(line: Int, phase: F64, edit rng: Rng) -> Int {
  if line == 0 or line == cells { return line * cell_yards }
  line * cell_yards + (phase.sin() * 48.0).to_int_clamped() + rng.between(-20, 20)
}

pub fn Lattice.node(self, column: Int, row: Int) -> Point { @nodes[row * (cells + 1) + column] }

pub fn Lattice.cell(self, column: Int, row: Int) -> List<Point> {
  [@node(column, row), @node(column + 1, row), @node(column + 1, row + 1), @node(column, row + 1)]
}
