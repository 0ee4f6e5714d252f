// Lays the player's circuit over the true one.
import ./bounds { Bounds }
import ./charter { Charter, comes_to_nothing_twice }
import ./circuit { leg_of }
import ./point { Point }
import ./walk { Walk }

const square_yards_an_acre = 4840
const plot_yards = 5  // The land is measured by counting square plots of this size.

// The first marker is given, so it isn't among those `sought`. Land is `lost` if she left it out of
// the parish, and `taken` if she brought it in from a neighbour's.
pub data Reckoning { found: Int, sought: Int, acres: Int, acres_lost: Int, acres_taken: Int }

pub fn corners_walked(walk: Walk, bounds: Bounds) -> List<Point> {
  walk.marks.map(id => bounds.features[id].at)
}

// Someone who follows the charter is never stuck: the next marker can always be beaten.
pub proof fn can_follow_the_charter(walk: Walk, charter: Charter) {
  require not walk.is_over and walk.help.size == charter.clauses.size
  require walk.marks == charter.markers[..walk.marks.size]
  claim walk.can_beat(charter.target(walk.step()))

  if not walk.is_homeward() {
    prove every earlier in 0..walk.marks.size {
      charter.markers[earlier] != charter.markers[walk.marks.size]
    } by {
      comes_to_nothing_twice(charter, earlier, walk.marks.size)
    }
  }
}

// The first clause that she answered wrongly, if there's one.
pub fn first_mistake(walk: Walk, bounds: Bounds) -> Int? {
  claim if result is some(step) { not bounds.answers(step, walk.marks[step + 1]) }
  claim every step in 0..(result else walk.step()) { bounds.answers(step, walk.marks[step + 1]) }

  for step in 0..walk.step() {
    // The prover can do without this, but only after a long search.
    invariant every earlier in 0..step { bounds.answers(earlier, walk.marks[earlier + 1]) }

    if not bounds.answers(step, walk.marks[step + 1]) { return step }
  }

  none
}

pub fn reckon(walk: Walk, bounds: Bounds) -> Reckoning {
  // A marker is found if she beat it in its turn.
  spec markers = bounds.charter.markers
  claim if walk.marks.size <= markers.size {
    result.found == range_list(1, walk.marks.size).count(turn => walk.marks[turn] == markers[turn])
  }

  claim result.sought == markers.size - 1

  var found = 0
  for step in 0..walk.step() {
    if bounds.answers(step, walk.marks[step + 1]) { found += 1 }
  }

  (truth, hers) = (bounds.charter.corners, corners_walked(walk, bounds))
  Reckoning {
    found,
    sought: truth.size - 1,
    acres: acres_within(truth, []),
    acres_lost: acres_within(truth, hers),
    acres_taken: acres_within(hers, truth),
  }
}

// How many of the holes' markers she found with no help on that clause.
pub fn read_unaided(walk: Walk, charter: Charter, holes: [Int]) -> Int {
  require every step in holes { 0 <= step < charter.markers.size - 1 }
  claim result == holes.count(
    step => step + 1 < walk.marks.size
      and walk.marks[step + 1] == charter.markers[step + 1]
      and walk.help[step] == :unaided
  )

  holes.count(
    step => walk.marks.get(step + 1) == charter.target(step) and walk.help[step] == :unaided
  )
}

// How much land is inside one loop and outside another, to the nearest acre.
fn acres_within(inside: [Point], outside: [Point]) -> Int {
  (xs, ys) = (inside.map(at => at.x), inside.map(at => at.y))
  var plots = 0
  for y in (ys.min() else 0)..(ys.max() else 0) by plot_yards {
    for x in (xs.min() else 0)..(xs.max() else 0) by plot_yards {
      plot = Point { x: x + plot_yards / 2, y: y + plot_yards / 2 }
      if encloses(inside, plot) and not encloses(outside, plot) { plots += 1 }
    }
  }

  (plots * plot_yards * plot_yards + square_yards_an_acre / 2) / square_yards_an_acre
}

// A place is inside a loop if a line going east from it crosses an odd number of legs.
fn encloses(corners: [Point], place: Point) -> Bool {
  var is_inside = false
  for index in 0..corners.size {
    leg = leg_of(corners, index)
    (top, bottom) = if leg.from.y < leg.to.y { (leg.from, leg.to) } else { (leg.to, leg.from) }
    is_to_the_east = (place.x - top.x) * (bottom.y - top.y) < (bottom.x - top.x) * (place.y - top.y)
    if top.y <= place.y < bottom.y and is_to_the_east { is_inside = not is_inside }
  }

  is_inside
}
