// What can be seen from a place, in an order that doesn't give the markers away.
import ./aging { Feature }
import ./clause { is_in_sight }
import ./heading { Heading }
import ./point { Point, sight }
import ./reading { can_see }

// The features in sight, as positions in `features`.
pub fn seen_from(from: Point, features: [Feature]) -> List<Int> {
  claim every id in 0..features.size { result.has(id) == can_see(from, features[id].at) }

  // The order goes by where things stand, and by nothing else.
  claim every index in 1..result.size {
    rank(from, features[result[index - 1]].at) <= rank(from, features[result[index]].at)
  }

  List
    .filled_by(features.size, id => id)
    .filter(id => is_in_sight(from, features[id].at))
    .sorted_by(id => rank(from, features[id].at))
}

// Whether the close view fades what stands at `place`, when her last mark is at `from`. It's told
// only where things are, so it can't give the answer away.
pub fn is_faded(from: Point, place: Point) -> Bool {
  claim result == (place != from and not can_see(from, place))

  not from.is_within(sight, place)
}

// The harm to rule out is a map that shows her one set of choices, and a list that gives another.
pub proof fn colours_match_the_list(from: Point, features: [Feature], id: Int) {
  require 0 <= id < features.size and features[id].at != from
  claim is_faded(from, features[id].at) != seen_from(from, features).has(id)
}

// Round the compass from the north, and nearest first.
fn rank(from: Point, place: Point) -> (Int, Int, Int, Int) {
  (east, south) = (place.x - from.x, place.y - from.y)
  (Int(Heading.between(from, place)), east * east + south * south, east, south)
}

// A tie would be left in the order of `features`, where the markers come first.
pub proof fn places_never_tie(from: Point, one: Point, other: Point) {
  claim (rank(from, one) == rank(from, other)) == (one == other)
}
