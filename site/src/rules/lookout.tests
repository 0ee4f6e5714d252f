import ../making/parish { Parish, ParishNumber }

fn places_seen(from: Point, features: [Feature]) -> List<Point> {
  seen_from(from, features).map(id => features[id].at)
}

test "the list goes round the compass, nearest first, and stops at the edge of sight" {
  places = [(-50, 0), (0, 331), (0, 330), (0, 0), (200, 0), (100, 0), (0, -300)]
  features = places.map(((x, y)) => Feature { at: Point { x, y }, trace: :barn, since: 1930 })
  expect seen_from(Point { x: 0, y: 0 }, features) == [6, 5, 4, 2, 0]
}

test "of two things as far away in one direction, the marker isn't always first" {
  (from, one, other) = (Point { x: 0, y: 0 }, Point { x: 300, y: 60 }, Point { x: 300, y: -60 })
  features = [one, other].map(at => Feature { at, trace: :barrow, since: 1200 })
  expect places_seen(from, features) == places_seen(from, features.reversed())
}

test "the list would be the same if the markers were kept last" (number: ParishNumber) {
  place = Parish(number).bounds
  for from in place.charter.corners {
    expect places_seen(from, place.features) == places_seen(from, place.features.reversed())
  }
}
