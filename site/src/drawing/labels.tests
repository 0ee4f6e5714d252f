import ../making/parish { Parish, parish_count }

test "in every parish, each stretch of each way has a place of its own for its name" {
  set_time_limit(300s)
  for number in 1..=parish_count {
    ways = Parish(number).bounds.charter.land.ways
    places = Set.of(labels_for(ways).map(label => (label.path, label.drop < 0)))
    expect (number, places.size) == (number, ways.sum(way => way.through.size - 1))
  }
}
