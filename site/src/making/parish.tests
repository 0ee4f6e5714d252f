import ../rules/description { describe }

test "a parish's features suit their places and their dates" (number: ParishNumber) {
  made = Parish(number)
  for feature in made.bounds.features {
    is_in_water = made.terrain.brooks.any(brook => brook.through.has(feature.at))
    is_on_lane = made.terrain.lanes.any(lane => lane.has(feature.at))
    expect is_in_water == (feature.trace.was?.needs_water else false)
    expect is_on_lane == (feature.trace == :road_bridge)
    expect made.year < feature.since <= today
    if feature.trace.was is none and feature.trace != :scarecrow {
      expect describe(feature.trace).contains("{feature.since}")
    }
  }
}

test "a parish has no second milestone or war memorial" (number: ParishNumber) {
  features = Parish(number).bounds.features
  expect features.count(it => it.trace == :milestone) <= 1
  expect features.count(it => it.trace == :war_memorial) <= 1
}

test "most markers have vanished" {
  traces = List
    .filled_by(40, index => Parish(index + 1).bounds)
    .flat_map(it => it.charter.markers.map(id => it.features[id]))
  vanished = traces.count(feature => feature.in_year(1000) != feature.trace)
  expect vanished * 4 > traces.size * 3
}
