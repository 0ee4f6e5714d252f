import ./lattice { map_yards }

pub fn terrain_for(seed: Int) -> Terrain {
  var rng = random.new(seed)
  Terrain(edit rng)
}

test "sites are on the map, and well apart" (seed: u16) {
  sites = terrain_for(seed).sites
  expect sites.size > 60
  for index, site in sites {
    expect 0 < site.at.x < map_yards and 0 < site.at.y < map_yards
    expect sites[..index].all(other => other.at.distance_to(site.at) > 105.0)
  }
}

test "two brooks with different names meet just once, where the tributary ends" (seed: u16) {
  [main_brook, tributary] = terrain_for(seed).brooks else panic("there are two")
  expect main_brook.course != tributary.course
  expect tributary.through.filter(at => main_brook.through.has(at))
    == tributary.through[tributary.through.size - 1..]
}

test "there's a crossing wherever a lane meets a brook" (seed: u16) {
  land = terrain_for(seed)
  meetings =
    land.brooks.flat_map(brook => brook.through.filter(at => land.lanes.any(lane => lane.has(at))))
  expect meetings.size == 4
  expect meetings.all(at => land.sites.has(Site { at, setting: :crossing }))
}
