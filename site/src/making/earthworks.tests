import ./route { propose_route }
import ./terrain { terrain_for }

test "a line passes what's beside it, and not what's beyond its end" {
  (from, to) = (Point { x: 0, y: 0 }, Point { x: 100, y: 0 })
  expect passes(from, to, Point { x: 50, y: 10 }, 10)
  expect not passes(from, to, Point { x: 50, y: 11 }, 10)
  expect not passes(from, to, Point { x: 120, y: 0 }, 10)
}

test "the ditch and the salt way each follow the bounds for a while" (seed: u16) {
  var rng = random.new(seed)
  ground = terrain_for(seed)
  markers = propose_route(ground, edit rng) else return
  layout = lay_out(ground, markers, edit rng) else return
  for course in [Course.ditch, :salt_way] {
    [way] = layout.ways.filter(it => it.course == course) else panic("there's one of each")
    expect markers.count(site => way.through.has(site.at)) is 2 | 3
  }

  expect not layout.spare.any(site => markers.has(site))
}
