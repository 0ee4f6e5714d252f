import ./parish { Parish, parish_count }
import ./route { propose_route }
import ./terrain { terrain_for }

test "a line passes what's beside it, and not what's beyond its end" {
  (from, to) = (Point { x: 0, y: 0 }, Point { x: 100, y: 0 })
  expect passes(from, to, Point { x: 50, y: 10 }, 10)
  expect not passes(from, to, Point { x: 50, y: 11 }, 10)
  expect not passes(from, to, Point { x: 120, y: 0 }, 10)
}

test "the ditch and the salt way each follow the bounds for a while" (seed: u16) {
  var rng = random.new(seed)
  ground = terrain_for(seed)
  markers = propose_route(ground, edit rng) else return
  layout = lay_out(ground, markers, edit rng) else return
  for course in [Course.ditch, :salt_way] {
    [way] = layout.ways.filter(it => it.course == course) else panic("there's one of each")
    expect markers.count(site => way.through.has(site.at)) is 2 | 3
  }

  expect not layout.spare.any(site => markers.has(site))
}

// The rules know only the places that a way is listed as passing, but the player sees a line.
test "no rival in any parish seems to stand on the ditch or the salt way that a clause names" {
  set_time_limit(300s)
  for number in 1..=parish_count {
    charter = Parish(number).bounds.charter
    for clause in charter.clauses {
      (:along(course) | :on(course)) = clause.via else continue
      if course is :brook(_) { continue }
      [way] = charter.land.ways.filter(it => it.course == course) else panic("there's one of each")
      for rival in charter.land.landmarks {
        if rival.kind != clause.kind or way.through.has(rival.at) { continue }
        for index in 1..way.through.size {
          expect not passes(way.through[index - 1], way.through[index], rival.at, 40)
        }
      }
    }
  }
}
