import ../rules/circuit { is_simple_loop }
import ./terrain { terrain_for }

test "a good share of tries find a route, and those are simple loops of a fair length" {
  var found = 0
  for seed in 0..100 {
    var rng = random.new(seed)
    route = propose_route(terrain_for(seed), edit rng) else continue
    expect 11 <= route.size <= 14
    if is_simple_loop(route.map(site => site.at)) { found += 1 }
  }

  expect found >= 25
}
