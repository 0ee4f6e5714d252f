// Words the charter.
import random { Rng }
import ../rules/charter { Charter, singles_out }
import ../rules/circuit { after }
import ../rules/clause { Clause, Via }
import ../rules/heading { Heading }
import ../rules/land { Land, Way }
import ../rules/point { Point }

// Gives none if some marker can't be told from a neighbour, or if the markers cross their own path.
pub fn write_charter(take land: Land, take markers: List<Int>, edit rng: Rng) -> Charter? {
  var clauses = List<Clause>()
  for step, marker in markers {
    target = markers[after(step, markers.size)]
    clauses.push(
      word_clause(land, land.landmarks[marker].at, target, is_terse: step > 0 and rng.chance(0.35))
    )
  }

  Charter.witnessed(land, markers, clauses)
}

// A terse clause leaves out its heading, if that leaves no doubt.
fn word_clause(land: Land, from: Point, target: Int, is_terse: Bool = false) -> Clause {
  claim result.heading is none or result.heading == Heading.between(from, land.landmarks[target].at)

  landmark = land.landmarks[target]
  terse = Clause { kind: landmark.kind, via: way_to(from, landmark.at, land.ways) }
  if is_terse and singles_out(terse, land, from, target) { return terse }
  Clause { ..terse, heading: Heading.between(from, landmark.at) }
}

fn way_to(from: Point, to: Point, ways: [Way]) -> Via {
  reaching = ways.filter(way => way.through.has(to))
  if reaching.first_where(way => way.through.has(from)) is some(shared) {
    return :along(shared.course)
  }

  if reaching.first() is some(way) { :on(way.course) } else { :anywhere }
}
