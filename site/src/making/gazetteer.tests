// Links and saved walks name a parish only by its number, and a mark only by its position among the
// features. So a number has to give the same parish for good.
//
// The owner has allowed one change, which moved the dates that were too early. So the fingerprints
// take each date as it was drawn, and a second test checks what became of it.
//
// If either test fails, links that people have sent now open somewhere else. Undo the change, or
// make it only for new numbers. Rewording a title or a clue doesn't alter a fingerprint.
import fnv
import ../rules/land { Course }
import ../rules/point { Point }
import ./parish { Parish, parish_count }

// This is FNV-1a, with whole numbers in place of bytes.
type Fingerprint { value: u64 = 0xcbf29ce484222325 }

fn Fingerprint.add(edit self, number: Int) { @value = (@value ^ u64.wrap(number)) *% 0x100000001b3 }

fn Fingerprint.add_word(edit self, word: Str) { @add(Int(fnv.hash_32(word))) }

fn Fingerprint.add_places(edit self, places: [Point]) {
  @add(places.size)
  for at in places {
    @add(at.x)
    @add(at.y)
  }
}

fn Fingerprint.add_course(edit self, course: Course) {
  match course {
    :ditch => @add(1)
    :salt_way => @add(2)
    :brook(brook) => @add_word(brook.name)
  }
}

// The modern things have no history, and their dates never moved.
fn date_first_published(parish: Parish, id: Int) -> Int {
  parish.bounds.histories.get(id)?.year else parish.bounds.features[id].since
}

fn Fingerprint.add_countryside(edit self, parish: Parish) {
  @add_word(parish.name)
  @add_places([parish.terrain.village])
  for field in parish.terrain.fields {
    @add_places(field.corners)
    @add_word(field.wild.name)
    @add_word(field.farmed.name)
    @add(field.cleared)
  }

  for hedge in parish.terrain.hedges {
    @add_places([hedge.from, hedge.to])
    @add(hedge.planted)
  }

  for lane in parish.terrain.lanes { @add_places(lane) }
  for way in parish.bounds.charter.land.ways {
    @add_course(way.course)
    @add_places(way.through)
  }

  for id, feature in parish.bounds.features {
    @add_places([feature.at])
    @add_word(feature.trace.name)
    @add(date_first_published(parish, id))
  }
}

fn Fingerprint.add_charter(edit self, parish: Parish) {
  @add_word(parish.king)
  @add(parish.year)
  for marker in parish.bounds.charter.markers { @add(marker) }
  for clause in parish.bounds.charter.clauses {
    @add_word(clause.kind.name)
    @add_word(clause.heading?.name else "")
    @add(if clause.via is :along(_) { 1 } else { 0 })
    if clause.via is :along(course) | :on(course) { @add_course(course) }
  }
}

fn fingerprint_of(first: Int, last: Int) -> u64 {
  var print = Fingerprint {}
  for number in first..=last {
    parish = Parish(number)
    print.add_countryside(parish)
    print.add_charter(parish)
  }

  print.value
}

// The first and last number of each run, and its fingerprint as it was first published.
const published: List<(Int, Int, u64)> = [
  (1, 100, 0x5be4a4f1712e91a0), (101, 1000, 0xd599833c8bcea194), (1001, 5000, 0x85829531561bbe96),
  (5001, 9999, 0xf64d5f0e98bedbe2),
]

test "every number gives the parish that it always has" {
  set_time_limit(300s)
  var next = 1
  for (first, last, print) in published {
    expect first == next
    expect (first, last, fingerprint_of(first, last)) == (first, last, print)
    next = last + 1
  }

  expect next == parish_count + 1
}

// These are written out from the owner's table, and aren't taken from the code.
const earliest_years = [
  ("A stone bridge", 1300), ("An inn", 1400), ("An odd gatepost", 1500), ("A tall house", 1600),
  ("A clump of pines", 1700), ("An iron pump", 1750), ("A survey pillar", 1936),
]

test "only the dates that were too early have moved, and they're spread over their spans" {
  set_time_limit(300s)
  var thirds = List.filled(earliest_years.size, [0; 3]), moved = Fingerprint {}
  for number in 1..=parish_count {
    parish = Parish(number)
    for id, feature in parish.bounds.features {
      first = date_first_published(parish, id)
      if earliest_years.find_where(it => it.0 == feature.trace.title and first < it.1)
          is some(row) {
        earliest = earliest_years[row].1
        expect earliest <= feature.since <= 1950
        thirds[row][(feature.since - earliest) * 3 / (1951 - earliest)] += 1
        moved.add(feature.since)
      } else {
        expect feature.since == first
      }
    }
  }

  // Each third of each span has over a quarter of its dates, and they're the same on every visit.
  for counts in thirds { expect counts.all(count => count * 4 > counts.sum()) }
  expect moved.value == 0x51ba78f3ee82576e
}
