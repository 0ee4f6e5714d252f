// Links and saved walks name a parish only by its number, and a mark only by its position among the
// features. So a number has to give the same parish for good.
//
// If this test fails, links that people have sent now open somewhere else. Undo the change, or make
// it only for new numbers. Rewording a title or a clue doesn't alter a fingerprint.
import fnv
import ../rules/land { Course }
import ../rules/point { Point }
import ./parish { Parish, parish_count }

// This is FNV-1a, with whole numbers in place of bytes.
type Fingerprint { value: u64 = 0xcbf29ce484222325 }

fn Fingerprint.add(edit self, number: Int) { @value = (@value ^ u64.wrap(number)) *% 0x100000001b3 }

fn Fingerprint.add_word(edit self, word: Str) { @add(Int(fnv.hash_32(word))) }

fn Fingerprint.add_places(edit self, places: [Point]) {
  @add(places.size)
  for at in places {
    @add(at.x)
    @add(at.y)
  }
}

fn Fingerprint.add_course(edit self, course: Course) {
  match course {
    :ditch => @add(1)
    :salt_way => @add(2)
    :brook(brook) => @add_word(brook.name)
  }
}

fn Fingerprint.add_countryside(edit self, parish: Parish) {
  @add_word(parish.name)
  @add_places([parish.terrain.village])
  for field in parish.terrain.fields {
    @add_places(field.corners)
    @add_word(field.wild.name)
    @add_word(field.farmed.name)
    @add(field.cleared)
  }

  for hedge in parish.terrain.hedges {
    @add_places([hedge.from, hedge.to])
    @add(hedge.planted)
  }

  for lane in parish.terrain.lanes { @add_places(lane) }
  for way in parish.bounds.charter.land.ways {
    @add_course(way.course)
    @add_places(way.through)
  }

  for feature in parish.bounds.features {
    @add_places([feature.at])
    @add_word(feature.trace.name)
    @add(feature.since)
  }
}

fn Fingerprint.add_charter(edit self, parish: Parish) {
  @add_word(parish.king)
  @add(parish.year)
  for marker in parish.bounds.charter.markers { @add(marker) }
  for clause in parish.bounds.charter.clauses {
    @add_word(clause.kind.name)
    @add_word(clause.heading?.name else "")
    @add(if clause.via is :along(_) { 1 } else { 0 })
    if clause.via is :along(course) | :on(course) { @add_course(course) }
  }
}

fn fingerprint_of(first: Int, last: Int) -> u64 {
  var print = Fingerprint {}
  for number in first..=last {
    parish = Parish(number)
    print.add_countryside(parish)
    print.add_charter(parish)
  }

  print.value
}

// The first and last number of each run, and its fingerprint as it was first published.
const published: List<(Int, Int, u64)> = [
  (1, 100, 0x5be4a4f1712e91a0), (101, 1000, 0xd599833c8bcea194), (1001, 5000, 0x85829531561bbe96),
  (5001, 9999, 0xf64d5f0e98bedbe2),
]

test "every number gives the parish that it always has" {
  set_time_limit(300s)
  var next = 1
  for (first, last, print) in published {
    expect first == next
    expect (first, last, fingerprint_of(first, last)) == (first, last, print)
    next = last + 1
  }

  expect next == parish_count + 1
}
