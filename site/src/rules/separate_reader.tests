// A reader who follows the printed sentences in every parish, as a player would. It checks the
// rules by being separate from them, so it does its own reading and measuring. Don't have it share
// code with clause.stet, lines.stet or reading.stet.
import ../drawing/paths { stretches }
import ../making/parish { Parish, parish_count }
import ./aging { Feature }
import ./charter { Charter }
import ./holes { Edition, holes_in }
import ./land { Way }
import ./point { Point }
import ./wording { sentence_of, wording_of }

const compass = [
  "north", "north-east", "east", "south-east", "south", "south-west", "west", "north-west",
]

// How a reader tells what's on a way: by its list of places, or by the line that's drawn.
type Guide = list | map

// Reads a sentence as a person would, with a protractor. It shares no code with `Clause.fits`.
fn could_be_meant(sentence: Str, from: Point, feature: Feature, ways: [Way], guide: Guide) -> Bool {
  kind = feature.trace.was else return false
  (east, north) = (F64(feature.at.x - from.x), F64(from.y - feature.at.y))
  if not (0.0 < east.hypot(north) <= 330.0) { return false }
  if not sentence.contains("to the {kind.words}") and not sentence.contains("to [words lost]") {
    return false
  }

  for index, word in compass {
    off = (east.atan2(north).to_degrees() - F64(index) * 45.0 + 180.0).floor_mod(360.0) - 180.0
    if sentence.contains(" {word} ") and off.abs() > 67.4 { return false }
  }

  for way in ways {
    name = way.course.old_name()
    if sentence.contains("the {name}") and not is_on(way, feature.at, guide) { return false }
    if sentence.contains("along the {name}") and not is_on(way, from, guide) { return false }
  }

  true
}

fn is_on(way: Way, place: Point, guide: Guide) -> Bool {
  way.through.has(place)
    or (guide == :map and stretches(way).any(path => yards_from(path, place) <= 40.0))
}

// Measures from a place to SVG's path data, which is a move and then one line or some curves.
fn yards_from(path: Str, place: Point) -> F64 {
  numbers = path.replace("M", "").replace("L", "").replace("C", "").replace(",", " ")
  values = numbers.words().list().map(it => it.to_float() else panic("it's a number"))
  points = values.chunks(2).map(it => (it[0] - F64(place.x), it[1] - F64(place.y)))
  if path.contains("L") { return nearest_approach(points) }
  var nearest = nearest_approach(points[..4])
  for start in 3..points.size - 1 by 3 {
    nearest = min(nearest, nearest_approach(points[start..start + 4]))
  }

  nearest
}

// How near a Bézier curve comes to 0,0. This halves it until each part is all but straight.
fn nearest_approach(controls: [(F64, F64)], halvings: Int = 5) -> F64 {
  if controls.size == 2 or halvings == 0 {
    ((x, y), end) = (controls[0], controls[controls.size - 1])
    (east, south) = (end.0 - x, end.1 - y)
    share = (-(x * east + y * south) / (east * east + south * south)).clamp(0.0, 1.0)
    return (x + east * share).hypot(y + south * share)
  }

  var row: List<(F64, F64)> = copy controls
  var first = List<(F64, F64)>(), second = List<(F64, F64)>()
  while not row.is_empty() {
    first.push(row[0])
    second.push(row[row.size - 1])
    row = List.filled_by(
      row.size - 1,
      at => ((row[at].0 + row[at + 1].0) / 2.0, (row[at].1 + row[at + 1].1) / 2.0),
    )
  }

  min(
    nearest_approach(first, halvings: halvings - 1),
    nearest_approach(second, halvings: halvings - 1),
  )
}

fn places_meant(parish: Parish, sentence: Str, from: Point, guide: Guide) -> List<Point> {
  parish.bounds.features
    .filter(it => could_be_meant(sentence, from, it, parish.bounds.charter.land.ways, guide))
    .map(it => it.at)
}

fn printed(charter: Charter, holes: [Int], step: Int) -> Text {
  match wording_of(charter, holes, step, :unaided) {
    :whole(words) => words
    :holed(before) => "{before}[words lost]."
    :filled(_, _) => panic("nobody has helped")
  }
}

fn follow_the_words(parish: Parish) {
  charter = parish.bounds.charter
  var here = charter.corners[0], visited = List<Point>()
  for step in 0..charter.clauses.size {
    visited.push(here)
    sentence = printed(charter, holes_in(charter, :fair), step)
    meant = places_meant(parish, sentence, here, :map)
    expect meant.size == 1
    here = meant[0]
  }

  expect here == charter.corners[0] and visited == charter.corners
  expect 11 <= visited.size <= 14
}

test "every parish can be made, and its written words lead once round its bounds" {
  set_time_limit(300s)
  for number in 1..=parish_count { follow_the_words(Parish(number)) }
}

// Tries every guess at every hole, going by the map. Only the true route may outlast a whole
// clause.
fn has_one_route(parish: Parish) -> Bool {
  charter = parish.bounds.charter
  (holes, truth) = (holes_in(charter, :worn), charter.corners + [charter.corners[0]])
  var routes: List<List<Point>> = [truth[..1]]
  for step in 0..charter.clauses.size {
    sentence = printed(charter, holes, step)
    routes = routes.flat_map(
      route => places_meant(parish, sentence, route[step], :map).map(place => route + [place])
    )
    if not sentence.contains("[words lost]") and routes != [truth[..step + 2]] { return false }
  }

  routes == [truth]
}

test "in every worn copy, the words and the map leave one circuit, and no wrong guess leads on" {
  set_time_limit(300s)
  numbers = List.filled_by(parish_count, index => index + 1)
  expect numbers.filter(number => not has_one_route(Parish(number))) == []
}

// How many headings before "along" a copy has left out, and why it has kept the others.
data Headings { left_out: Int = 0, for_a_rival: Int = 0, for_a_hole: Int = 0 }

// Strikes each such heading out of the scribe's sentence, and sees whether the reader can manage.
fn Headings.proofread(edit self, parish: Parish, edition: Edition) {
  charter = parish.bounds.charter
  holes = holes_in(charter, edition)
  for step, corner in charter.corners {
    if holes.has(step) { continue }
    written = sentence_of(charter, charter.clauses[step], step)
    var terse = copy written
    for word in compass { terse = terse.replace(" {word} along ", " along ") }

    shown = printed(charter, holes, step)
    guesses = if holes.has(step - 1) {
      places_meant(parish, printed(charter, holes, step - 1), charter.corners[step - 1], :list)
    } else {
      []
    }

    if terse == written {
      expect shown == written
    } else if places_meant(parish, terse, corner, :list).size > 1 {
      expect shown == written
      @for_a_rival += 1
    } else if guesses.any(
      it => it != corner and not places_meant(parish, terse, it, :list).is_empty()
    ) {
      expect shown == written
      @for_a_hole += 1
    } else {
      expect shown == terse
      @left_out += 1
    }
  }
}

test "in every parish, a clause along a way has a heading just where the reader needs it" {
  set_time_limit(300s)
  var fair = Headings {}, worn = Headings {}
  for number in 1..=parish_count {
    parish = Parish(number)
    fair.proofread(parish, :fair)
    worn.proofread(parish, :worn)
  }

  expect fair == Headings { left_out: 21_916, for_a_rival: 5162 }
  expect worn == Headings { left_out: 17_002, for_a_rival: 4075, for_a_hole: 413 }
}
