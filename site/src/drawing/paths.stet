// Turns places into SVG's path data. One unit of a drawing is one yard.
import ../rules/land { Way }
import ../rules/point { Point }

pub fn pair(at: Point) -> Text { "{at.x},{at.y}" }

pub fn pairs(places: [Point]) -> Text { places.map(pair).join(" ") }

pub fn placed(at: Point) -> Text { "translate({at.x} {at.y})" }

pub fn straight(from: Point, to: Point) -> Text { "M{pair(from)} L{pair(to)}" }

// A smooth curve that passes through every place.
pub fn smooth(places: [Point]) -> Text {
  var path = "M{pair(places[0])}"
  for index in 1..places.size {
    (before, from) = (places[max(index - 2, 0)], places[index - 1])
    (to, beyond) = (places[index], places[min(index + 1, places.size - 1)])
    leaving = from.moved((to.x - before.x) / 6, (to.y - before.y) / 6)
    arriving = to.moved((from.x - beyond.x) / 6, (from.y - beyond.y) / 6)
    path.add(" C{pairs([leaving, arriving, to])}")
  }

  path
}

// A way's stretches from place to place. Each is drawn eastward, so that its name is upright.
pub fn stretches(way: Way) -> List<Text> {
  List.filled_by(way.through.size - 1, index => {
    ends = way.through[index..index + 2].sorted_by(at => at.x)
    if way.course is :brook(_) { meander(ends[0], ends[1]) } else { straight(ends[0], ends[1]) }
  })
}

// One reach of a brook. It runs due north or south at both ends, so that a bridge or a mill can be
// drawn the same way wherever it stands.
fn meander(from: Point, to: Point) -> Text {
  if (to.x - from.x).abs() > 70 { return "M{pair(from)}{bend(from, to)}" }
  bulge = from.toward(to, 0.5).moved(if (from.y + to.y) % 2 == 0 { 17 } else { -17 }, 0)
  "M{pair(from)}{bend(from, bulge)}{bend(bulge, to)}"
}

fn bend(from: Point, to: Point) -> Text {
  half = (to.y - from.y) / 2
  " C{pairs([from.moved(0, half), to.moved(0, -half), to])}"
}
