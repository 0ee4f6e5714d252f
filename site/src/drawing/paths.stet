// Turns places into SVG's path data. One unit of a drawing is one yard.
import ../rules/land { Way }
import ../rules/lines { Curve, stretches_of }
import ../rules/point { Point }

pub fn pair(at: Point) -> Text { "{at.x},{at.y}" }

pub fn pairs(places: [Point]) -> Text { places.map(pair).join(" ") }

pub fn placed(at: Point) -> Text { "translate({at.x} {at.y})" }

pub fn straight(from: Point, to: Point) -> Text { "M{pair(from)} L{pair(to)}" }

// A smooth curve that passes through every place.
pub fn smooth(places: [Point]) -> Text {
  var path = "M{pair(places[0])}"
  for index in 1..places.size {
    (before, from) = (places[max(index - 2, 0)], places[index - 1])
    (to, beyond) = (places[index], places[min(index + 1, places.size - 1)])
    leaving = from.moved((to.x - before.x) / 6, (to.y - before.y) / 6)
    arriving = to.moved((from.x - beyond.x) / 6, (from.y - beyond.y) / 6)
    path.add(" C{pairs([leaving, arriving, to])}")
  }

  path
}

// A way's stretches from place to place.
pub fn stretches(way: Way) -> List<Text> {
  stretches_of(way).map(curves => "M{pair(curves[0].from)} {curves.map(onward).join(" ")}")
}

fn onward(curve: Curve) -> Text {
  if curve.is_straight() { return "L{pair(curve.to)}" }
  "C{pairs([curve.leaving, curve.arriving, curve.to])}"
}
