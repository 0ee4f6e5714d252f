// The line that a way takes between its places. The map draws it, and the rules measure from it.
import ./land { Way }
import ./point { Point }

const margin = 40.0  // A thing seems to be on a way if it's within this many yards of the middle.
const samples = 256  // This many places on a curve give a distance to within an inch or two.

// A cubic Bézier curve, which heads for `leaving` as it starts, and comes from `arriving` as it
// ends.
pub data Curve { from: Point, leaving: Point, arriving: Point, to: Point }

pub fn Curve.is_straight(self) -> Bool { @leaving == @from and @arriving == @to }

// A way's stretches from place to place. Each runs eastward, so that its name is upright.
pub fn stretches_of(way: Way) -> List<List<Curve>> {
  List.filled_by(way.through.size - 1, index => {
    ends = way.through[index..index + 2].sorted_by(at => at.x)
    if way.course is :brook(_) { meander(ends[0], ends[1]) } else { [line(ends[0], ends[1])] }
  })
}

// Whether someone who goes by the map would take a place to be on this way.
pub fn seems_on(way: Way, place: Point) -> Bool {
  way.through.has(place)
    or stretches_of(way).any(stretch => stretch.any(curve => curve.comes_near(place)))
}

fn line(from: Point, to: Point) -> Curve { Curve { from, leaving: from, arriving: to, to } }

// One reach of a brook. It runs due north or south at both ends, so that a bridge or a mill can be
// drawn the same way wherever it stands.
fn meander(from: Point, to: Point) -> List<Curve> {
  if (to.x - from.x).abs() > 70 { return [bend(from, to)] }
  bulge = from.toward(to, 0.5).moved(if (from.y + to.y) % 2 == 0 { 17 } else { -17 }, 0)
  [bend(from, bulge), bend(bulge, to)]
}

fn bend(from: Point, to: Point) -> Curve {
  half = (to.y - from.y) / 2
  Curve { from, leaving: from.moved(0, half), arriving: to.moved(0, -half), to }
}

fn Curve.comes_near(self, place: Point) -> Bool {
  for sample in 0..=samples {
    share = F64(sample) / F64(samples)
    x = blend([@from.x, @leaving.x, @arriving.x, @to.x], share)
    y = blend([@from.y, @leaving.y, @arriving.y, @to.y], share)
    if (x - F64(place.x)).hypot(y - F64(place.y)) <= margin { return true }
  }

  false
}

// One coordinate of the place that's `share` of the way along a curve, from 0 to 1.
fn blend(controls: [Int; 4], share: F64) -> F64 {
  rest = 1.0 - share
  rest * rest * (F64(controls[0]) * rest + 3.0 * F64(controls[1]) * share)
    + share * share * (3.0 * F64(controls[2]) * rest + F64(controls[3]) * share)
}
