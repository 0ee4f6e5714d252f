// Lays the ditch and the salt way. Each follows the bounds for a leg or two, and then runs on
// across the country, so that following it blindly leads a walker astray.
import random { Rng }
import ../rules/circuit { leg_of }
import ../rules/land { Course, Way }
import ../rules/point { Point }
import ./terrain { Site, Terrain, village_yards }

const clearance = 48  // A landmark that isn't on a way or on the bounds stands this far off them.

// `spare` has the sites that aren't markers.
pub data Layout { markers: List<Site>, spare: List<Site>, ways: List<Way> }

pub fn lay_out(ground: Terrain, take markers: List<Site>, edit rng: Rng) -> Layout? {
  corners = markers.map(site => site.at)
  var spare = ground.sites.filter(site => not markers.has(site))
  for index in 0..corners.size {
    leg = leg_of(corners, index)
    clear_between(leg.from, leg.to, edit spare)
  }

  var ways = copy ground.brooks, courses = [Course.ditch, :salt_way]
  rng.shuffle(edit courses)
  half = markers.size / 2
  for index, course in courses {
    var through = try dry_stretch(markers[index * half..(index + 1) * half], edit rng)
    for _ in 0..2 {
      run_on(edit through, edit spare, corners, ground.village)
      through.reverse()
    }

    ways.push(Way { course, through })
  }

  Layout { markers, spare, ways }
}

// Two or three markers in a row, none of which is in a brook.
fn dry_stretch(markers: [Site], edit rng: Rng) -> List<Point>? {
  starts = List.filled_by(markers.size - 1, index => index)
  first =
    try rng.choice(starts.filter(at => not markers[at].is_wet() and not markers[at + 1].is_wet()))
  goes_further = markers.get(first + 2) is some(third) and not third.is_wet() and rng.chance(0.5)
  markers[first..first + (if goes_further { 3 } else { 2 })].map(site => site.at)
}

// Carries a way on past its end, as straight as the sites allow.
fn run_on(edit through: List<Point>, edit spare: List<Site>, markers: [Point], village: Point) {
  for _ in 0..3 {
    (before, end) = (through[through.size - 2], through[through.size - 1])
    aim = before.toward(end, 1.0 + 220.0 / before.distance_to(end))
    near = spare.filter(site => not site.is_wet() and site.at.is_within(130, aim))
    next = near.min_by(site => site.at.distance_to(aim).to_int_clamped()) else return
    if passes(end, next.at, village, village_yards) { return }
    if markers.any(marker => passes(end, next.at, marker, clearance)) { return }
    clear_between(end, next.at, edit spare)
    through.push(next.at)
  }
}

// A crossing always stays, since its lane needs the bridge.
fn clear_between(from: Point, to: Point, edit spare: List<Site>) {
  spare.retain(site => site.setting == :crossing or not passes(from, to, site.at, clearance))
}

// Whether the line between two places comes within some yards of a third.
fn passes(from: Point, to: Point, place: Point, yards: Int) -> Bool {
  if place == from or place == to { return false }
  (east, south) = (to.x - from.x, to.y - from.y)
  progress = (place.x - from.x) * east + (place.y - from.y) * south
  share = F64(progress) / F64(east * east + south * south)
  from.toward(to, share.clamp(0.0, 1.0)).is_within(yards, place)
}
