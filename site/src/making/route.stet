// Proposes which sites the bounds should run through. The charter decides whether they'll do.
import math { pi, tau }
import random { Rng }
import ../rules/circuit { Leg }
import ../rules/point { Point, sight }
import ./terrain { Site, Terrain }

const fewest_markers = 11
const most_markers = 14
const longest_leg = sight - 20  // This keeps each marker plainly in sight of the last.

// A wobbly ring round the village, which the route tries to follow.
type Outline { middle: Point, oval_phase: F64, lobe_phase: F64 }

fn Outline.angle_of(self, at: Point) -> F64 { F64(at.y - @middle.y).atan2(F64(at.x - @middle.x)) }

fn Outline.distance_from(self, at: Point) -> F64 {
  angle = @angle_of(at)
  radius =
    480.0 + 90.0 * (2.0 * angle + @oval_phase).sin() + 90.0 * (3.0 * angle + @lobe_phase).sin()
  (@middle.distance_to(at) - radius).abs()
}

// How far sunwise a step goes round the village, in radians.
fn Outline.turn(self, from: Point, to: Point) -> F64 {
  (@angle_of(to) - @angle_of(from) + pi).floor_mod(tau) - pi
}

// Goes once sunwise round the village, or gives none if it gets stuck.
pub fn propose_route(ground: Terrain, edit rng: Rng) -> List<Site>? {
  outline = Outline {
    middle: ground.village,
    oval_phase: rng.float() * tau,
    lobe_phase: rng.float() * tau,
  }

  start = try rng.choice(
    ground.sites.filter(site => not site.is_wet() and outline.distance_from(site.at) < 60.0)
  )
  var route: List<Site> = [start], turned = 0.0
  while route.size < most_markers {
    here = route[route.size - 1].at
    next = try best_step(here, tau - turned, ground, outline)
    turned += outline.turn(here, next.at)
    route.push(next)
    if route.size >= fewest_markers and next.at.is_within(longest_leg, start.at) { return route }
  }

  none
}

fn best_step(here: Point, turn_left: F64, ground: Terrain, outline: Outline) -> Site? {
  ahead = ground.sites.filter(site => {
    here.is_within(longest_leg, site.at) and 0.12 < outline.turn(here, site.at) < turn_left - 0.12
  })

  ahead.min_by(site => {
    // Long steps are best, and water should be crossed at a marker.
    var cost = outline.distance_from(site.at) - here.distance_to(site.at) * 0.8
    if site.is_wet() { cost -= 45.0 }
    if wades(Leg { from: here, to: site.at }, ground) { cost += 150.0 }
    cost.to_int_clamped()
  })
}

// Whether a leg crosses a brook somewhere between its ends.
fn wades(leg: Leg, ground: Terrain) -> Bool {
  for brook in ground.brooks {
    for index in 1..brook.through.size {
      (from, to) = (brook.through[index - 1], brook.through[index])
      shares_an_end = [from, to].any(end => end == leg.from or end == leg.to)
      if not shares_an_end and not leg.is_clear_of(Leg { from, to }) { return true }
    }
  }

  false
}
