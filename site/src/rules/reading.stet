// What a clause means, in plain geometry. None of this runs. The code that judges a clause is
// proved to agree with it, so it mustn't call that code or share a helper with it. The one
// exception is `seems_on`, which measures from a drawn line and is only tested.
//
// `Clause.fits` is proved against `could_be_read_as` and `could_be_read_by_map`, `singles_out`
// against `means_only`, `copied_clause` against `as_copied`, and the functions in guesses.stet
// against their namesakes here.
import ./aging { Feature }
import ./charter { Charter }
import ./clause { Clause }
import ./heading { Heading }
import ./land { Course, Kind, Land, Landmark, Way }
import ./lines { seems_on }
import ./point { Point }

// Whether someone at `from` could take the clause to mean a landmark of this kind at `place`.
pub spec fn could_be_read_as(
  clause: Clause,
  from: Point,
  kind: Kind,
  place: Point,
  ways: [Way],
) -> Bool {
  is_right_direction = match clause.heading {
    some(heading) => lies_toward(heading, from, place)
    none => true
  }

  is_right_way = match clause.via {
    :anywhere => true
    :along(course) => any way in ways { passes(way, course, from) and passes(way, course, place) }
    :on(course) => any way in ways { passes(way, course, place) }
  }

  kind == clause.kind and can_see(from, place) and is_right_direction and is_right_way
}

// Whether the clause can be read as the landmark numbered `target`, and as no other.
pub spec fn means_only(clause: Clause, land: Land, from: Point, target: Int) -> Bool {
  0 <= target < land.landmarks.size and every id in 0..land.landmarks.size {
    could_be_read_as(clause, from, land.landmarks[id].kind, land.landmarks[id].at, land.ways)
      == (id == target)
  }
}

// Whether someone at `from` could take a hole to mean an old landmark at `place`.
pub spec fn hole_could_mean(heading: Heading?, from: Point, place: Point) -> Bool {
  can_see(from, place) and match heading {
    some(point) => lies_toward(point, from, place)
    none => true
  }
}

// Whether a clause, with a hole or without, could lead from a place to something that stands today.
pub spec fn could_go(
  clause: Clause,
  has_hole: Bool,
  from: Point,
  to: Feature,
  ways: [Way],
) -> Bool {
  to.trace.was is some(kind)
    and if has_hole {
      hole_could_mean(clause.heading, from, to.at)
    } else {
      could_be_read_as(clause, from, kind, to.at, ways)
    }
}

// This goes by the clauses as the scribe wrote them, whatever a copy leaves out. Even so, a clause
// gets no hole if the one before has one, or if the map would reward a wrong guess.
pub spec fn could_have_a_hole(charter: Charter, step: Int) -> Bool {
  settles_a_hole(charter, step, charter.clauses[step + 1])
}

// Whether a hole in this clause could mean two landmarks or more, and `next` leads on from the true
// one alone.
pub spec fn settles_a_hole(charter: Charter, step: Int, next: Clause) -> Bool {
  (land, truth) = (charter.land, charter.markers[step + 1])
  (heading, from) = (charter.clauses[step].heading, charter.corners[step])
  has_a_choice = any one in 0..land.landmarks.size {
    any other in 0..land.landmarks.size {
      one != other
        and hole_could_mean(heading, from, land.landmarks[one].at)
        and hole_could_mean(heading, from, land.landmarks[other].at)
    }
  }

  has_a_choice and every id in 0..land.landmarks.size {
    if hole_could_mean(heading, from, land.landmarks[id].at) {
      leads_on(next, land, land.landmarks[id].at) == (id == truth)
    }
  }
}

// Whether, going by the map, `next` leads on from a wrong guess at a hole in this clause.
pub spec fn rewards_a_wrong_guess(charter: Charter, step: Int, next: Clause) -> Bool {
  land = charter.land
  any id in 0..land.landmarks.size {
    id != charter.markers[step + 1]
      and hole_could_mean(
        charter.clauses[step].heading,
        charter.corners[step],
        land.landmarks[id].at,
      )
      and any onward in land.landmarks {
        could_be_read_by_map(next, land.landmarks[id].at, onward, land.ways)
      }
  }
}

// A way's line may be drawn through a place that isn't on its list, and she sees only the line.
pub spec fn could_be_read_by_map(clause: Clause, from: Point, to: Landmark, ways: [Way]) -> Bool {
  could_be_read_as(Clause { ..clause, via: :anywhere }, from, to.kind, to.at, ways)
    and match clause.via {
      :anywhere => true
      :along(course) => any way in ways {
        way.course == course and seems_on(way, from) and seems_on(way, to.at)
      }
      :on(course) => any way in ways { way.course == course and seems_on(way, to.at) }
    }
}

// A clause loses its heading just if it runs along a way, has no hole, and can do without one.
pub spec fn as_copied(charter: Charter, holes: [Int], step: Int) -> Clause {
  terse = Clause { ..charter.clauses[step], heading: none }
  target = charter.markers[(step + 1) % charter.markers.size]
  loses_its_heading = terse.via is :along(_)
    and not holes.has(step)
    and means_only(terse, charter.land, charter.corners[step], target)
    and if step > 0 and holes.has(step - 1) { settles_a_hole(charter, step - 1, terse) }

  if loses_its_heading { terse } else { charter.clauses[step] }
}

// Whether the clause fits anything from this place.
pub spec fn leads_on(clause: Clause, land: Land, from: Point) -> Bool {
  any landmark in land.landmarks {
    could_be_read_as(clause, from, landmark.kind, landmark.at, land.ways)
  }
}

// What's underfoot isn't in sight.
pub spec fn can_see(from: Point, place: Point) -> Bool {
  (east, south) = (place.x - from.x, place.y - from.y)
  place != from and east * east + south * south <= 330 * 330
}

spec fn passes(way: Way, course: Course, place: Point) -> Bool {
  way.course == course and way.through.has(place)
}

// A heading covers a point and a half of the compass on each side, which is 67.5 degrees. The
// slopes here are 67.52 degrees from the four main points, and 67.48 from those in between.
pub spec fn lies_toward(heading: Heading, from: Point, place: Point) -> Bool {
  (ahead, aside) = ahead_and_aside(heading, from, place)
  if heading is :north | :east | :south | :west {
    aside * 12 < ahead * 29
  } else {
    aside * 17 <= ahead * 41
  }
}

// How far a place is in front of someone who faces a heading, and how far to one side. Both are too
// large by the same factor on a slant, so `aside / ahead` is always the tangent of the angle.
pub spec fn ahead_and_aside(heading: Heading, from: Point, place: Point) -> (Int, Int) {
  (east, north) = (place.x - from.x, from.y - place.y)
  (ahead, right) = match heading {
    :north => (north, east)
    :north_east => (north + east, east - north)
    :east => (east, -north)
    :south_east => (east - north, -north - east)
    :south => (-north, -east)
    :south_west => (-north - east, north - east)
    :west => (-east, north)
    :north_west => (north - east, north + east)
  }

  (ahead, max(right, -right))
}

// The harm in a heading is that a walker who is a little off finds a rival that the scribe ignored,
// or that the marker is beside or behind her. The tangents of 67 and 68 degrees are 2.356 and
// 2.475.
pub proof fn a_heading_is_generous(heading: Heading, from: Point, place: Point, kind: Kind) {
  require can_see(from, place)

  spec ahead = ahead_and_aside(heading, from, place).0
  spec aside = ahead_and_aside(heading, from, place).1
  spec is_taken = Clause { kind, heading }.fits(from, Landmark { at: place, kind }, [])
  claim if aside * 1000 <= ahead * 2356 { is_taken }
  claim if aside * 1000 >= ahead * 2475 { not is_taken }
}
