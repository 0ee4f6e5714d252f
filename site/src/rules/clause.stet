// One step of a charter, and which landmarks it could be taken to mean.
import ./heading { Heading }
import ./land { Course, Kind, Landmark, Way }
import ./lines { seems_on }
import ./point { Point, sight }
import ./reading { could_be_read_as, could_be_read_by_map }

// `along` a course says that both ends of the step are on it, and `on` only that its far end is.
pub type Via = anywhere | along(Course) | on(Course)

pub data Clause { kind: Kind, heading: Heading? = none, via: Via = :anywhere }

// How to tell what's on a way: by its list of places, or by the line that's drawn on the map.
pub type Guide = list | map

pub fn is_in_sight(from: Point, place: Point) -> Bool {
  claim result
    == (place != from
      and (place.x - from.x) * (place.x - from.x) + (place.y - from.y) * (place.y - from.y)
        <= 330 * 330)

  place != from and from.is_within(sight, place)
}

// Whether someone who stands at `from` can see the landmark, and could take the clause to mean it.
pub fn Clause.fits(
  self,
  from: Point,
  landmark: Landmark,
  ways: [Way],
  guide: Guide = :list,
) -> Bool {
  claim if result { landmark.kind == @kind and is_in_sight(from, landmark.at) }
  claim if guide == :list {
    result == could_be_read_as(self, from, landmark.kind, landmark.at, ways)
  }

  claim if guide == :map { result == could_be_read_by_map(self, from, landmark, ways) }

  if landmark.kind != @kind or not is_in_sight(from, landmark.at) { return false }
  if @heading is some(heading) and not heading.could_mean(Heading.between(from, landmark.at)) {
    return false
  }

  match @via {
    :anywhere => true
    :along(course) => joins(ways, course, from, landmark.at, guide)
    :on(course) => joins(ways, course, landmark.at, landmark.at, guide)
  }
}

fn joins(ways: [Way], course: Course, one: Point, other: Point, guide: Guide) -> Bool {
  ways.any(way => way.course == course and is_on(way, one, guide) and is_on(way, other, guide))
}

fn is_on(way: Way, place: Point, guide: Guide) -> Bool {
  match guide {
    :list => way.through.has(place)
    :map => seems_on(way, place)
  }
}
