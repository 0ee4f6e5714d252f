// One step of a charter, and which landmarks it could be taken to mean.
import ./heading { Heading }
import ./land { Course, Kind, Landmark, Way }
import ./lines { seems_on }
import ./point { Point, sight }
import ./reading { could_be_read_as, could_be_read_by_map }

// `along` a course says that both ends of the step are on it, and `on` only that its far end is.
pub type Via = anywhere | along(Course) | on(Course)

pub data Clause { kind: Kind, heading: Heading? = none, via: Via = :anywhere }

pub fn is_in_sight(from: Point, place: Point) -> Bool {
  claim result
    == (place != from
      and (place.x - from.x) * (place.x - from.x) + (place.y - from.y) * (place.y - from.y)
        <= 330 * 330)

  place != from and from.is_within(sight, place)
}

// Whether someone who stands at `from` can see the landmark, and could take the clause to mean it.
pub fn Clause.fits(self, from: Point, landmark: Landmark, ways: [Way]) -> Bool {
  claim if result { landmark.kind == @kind and is_in_sight(from, landmark.at) }
  claim result == could_be_read_as(self, from, landmark.kind, landmark.at, ways)

  if landmark.kind != @kind or not is_in_sight(from, landmark.at) { return false }
  if @heading is some(heading) and not heading.could_mean(Heading.between(from, landmark.at)) {
    return false
  }

  match @via {
    :anywhere => true
    :along(course) => joins(ways, course, from, landmark.at)
    :on(course) => joins(ways, course, landmark.at, landmark.at)
  }
}

fn joins(ways: [Way], course: Course, one: Point, other: Point) -> Bool {
  ways.any(way => way.course == course and way.through.has(one) and way.through.has(other))
}

// Like `fits`, for someone who goes by the line that's drawn and not by a way's list of places.
pub fn Clause.seems_to_fit(self, from: Point, landmark: Landmark, ways: [Way]) -> Bool {
  claim result == could_be_read_by_map(self, from, landmark, ways)

  if not Clause { ..self, via: :anywhere }.fits(from, landmark, ways) { return false }
  match @via {
    :anywhere => true
    :along(course) => seems_to_join(ways, course, from, landmark.at)
    :on(course) => seems_to_join(ways, course, landmark.at, landmark.at)
  }
}

fn seems_to_join(ways: [Way], course: Course, one: Point, other: Point) -> Bool {
  ways.any(way => way.course == course and seems_on(way, one) and seems_on(way, other))
}

// The clause as it's written, such as "north along the ditch to the old thorn".
pub fn Clause.words(self) -> Text {
  heading = if @heading is some(point) { "{point.word} " } else { "" }
  match @via {
    :anywhere => "{heading}to the {@kind.words}"
    :along(course) => "{heading}along the {course.old_name()} to the {@kind.words}"
    :on(course) => "{heading}to the {@kind.words} on the {course.old_name()}"
  }
}
