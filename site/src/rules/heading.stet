// The eight points of the compass.
import ./point { Point }
import ./reading { ahead_and_aside }

pub table Heading | word: Str {
  north           | "north"
  north_east      | "north-east"
  east            | "east"
  south_east      | "south-east"
  south           | "south"
  south_west      | "south-west"
  west            | "west"
  north_west      | "north-west"
}

// The point of the compass that's nearest to the line from one place to another.
pub fn Heading.between(from: Point, to: Point) -> Heading {
  claim if result is :north_west | :north | :north_east { to.y <= from.y }
  claim if result is :north_east | :east | :south_east { to.x > from.x }
  claim if result is :south_east | :south | :south_west { to.y > from.y }
  claim if result is :south_west | :west | :north_west { to.x < from.x }

  // It's never more than 23 degrees out, whose tangent is a little over 0.424.
  claim ahead_and_aside(result, from, to).1 * 1000 <= ahead_and_aside(result, from, to).0 * 424

  (east, south) = (to.x - from.x, to.y - from.y)

  // Halfway between two points is a slope of very nearly 12 in 29.
  if east.abs() * 29 <= south.abs() * 12 {
    return if south > 0 { :south } else { :north }
  }

  if south.abs() * 29 <= east.abs() * 12 {
    return if east > 0 { :east } else { :west }
  }

  if south > 0 {
    return if east > 0 { :south_east } else { :south_west }
  }

  if east > 0 { :north_east } else { :north_west }
}

// Nobody walks with a compass, so "north" could be taken to mean north-east or north-west too.
pub fn Heading.could_mean(self, other: Heading) -> Bool {
  (Int(self) - Int(other)).abs() is 0 | 1 | 7
}
