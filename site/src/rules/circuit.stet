// Whether a closed loop of straight legs crosses itself.
import ./point { Point }

pub data Leg { from: Point, to: Point }

// This is positive on one side of the leg's line, negative on the other, and zero on it.
fn Leg.side_of(self, place: Point) -> Int {
  (@to.x - @from.x) * (place.y - @from.y) - (@to.y - @from.y) * (place.x - @from.x)
}

fn Leg.has_to_one_side(self, other: Leg) -> Bool {
  (start, end) = (@side_of(other.from), @side_of(other.to))
  (start > 0 and end > 0) or (start < 0 and end < 0)
}

// This errs on the safe side, since it's false of any two legs that lie along one line.
pub fn Leg.is_clear_of(self, other: Leg) -> Bool {
  @has_to_one_side(other) or other.has_to_one_side(self)
}

// The position that follows `index` on a loop of `count` things.
pub fn after(index: Int, count: Int) -> Int {
  claim if 0 <= index < count { result == (index + 1) % count }

  if index + 1 == count { 0 } else { index + 1 }
}

pub fn leg_of(corners: [Point], index: Int) -> Leg {
  // The check and the proof below both get their legs from here, the closing one included.
  claim result.from == corners[index] and result.to == corners[(index + 1) % corners.size]

  Leg { from: corners[index], to: corners[after(index, corners.size)] }
}

// A leg has to turn away from the one before it, and keep clear of those that it doesn't join.
fn legs_agree(corners: [Point], first: Int, second: Int) -> Bool {
  (one, other) = (leg_of(corners, first), leg_of(corners, second))
  if second == after(first, corners.size) { return one.side_of(other.to) != 0 }
  first == second or first == after(second, corners.size) or one.is_clear_of(other)
}

pub fn is_simple_loop(corners: [Point]) -> Bool {
  claim result
    == (corners.size >= 3 and every first in 0..corners.size {
      every second in 0..corners.size { legs_agree(corners, first, second) }
    })

  for first in 0..corners.size {
    for second in 0..corners.size {
      if not legs_agree(corners, first, second) { return false }
    }
  }

  corners.size >= 3
}

// Whether `along_one` parts of the way down one leg is the same place as `along_other` parts of the
// way down the other, when each is cut into `parts`.
spec fn meet(one: Leg, along_one: Int, other: Leg, along_other: Int, parts: Int) -> Bool {
  one.from.x * (parts - along_one) + one.to.x * along_one
      == other.from.x * (parts - along_other) + other.to.x * along_other
    and one.from.y * (parts - along_one) + one.to.y * along_one
      == other.from.y * (parts - along_other) + other.to.y * along_other
}

// This is what "never crosses itself" means, with no talk of sides. However finely the legs are
// cut, someone who walks once round a simple loop never stands in the same place on two of them.
pub proof fn never_crosses(
  corners: [Point],
  first: Int,
  second: Int,
  along_first: Int,
  along_second: Int,
  parts: Int,
) {
  require is_simple_loop(corners)
  require 0 <= first < corners.size and 0 <= second < corners.size and first != second
  require 0 <= along_first < parts and 0 <= along_second < parts
  claim not meet(leg_of(corners, first), along_first, leg_of(corners, second), along_second, parts)

  spec one = leg_of(corners, first)
  spec other = leg_of(corners, second)
  meeting_is_on_the_line(one, along_first, other, along_second, parts)
  meeting_is_on_the_line(other, along_second, one, along_first, parts)
}

// A leg that meets another can't lie to one side of it, or stop short of its line.
proof fn meeting_is_on_the_line(
  one: Leg,
  along_one: Int,
  other: Leg,
  along_other: Int,
  parts: Int,
) {
  require 0 <= along_other < parts
  claim if meet(one, along_one, other, along_other, parts) {
    not one.has_to_one_side(other) and (other.to != one.from or other.side_of(one.to) == 0)
  }

  if meet(one, along_one, other, along_other, parts) {
    prove one.side_of(other.from) * (parts - along_other) + one.side_of(other.to) * along_other == 0
    prove if other.to == one.from {
      other.side_of(one.to) == one.side_of(other.from) and one.side_of(other.to) == 0
    }

    balance(one.side_of(other.from), parts - along_other, one.side_of(other.to), along_other)
  }
}

proof fn balance(a: Int, a_weight: Int, b: Int, b_weight: Int) {
  require a_weight > 0 and b_weight >= 0 and a * a_weight + b * b_weight == 0
  claim a == 0 or (a > 0 and b < 0) or (a < 0 and b > 0)
}
