// Places on the map, in whole yards so that the rules about them are exact.

pub const sight = 330  // A furlong and a half is as far as one landmark can be seen from another.

// x runs east, and y runs south.
pub data Point { x: Int, y: Int }

pub fn Point.nearest_to(x: F64, y: F64) -> Point {
  Point { x: x.round().to_int_clamped(), y: y.round().to_int_clamped() }
}

pub fn Point.moved(self, east: Int, south: Int) -> Point { Point { x: @x + east, y: @y + south } }

pub fn Point.is_within(self, yards: Int, other: Point) -> Bool {
  (east, south) = (other.x - @x, other.y - @y)
  east * east + south * south <= yards * yards
}

pub fn Point.distance_to(self, other: Point) -> F64 {
  (east, south) = (other.x - @x, other.y - @y)
  F64(east * east + south * south).sqrt()
}

// The place that is `share` of the way to `other`, from 0 to 1.
pub fn Point.toward(self, other: Point, share: F64) -> Point {
  Point.nearest_to(F64(@x) + F64(other.x - @x) * share, F64(@y) + F64(other.y - @y) * share)
}
