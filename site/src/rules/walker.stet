// Where the player is, and how she moves. Like real beaters, she goes through hedges and brooks.
import ./point { Point }

const yards_a_second = 150.0
const stride = 30  // Her track is noted each time that she has gone this far.
const longest_track = 1500

// She stays on a square map, which is `map_yards` each way.
pub data Walker {
  x: F64,
  y: F64,
  map_yards: Int,
  goal: Point? = none,
  faces_west: Bool = false,
  track: List<Point> = [],
}

pub fn Walker.new(at: Point, map_yards: Int) -> Walker {
  Walker { x: F64(at.x), y: F64(at.y), map_yards, track: [at] }
}

pub fn Walker.at(self) -> Point { Point.nearest_to(@x, @y) }

pub fn Walker.head_for(edit self, place: Point) {
  @goal = Point { x: place.x.clamp(0, @map_yards), y: place.y.clamp(0, @map_yards) }
}

// Goes on toward her goal, if she has one.
pub fn Walker.go_on(edit self, seconds: F64) {
  place = @goal else return
  (east, south) = (F64(place.x) - @x, F64(place.y) - @y)
  yards_left = east.hypot(south)
  if yards_left <= yards_a_second * seconds { @goal = none }
  @move(east, south, min(yards_left, yards_a_second * seconds))
}

// Goes in a direction, and forgets any goal.
pub fn Walker.steer(edit self, east: F64, south: F64, seconds: F64) {
  @goal = none
  @move(east, south, yards_a_second * seconds)
}

fn Walker.move(edit self, east: F64, south: F64, yards: F64) {
  length = east.hypot(south)
  if length == 0.0 { return }
  @x = (@x + east / length * yards).clamp(0.0, F64(@map_yards))
  @y = (@y + south / length * yards).clamp(0.0, F64(@map_yards))
  if east != 0.0 { @faces_west = east < 0.0 }
  @note_track()
}

fn Walker.note_track(edit self) {
  here = @at()
  if @track.last() is some(last) and last.is_within(stride, here) { return }

  // A very long track loses every other place, so that it stays quick to draw and to save.
  if @track.size >= longest_track {
    @track = List.filled_by(@track.size / 2, index => @track[index * 2])
  }

  @track.push(here)
}
