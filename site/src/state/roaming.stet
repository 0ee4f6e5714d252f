// Moves the walker by keys and by the pointer.
import ../making/lattice { map_yards }
import ../rules/point { Point }
import ../rules/walker { Walker }
import ./game

const reach = 52  // This is under half the gap between features, so she's never at two of them.
const tap_seconds = 0.4  // A press that lasts longer than this steers her until it ends.

// A pointer that's held down, and how many yards it is from the walker.
data Press { id: Int, east: F64, south: F64, seconds: F64 = 0.0 }

pub var player = Walker(starting_place(), map_yards)
var held_keys = Set<Text>()
var press: Press? = none

pub live is_moving = @player.goal is not none or @press is not none or not @held_keys.is_empty()

// The feature that she's looking at. One that she only passes on her way somewhere doesn't count,
// or its button could appear just as the next click came.
pub live nearby = if @player.goal is none { feature_near(@player.at()) } else { none }

fn starting_place() -> Point { beside(game.current.bounds.charter.corners[0]) }

// Puts her at the end of a saved track, or at the first marker if there's none.
pub fn begin(saved: [Point]) {
  var track = saved.filter(at => 0 <= at.x <= map_yards and 0 <= at.y <= map_yards)
  @player = Walker(track.pop() else starting_place(), map_yards)
  if not track.is_empty() { @player.track = track }
  let_go()
}

fn feature_near(place: Point) -> Int? {
  try game.current.bounds.features.find_where(feature => feature.at.is_within(reach, place))
}

// She stands to one side of a feature, so as not to hide it.
fn beside(place: Point) -> Point { place.moved(-40, 12) }

pub fn walk_to(feature: Int) {
  @player.head_for(beside(game.current.bounds.features[feature].at))
}

// These go by where a key is, so that Shift or another layout can't leave one stuck down.
table direction_of(code: Str) -> (F64, F64)? {
  "ArrowUp" or "KeyW"    => (0.0, -1.0)
  "ArrowDown" or "KeyS"  => (0.0, 1.0)
  "ArrowLeft" or "KeyA"  => (-1.0, 0.0)
  "ArrowRight" or "KeyD" => (1.0, 0.0)
  else                   => none
}

pub fn is_walking_key(event: KeyEvent) -> Bool { direction_of(event.code) is not none }

pub fn hold_key(event: KeyEvent) {
  // A Mac doesn't report the keys that are let go while Command is down.
  if event.ctrl or event.meta or event.alt { return let_go() }
  if not is_walking_key(event) or game.circuit.is_over { return }
  event.prevent_default()
  @held_keys.add(event.code)
}

pub fn release_key(event: KeyEvent) { @held_keys.swap_remove(event.code) }

pub fn press_pointer(id: Int, east: F64, south: F64) {
  place = Point.nearest_to(@player.x + east, @player.y + south)
  if feature_near(place) is some(feature) {
    @press = none
    walk_to(feature)
  } else {
    @press = Press { id, east, south }
    @player.head_for(place)
  }
}

pub fn move_pointer(id: Int, east: F64, south: F64) {
  if @press is some(held) and held.id == id { @press = Press { ..held, east, south } }
}

pub fn release_pointer(id: Int) {
  if @press?.id == id { @press = none }
}

fn let_go() {
  @held_keys = Set<Text>()
  @press = none
}

// A key that's let go in another window is never reported.
task let_go_on_blur {
  loop {
    await Window.wait_for(["blur"])
    let_go()
  }
}

task move {
  run while @is_moving and not game.circuit.is_over

  var last_frame = await Window.next_frame()
  loop {
    now = await Window.next_frame()

    // A hidden tab gets no frames, so a long gap counts as a short one.
    advance(min(now - last_frame, 100.0) / 1000.0)
    last_frame = now
  }
}

fn advance(seconds: F64) {
  if edit @press is some(held) { held.seconds += seconds }

  if not @held_keys.is_empty() {
    var east = 0.0, south = 0.0
    for code in @held_keys {
      (across, down) = direction_of(code) else continue
      (east, south) = (east + across, south + down)
    }

    @player.steer(east, south, seconds)
  } else if @press is some(held) and held.seconds > tap_seconds {
    @player.steer(held.east, held.south, seconds)
  } else {
    @player.go_on(seconds)
  }
}
