import test_tabs { css, wait }
import ../layout { feature_at }
import ../making/parish { Parish, ParishNumber }
import ../playing { open_bramstow, wait_until_still, whereabouts }

with test_tabs

test "she walks while a key is held, and stops when it's let go" {
  set_time_limit(120s)
  (key, east, south) = each(("left", -1, 0), ("right", 1, 0), ("up", 0, -1), ("s", 0, 1))
  tab = open_bramstow()
  start = whereabouts(tab)
  tab.key_down(key)
  wait(1s)
  tab.key_up(key)
  wait(2s)
  expect whereabouts(tab).is_within(16, start.moved(east * 150, south * 150))
}

test "opposite keys hold her still, and the map's edge stops her" {
  set_time_limit(120s)
  tab = open_bramstow()
  start = whereabouts(tab)
  for key in ["left", "right"] { tab.key_down(key) }
  wait(1s)
  for key in ["left", "right"] { tab.key_up(key) }
  expect whereabouts(tab) == start

  tab.key_down("up")
  wait(5s)
  expect whereabouts(tab) == Point { x: start.x, y: 0 }
  expect tab.is_visible("You're out of sight of your last mark.")
}

test "a click takes her to the very place that was clicked" {
  set_time_limit(120s)
  tab = open_bramstow()
  start = whereabouts(tab)
  frame = tab.bounding_box(css(".close-view"))
  yard = tab.bounding_box(css(".land")).width / 2040.0
  tab.point_at(
    css(".close-view"),
    frame.width / 2.0 - 60.0 * yard,
    frame.height / 2.0 - 20.0 * yard,
  )
  tab.pointer_down()
  tab.pointer_up()
  wait_until_still(tab)
  expect whereabouts(tab).is_within(1, start.moved(-60, -20))
}

test "a click on a feature's picture takes her to look at it" {
  set_time_limit(120s)
  tab = open_bramstow()
  frame = tab.bounding_box(css(".close-view"))
  beacon = tab.bounding_box(css(feature_at(1159, 560)))
  tab.point_at(
    css(".close-view"),
    beacon.x + beacon.width / 2.0 - frame.x,
    beacon.y + 20.0 - frame.y,
  )
  tab.pointer_down()
  tab.pointer_up()
  wait_until_still(tab)
  expect tab.texts(css(".close-look h2")) == ["An iron basket"]
}

test "a held finger steers her, until the browser cancels the touch" {
  set_time_limit(120s)
  tab = open_bramstow()
  start = whereabouts(tab)
  frame = tab.bounding_box(css(".close-view"))
  tab.finger_down(css(".close-view"), frame.width / 2.0 - 40.0, frame.height / 2.0)
  wait(2s)
  tab.cancel_touch()
  stopped = whereabouts(tab)
  wait(1s)
  expect stopped.x < start.x - 200 and whereabouts(tab) == stopped
}

// Otherwise a marker could be impossible to beat, or she could beat one thing in place of another.
test "she can stand beside each feature, and is never within reach of two" (number: ParishNumber) {
  set_time_limit(120s)
  features = Parish(number).bounds.features
  places = features.map(feature => beside(feature.at))
  expect places.all(at => 0 <= at.x <= map_yards and 0 <= at.y <= map_yards)
  for id, feature in features {
    expect feature.at.is_within(reach, places[id])
    expect not features[..id].any(other => other.at.is_within(reach * 2, feature.at))
  }
}
