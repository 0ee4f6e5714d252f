import test_tabs { css, wait }
import ../layout { expect_room_on_stage, is_inside }
import ../playing {
  answers, beat_each, choose, open_bramstow, open_worn, wait_until_still, whereabouts,
}

with test_tabs

// The start is at 914,460, and the third mark at 1495,972.
test "the sketch is fitted to where she has been, with her marks and what's in sight" {
  set_time_limit(120s)
  tab = open_bramstow()
  expect tab.attribute(css(".sketch .drawing"), "viewBox") == "584 130 660 660"
  expect tab.count(css(".sketch .seen")) == 8
  beat_each(tab, answers[..3])
  expect tab.attribute(css(".sketch .drawing"), "viewBox") == "874 406 951 951"
  expect tab.texts(css(".sketch .mark")) == ["✠", "1", "2", "3"]
  expect tab.count(css(".sketch .seen")) == tab.count(css(".look-around li"))

  // Taking a mark back doesn't rub out her steps.
  tab.click("Take back")
  sketch = tab.bounding_box(css(".sketch"))
  for drawn in tab.bounding_boxes(css(".sketch :is(.mark, .here, .track, .ring)")) {
    expect is_inside(drawn, sketch)
  }
}

test "the land under the sketch can be tapped once it's folded away, until she unfolds it" {
  set_time_limit(120s)
  tab = open_worn(689)
  tab.resize(390, 800)
  (sketch, start) = (tab.bounding_box(css(".sketch")), whereabouts(tab))
  tab.click("Fold the sketch map away")
  expect tab.count(css(".sketch .drawing")) == 0 and whereabouts(tab) == start
  wait(1s)
  tab.point_at(css("html"), sketch.x + sketch.width / 2.0, sketch.y + sketch.height / 2.0)
  tab.pointer_down()
  tab.pointer_up()
  wait_until_still(tab)
  expect whereabouts(tab).x > start.x + 50 and whereabouts(tab).y > start.y + 200
  tab.click("Unfold the sketch map")
  expect tab.bounding_box(css(".sketch")) == sketch
}

test "the sketch stays folded in the next parish, until she reloads" {
  set_time_limit(90s)
  tab = open_bramstow()
  tab.click("Fold the sketch map away")
  choose(tab, 3)
  expect tab.is_visible("The bounds of Penley")
  expect tab.is_visible("Unfold the sketch map") and tab.count(css(".sketch .drawing")) == 0
  tab.reload()
  expect tab.is_visible("Fold the sketch map away") and tab.count(css(".sketch .drawing")) == 1
}

// These are a phone, a small one, two on their sides, a tablet and two desktops.
test "on any screen, the sketch is in a corner, and no slip covers another or the walker" {
  set_time_limit(180s)
  tab = open_worn(689)
  sizes = [(390, 800), (320, 568), (844, 390), (667, 375), (600, 960), (900, 700), (1280, 800)]
  for (width, height) in sizes {
    tab.resize(width, height)
    expect tab.texts(css(".banner [role=status] p"))
      == ["Then east to [words lost].", "From there south-west to the hollow oak."]
    banner = tab.bounding_box(css(".banner"))
    expect 0.0 <= banner.y and banner.y + banner.height <= F64(height)
    expect_room_on_stage(tab)
  }

  tab.press("h")
  tab.press("h")
  wait_until_still(tab)
  for (width, height) in sizes {
    tab.resize(width, height)
    expect_room_on_stage(tab)
  }
}
