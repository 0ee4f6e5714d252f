import test_tabs { css, open_blank_tab, open_tab, role, wait }
import ./layout { feature_at }
import ./making/parish { Parish }
import ./playing { answers, beat_each, give_up, open_bramstow, wait_until_still, whereabouts }

with test_tabs

test "the example in README.md runs as it's shown" {
  tab = open_tab("/?parish=2")
  tab.click("Take up the wand")
  expect tab.is_visible("The bounds of Bramstow") and tab.is_visible("First at the forked oak.")
  expect tab.texts(css(".close-look h2")) == ["A pair of stumps"]
  expect tab.texts(css(".clause")) == ["Then east to the beacon."]
  tab.click("In sight of your last mark")
  tab.click("An iron basket, 265 yards east")
  wait_until_still(tab)
  expect tab.is_visible("It stands on a pole on a knoll, and the fire is still lit on feast days.")
  tab.click("Beat this mark")
  expect tab.texts(css(".clause")) == ["From there south-east to the great willow."]
}

test "the map has its fields, and calls the brooks by their new names" {
  tab = open_bramstow()
  expect tab.count(css(".ground")) == 144
  expect tab.texts(css(".way-name")).has("Harborne")
}

test "every feature is drawn in its place, and a named field bears its name" {
  set_time_limit(90s)
  tab = open_bramstow()
  features = Parish(2).bounds.features
  expect tab.count(css(".feature")) == features.size
  for feature in features {
    drawn = feature_at(feature.at.x, feature.at.y)
    expect tab.attribute(css(drawn), "data-trace") == feature.trace.name
  }

  named = features.filter(it => it.trace.is_field_name).sorted_by(it => (it.at.y, it.at.x))
  names = named.map(it => it.title())
  expect names.has("Shiffold Close") and tab.texts(css(".field-name")) == names
}

test "a newcomer is told how to play just once, and can ask again" {
  tab = open_tab("/")
  tab.click("Take up the wand")
  tab.reload()
  expect tab.count(role(:dialog)) == 0
  tab.click("How to play")
  expect tab.count(role(:dialog)) == 1
}

const example = "Thence south-east to [words lost]. And on north to the lone ash."

test "How to play explains holes, and its example shows again with her first worn copy" {
  set_time_limit(90s)
  tab = open_tab("/?parish=2")
  expect tab.texts(css("dialog .example")) == [example]
  tab.click("Take up the wand")
  give_up(tab)
  tab.click("Try a worn charter")
  expect tab.texts(css("dialog .example")) == [example]
  tab.click("Take up the wand")
  expect tab.count(role(:dialog)) == 0
  tab.visit("/?parish=3&copy=worn")
  expect tab.count(role(:dialog)) == 0
}

test "a newcomer who is sent a worn copy is told of holes just once" {
  tab = open_tab("/?parish=2&copy=worn")
  expect tab.count(role(:dialog)) == 1 and tab.texts(css("dialog .example")) == [example]
  tab.click("Take up the wand")
  expect tab.count(role(:dialog)) == 0
  tab.reload()
  expect tab.count(role(:dialog)) == 0
}

test "on a small phone, How to play opens at its top, with its button in view" {
  set_time_limit(90s)
  tab = open_blank_tab()
  tab.resize(360, 640)
  tab.visit("/?parish=2")
  wait(1s)
  (title, button) = (tab.bounding_box(css("dialog h2")), tab.bounding_box("Take up the wand"))
  expect title.y > 0.0 and button.y + button.height < 640.0
}

test "the example can be put away even when nothing can be saved" {
  tab = open_bramstow()
  tab.set_storage_full(true)
  tab.visit("/?parish=2&copy=worn")
  tab.click("Take up the wand")
  tab.hide()
  tab.show()
  expect tab.count(role(:dialog)) == 0
}

test "the keys ask, beat and take back, but not by repeating" {
  set_time_limit(90s)
  tab = open_bramstow()
  for _ in 0..2 {
    tab.press("h")
    tab.press("h")
    wait_until_still(tab)
    tab.press("b")
    tab.press("b")
  }

  expect tab.is_visible("Clause 3 of 13")
  tab.key_down("u")
  tab.key_repeat("u")
  expect tab.is_visible("Clause 2 of 13")
}

test "she stops when a dialog opens under a held key" {
  tab = open_bramstow()
  tab.key_down("left")
  tab.click("Parishes")
  tab.key_up("left")
  tab.click("Stay here")
  stopped = whereabouts(tab)
  wait(1s)
  expect whereabouts(tab) == stopped
}

test "the sketch shows her marks and where she stands" {
  tab = open_bramstow()
  beat_each(tab, answers[..1])
  expect tab.attribute(css(".sketch .walked"), "points") == "914,460 1159,560"
  expect tab.attribute(css(".sketch .here"), "transform") == "translate(1119 572)"
}

test "both screens fit a small phone, and nothing covers the walker's feet" {
  set_time_limit(90s)
  tab = open_bramstow()
  tab.resize(360, 640)
  tab.click("Ask the shepherd")
  (walker, banner) = (tab.bounding_box(css(".figure ellipse")), tab.bounding_box(css(".banner")))
  expect not walker.overlaps(banner) and not walker.overlaps(tab.bounding_box(css(".close-look")))
  expect not tab.overflows_horizontally(css("html"))
  give_up(tab)
  expect not tab.overflows_horizontally(css("html"))
}

test "the page survives being used at random" {
  set_time_limit(180s)
  tab = open_bramstow()
  tab.run_random_steps(40)
  expect tab.count(css(".stage")) == 1
}
