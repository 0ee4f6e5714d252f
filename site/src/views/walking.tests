import test_tabs { BoundingBox, BrowserTab, css, wait }
import ../layout { expect_room_on_stage, feature_at, is_inside }
import ../making/parish { Parish }
import ../playing {
  answers, beat_each, open_bramstow, open_with, saved_walk, visit, wait_until_still, whereabouts,
}
import ../rules/holes { Edition }
import ../rules/point { Point }

with test_tabs

test "she begins at the first marker, with the whole charter to read" {
  tab = open_bramstow()
  expect tab.texts(css(".clause")) == ["Then east to the beacon."]
  expect tab.texts(css(".remark")) == ["This was the forked oak, where the bounds begin and end."]
  expect not tab.is_visible("Beat this mark") and tab.is_disabled("Take back")

  lines = tab.texts(css(".clauses .words"))
  expect lines.size == 14 and lines[0] == "First at the forked oak."
  expect tab.texts(css(".clauses .numeral")).join(" ") == "✠ 1 2 3 4 5 6 7 8 9 10 11 12 13"
  expect lines[11] == "Thence north-east to the ford on the Hart's Bourne."
  expect lines[13] == "And so north-east to the forked oak, where it began."
}

test "beating a mark moves on the clause, the line and the ring of sight" {
  tab = open_bramstow()
  beat_each(tab, answers[..1])
  expect tab.texts(css(".clause")) == ["From there south-east to the great willow."]
  expect tab.texts(css("[aria-current] .words")) == tab.texts(css(".clause"))
  expect tab.is_visible("Clause 2 of 13") and tab.is_visible("You beat this for clause 1.")
  expect tab.texts(css(".gloss")) == ["A pair of stumps", "An iron basket"]
  expect tab.attribute(css(".overlay .walked"), "points") == "914,460 1159,560"
  expect ["cx", "cy", "r"].filter_map(it => tab.attribute(css(".land .sight"), it))
    == ["1159", "560", "330"]
  expect not tab.is_visible("Beat this mark")
}

test "a wrong mark is accepted without a word, and can be taken back" {
  tab = open_bramstow()
  beat_each(tab, ["A pylon"])
  expect tab.is_visible("Clause 2 of 13")
  tab.click("Take back")
  expect tab.is_visible("Clause 1 of 13") and tab.texts(css(".gloss")) == ["A pair of stumps"]
  expect tab.is_visible("Beat this mark")
}

// The iron basket is right, the steps are the wrong landmark, and the pylon is modern.
test "nothing on the screen tells a right mark from a wrong one" {
  set_time_limit(120s)
  choice = each(answers[0], "Some stone steps, 149", "A pylon")
  tab = open_bramstow()
  visit(tab, choice)
  expect tab.texts(css(".close-look button")) == ["Beat this mark"]
    and tab.count(css(".remark")) == 0
  tab.click("Beat this mark")
  expect tab.texts(css(".remark")) == ["You beat this for clause 1."]
  expect tab.texts(css(".clause")) == ["From there south-east to the great willow."]
  expect tab.texts(css(".pin")) == ["✠", "1"] and tab.count(css(".sketch .mark")) == 2
  expect tab.count(css(".beaten")) == 2
  expect tab.count(css(".advice")) == 0 and tab.count(css(".true-bounds, .true-name")) == 0
}

test "the haze begins at the edge of sight, and each pin stands on its mark" {
  tab = open_bramstow()
  beat_each(tab, answers[..1])
  expect tab.attribute(css(".land .haze"), "d")
    == "M0 0H2040V2040H0zM829 560a330 330 0 1 0 660 0a330 330 0 1 0 -660 0z"
  expect tab.texts(css(".overlay [transform='translate(914 460)'] .pin")) == ["✠"]
  expect tab.texts(css(".overlay [transform='translate(1159 560)'] .pin")) == ["1"]
}

test "a close look gives the clue, and says if the thing is out of sight" {
  set_time_limit(90s)
  tab = open_bramstow()
  beat_each(tab, answers[..1])
  visit(tab, answers[1])
  expect tab.texts(css(".description"))
    == ["Basket makers cut its rods until the huge old trunk cracked open."]
  expect tab.count(css(".remark")) == 0
  tab.click("Take back")
  expect tab.texts(css(".remark")) == ["This is out of sight of your last mark."]
}

test "a close look at a field gives the name that's on the map" {
  tab = open_bramstow()
  visit(tab, "Turnip Close")
  expect tab.texts(css(".close-look h2")) == ["Turnip Close"]
}

test "she's told that she's out of sight only once she has left the ring" {
  set_time_limit(90s)
  tab = open_bramstow()
  start = Point { x: 914, y: 460 }
  tab.key_down("down")
  wait(2s)
  expect start.is_within(330, whereabouts(tab)) and not start.is_within(280, whereabouts(tab))
  expect not tab.is_visible("You're out of sight of your last mark.")
  wait(300ms)
  expect not start.is_within(330, whereabouts(tab)) and start.is_within(380, whereabouts(tab))
  expect tab.is_visible("You're out of sight of your last mark.")
}

test "if she strays out of sight, she's offered the way back" {
  tab = open_bramstow()
  tab.key_down("down")
  wait(3s)
  tab.key_up("down")
  tab.click("Go back to it")
  wait_until_still(tab)
  expect tab.texts(css(".close-look h2")) == ["A pair of stumps"]
}

test "for the last clause, only the start will do" {
  set_time_limit(120s)
  tab = open_bramstow()
  beat_each(tab, answers)
  visit(tab, "A tall house")
  expect tab.is_visible("The last clause leads back to where you began.")
  expect not tab.is_visible("Close the circuit")
  tab.click("Go to the start")
  wait_until_still(tab)
  expect tab.is_visible("Close the circuit")
}

test "with only the last clause left and nothing beside her, she's offered the way home" {
  set_time_limit(120s)
  tab = open_bramstow()
  beat_each(tab, answers)
  last_stop = whereabouts(tab)
  tab.key_down("right")
  wait(700ms)
  tab.key_up("right")
  expect whereabouts(tab).is_within(10, last_stop.moved(100, 0))
  expect tab.is_visible("Only the way home is left.") and tab.count(css(".close-look")) == 0
  tab.click("Go to the start")
  wait_until_still(tab)
  expect tab.texts(css(".close-look h2")) == ["A pair of stumps"]
  expect tab.is_visible("Close the circuit")
}

test "on a small phone, the shepherd's advice leaves the walker and the thing beside her in view" {
  set_time_limit(120s)
  tab = open_bramstow()
  tab.resize(320, 454)
  beat_each(tab, answers[..2])
  tab.click("Ask the shepherd")
  expect_room_on_stage(tab)
  expect_in_view(tab, Point { x: 1329, y: 780 }, 320, 454)
  tab.click("Have him lead")
  wait_until_still(tab)
  expect tab.texts(css(".close-look h2")) == ["Some tumbled stones"]
  expect_room_on_stage(tab)
  expect_in_view(tab, Point { x: 1495, y: 972 }, 320, 454)
  expect tab.bounding_boxes(css(".slip button")).all(it => it.y + it.height <= 454.0)
}

test "if she has scrolled down to beat a mark, the next clause comes into view" {
  set_time_limit(120s)
  tab = open_bramstow()
  tab.resize(320, 454)
  for _ in 0..2 { tab.press("h") }
  wait_until_still(tab)
  tab.scroll_by(css(".close-look"), 0.0, 150.0)
  expect tab.bounding_box(css(".banner")).y < 0.0
  tab.click("Beat this mark")
  expect tab.is_visible("Clause 2 of 13") and tab.bounding_box(css(".banner")).y > -1.0
  expect_room_on_stage(tab)
  expect_in_view(tab, Point { x: 1159, y: 560 }, 320, 454)
}

// Her banner has pushed her down, so she isn't in the middle of the stage.
test "on a small phone, a tap takes her to the very place that was tapped" {
  set_time_limit(120s)
  tab = open_bramstow()
  tab.resize(320, 454)
  tab.press("h")
  (start, feet) = (whereabouts(tab), tab.bounding_box(css(".figure ellipse")))
  yard = tab.bounding_box(css(".land")).width / 2040.0
  (x, y) = (feet.x + feet.width / 2.0, feet.y + feet.height / 2.0)
  tab.finger_down(css("html"), x - 60.0 * yard, y - 40.0 * yard)
  tab.finger_up()
  wait_until_still(tab)
  expect whereabouts(tab).is_within(2, start.moved(-60, -40))
}

// She and the thing at `place` are in the window, and no slip covers either.
fn expect_in_view(tab: BrowserTab, place: Point, width: Int, height: Int) {
  window = BoundingBox { x: 0.0, y: 0.0, width: F64(width), height: F64(height) }
  slips = tab.bounding_boxes(css(".slip"))
  for selector in [".figure .picture", feature_at(place.x, place.y)] {
    seen = tab.bounding_box(css(selector))
    expect is_inside(seen, window) and not slips.any(slip => slip.overlaps(seen))
  }
}

// Where she is in a walk, and whether she has gone wrong and has asked the shepherd.
data Scene {
  parish: Int,
  edition: Edition = :fair,
  step: Int,
  asks: Bool = true,
  has_erred: Bool = false,
}

// These have a short clause alone, and then the longest banners of the first 2,000 parishes: a
// clause with advice, a filled hole with advice, and a hole with its next clause and a fault.
const scenes = [
  Scene { parish: 2, step: 0, asks: false },
  Scene { parish: 218, step: 12 },
  Scene { parish: 18, edition: :worn, step: 9 },
  Scene { parish: 228, edition: :worn, step: 11, has_erred: true },
]

// She stands on each side of the thing in turn, as far off as she can be and still look at it.
test "in any upright window, she and the thing beside her are in view whatever the slips say" {
  set_time_limit(180s)
  Scene { parish, edition, step, asks, has_erred } = scenes[each(0..scenes.size)]
  (east, south) = each((0, 52), (0, -52), (52, 0), (-52, 0))
  bounds = Parish(parish).bounds
  var marks: List<Int> = copy bounds.charter.markers[..step + 1]
  if has_erred { marks[1] = bounds.features.size - 1 }
  wordiest = bounds.features[bounds.charter.markers.size..].max_by(
    it => it.title().size + describe(it.trace).size
  ) else panic("there are others")
  walk = saved_walk(parish, marks, edition: edition, track: [wordiest.at.moved(east, south)])
  tab = open_with("/?parish={parish}&copy={edition.name}", walks: [walk])
  if asks { tab.press("h") }
  expect tab.count(css(".advice")) == Int(asks) and tab.count(css(".next-clause")) == Int(has_erred)
  expect tab.texts(css(".close-look h2")) == [wordiest.title()]
  for (width, height) in upright_sizes {
    tab.resize(width, height)
    expect_room_on_stage(tab)
    expect_in_view(tab, wordiest.at, width, height)
  }
}

// Some are phones and tablets, and the rest are on either side of a width where the layout changes.
const upright_sizes = [
  (320, 454), (320, 568), (320, 1200), (360, 454), (361, 454), (375, 550), (390, 664), (454, 454),
  (560, 560), (561, 561), (768, 1024), (899, 899), (900, 900), (1024, 1366),
]
