import test_tabs { BrowserTab, css, role, wait }
import ../layout { feature_at, is_inside }
import ../playing {
  answers, beat_each, give_up, open_bramstow, open_parish, open_with, open_worn, saved_walk, visit,
}

with test_tabs

const true_corners = "914,460 1159,560 1329,780 1495,972 1536,1226 1596,1457 1487,1542 1241,1486"
  + " 1074,1477 822,1342 543,1229 663,955 703,663"

test "a true walk lies exactly on the bounds" {
  set_time_limit(180s)
  tab = open_bramstow()
  beat_each(tab, answers)
  visit(tab, "A pair of stumps, 293 yards north-east")
  tab.click("Close the circuit")
  expect tab.is_visible("The bounds are truly beaten")
  expect tab.texts(css(".tally dd")) == ["12 of 12", "0", "0"]
  expect tab.attribute(css(".true-bounds"), "points") == true_corners
  expect tab.attribute(css(".survey .walked"), "points") == true_corners
  expect tab.count(css(".outcome.found")) == 12
}

// The areas here were worked out by the shoelace formula.
test "a walk that goes wrong and is given up is shown as it was walked" {
  tab = open_bramstow()
  beat_each(tab, [answers[0], "A pylon"])
  give_up(tab)
  expect tab.is_visible("The parish of Bramstow has 146 acres.")
  expect tab.attribute(css(".survey .walked"), "points") == "914,460 1159,560 989,548"
  expect tab.attribute(css(".true-bounds"), "points") == true_corners
  expect tab.texts(css(".tally dd")) == ["1 of 12", "144", "0"]
  expect tab.texts(css(".outcome"))[..3]
    == ["Found", "You beat “A pylon”, 412 yards off", "Not reached"]
  expect tab.texts(css(".answers .words"))[10] == "11. The ford"
  expect tab.texts(css(".answers .now"))[10] == "A stone bridge"
  expect tab.texts(css(".true-name"))[..2] == ["✠ forked oak", "1 beacon"]
  expect tab.texts(css(".survey .pin")) == ["✠", "1", "2"]

  // She walked 435 yards, and her track is noted a little over every 30.
  steps = (tab.attribute(css(".survey .track"), "points") else "")
  expect steps.starts_with("874,472 ") and 10 <= steps.split(' ').list().size <= 15
}

// By the shoelace formula, the loop outside the bounds has 17.3 acres, and 139.2 are left out.
test "a walk that strays over the bounds takes land from the neighbours" {
  set_time_limit(90s)
  tab = open_bramstow()
  beat_each(tab, [
    answers[0],
    "A fence in the stream",
    "A ruin by the water on Sambrook, 280",
    "Some tumbled stones",
  ])
  give_up(tab)
  expect tab.attribute(css(".survey .walked"), "points")
    == "914,460 1159,560 1383,529 1573,734 1495,972"
  expect tab.texts(css(".tally dt"))
    == ["markers found", "acres given away", "acres taken from neighbours"]
  expect tab.texts(css(".tally dd")) == ["1 of 12", "139", "17"]
}

test "the ending names every marker in its order and in its place" {
  set_time_limit(90s)
  tab = open_bramstow()
  beat_each(tab, [answers[0], "A pylon"])
  give_up(tab)
  markers = [
    "beacon", "great willow", "sheepfold", "rushy mere", "wolf pit", "hollow oak", "heathen barrow",
    "hoar stone", "apple tree", "old thorn", "ford", "mill",
  ]
  (rows, titles) = (tab.texts(css(".answers .words")), tab.texts(css(".answers .now")))
  expect rows.size == 12 and tab.texts(css(".outcome.found")) == ["Found"]
  for index, marker in markers {
    expect rows[index] == "{index + 1}. The {marker}" and answers[index].starts_with(titles[index])
    [x, y] = true_corners.words().list()[index + 1].split(',').list().filter_map(it => it.to_int())
      else panic("it's a pair")
    expect tab.texts(css(".true-name[x='{x}'][y='{y + 54}']")) == ["{index + 1} {marker}"]
  }
}

test "the last map opens on the whole of the true bounds, with a key to its lines" {
  set_time_limit(90s)
  tab = open_bramstow()
  give_up(tab)
  (frame, bounds) = (tab.bounding_box(css(".survey-frame")), tab.bounding_box(css(".true-bounds")))
  expect is_inside(bounds, frame)
  expect tab.attribute(css(".survey .haze"), "d") == "M0 0H2040V2040H0zM{true_corners}z"
  expect tab.texts(css(".key .true")) == ["True bounds"]
    and tab.texts(css(".key .hers")) == ["Your circuit"]
}

test "she can think better of giving up" {
  tab = open_bramstow()
  tab.click("Give up and see the bounds")
  tab.click("Keep walking")
  expect tab.is_visible("Clause 1 of 13") and tab.count(css(".true-bounds")) == 0
}

test "turning back the years raises the oak, takes down the pylons and restores the names" {
  tab = open_bramstow()
  give_up(tab)
  (start, pylons) = (css(feature_at(914, 460)), css("[data-trace=pylon]"))
  expect tab.attribute(start, "data-trace") == "twin_stumps" and tab.count(pylons) > 0
  tab.type("Turn back the years", "995")
  expect tab.attribute(start, "data-trace") == "forked_oak" and tab.count(pylons) == 0
  expect tab.texts(css(".way-name")).has("Hart's Bourne")
}

test "the verdict worsens below all, three quarters and a third" {
  tally = Reckoning { found: 0, sought: 12, acres: 0, acres_lost: 0, acres_taken: 0 }
  expect [12, 11, 9, 8, 4, 3].map(
    found => "{verdict(Reckoning { ..tally, found }).cut_last(' ').1 else ""}"
  ) == ["beaten", "vicar", "vicar", "law", "law", "mislaid"]
}

test "giving up part of the way round gets the verdict and the acres for that far" {
  set_time_limit(180s)
  (found, heading, acres_lost) = each(
    (9, "Near enough for the vicar", 33),
    (4, "The neighbours will go to law", 126),
    (3, "The parish has been mislaid", 139),
  )
  tab = open_bramstow()
  beat_each(tab, answers[..found])
  give_up(tab)
  expect tab.texts(css(".sheet h2")) == [heading]
  expect tally_in(tab) == [
    "{found} of 12 markers found",
    "{acres_lost} acres given away",
    "0 acres taken from neighbours",
  ]
}

// On a phone this button takes the place of "Close the circuit", so it gets the rest of a double
// tap.
test "one press of Walk it again doesn't erase a finished walk" {
  set_time_limit(90s)
  tab = open_bramstow()
  beat_each(tab, answers[..1])
  give_up(tab)
  tab.click("Walk it again")
  tab.click("Keep this walk")
  tab.reload()
  expect tab.texts(css(".tally dd")).first() == "1 of 12"
}

fn trace_in(tab: BrowserTab, year: Int, thing: Str) -> Text? {
  tab.type("Turn back the years", "{year}")
  tab.attribute(css(thing), "data-trace")
}

test "a beacon isn't a survey pillar before 1936, and the believable dates stay" {
  set_time_limit(120s)
  (start, first) = (feature_at(1489, 596), feature_at(1427, 802))
  (third, sixth) = (feature_at(1108, 1244), feature_at(548, 1069))
  tab = open_parish(7)
  give_up(tab)
  expect trace_in(tab, 1250, third) == "beacon" and trace_in(tab, 1935, third) == "beacon"
  expect trace_in(tab, 1950, third) == "trig_pillar"
  expect trace_in(tab, 1699, start) == "barrow" and trace_in(tab, 1950, start) == "pine_clump"
  expect trace_in(tab, 1266, first) == "mill" and trace_in(tab, 1267, first) == "millstone"
  expect trace_in(tab, 1749, sixth) == "ford" and trace_in(tab, 1750, sixth) == "road_bridge"
}

test "a pump and a gatepost wait for their centuries, and an inn of 1719 keeps its date" {
  set_time_limit(120s)
  (start, sixth, tenth) = (feature_at(1321, 1206), feature_at(575, 958), feature_at(1140, 617))
  tab = open_parish(15)
  give_up(tab)
  expect trace_in(tab, 1749, start) == "spring" and trace_in(tab, 1950, start) == "pump"
  expect trace_in(tab, 1499, tenth) == "hoar_stone" and trace_in(tab, 1950, tenth) == "gatepost"
  expect trace_in(tab, 1718, sixth) == "hollow_oak" and trace_in(tab, 1719, sixth) == "inn"
}

// She has beaten every marker of Bramstow, and is back beside the first.
const homecoming = saved_walk(2, List.filled_by(13, id => id))

// Taps whatever is at a point of the window.
fn tap_at(tab: BrowserTab, x: F64, y: F64) {
  tab.finger_down(css("html"), x, y)
  tab.finger_up()
}

// Stet drops a second tap that comes within half a second, but a slow phone spends longer than that
// on the ending's first frames. A step waits for those, so this returns just after it's drawn.
fn close_slowly(tab: BrowserTab) {
  tab.set_frame_rate(2)
  tab.tap("Close the circuit")
  tab.set_frame_rate(60)
}

test "a double tap on Close the circuit leaves her at the ending, and a later tap moves on" {
  set_time_limit(120s)
  tab = open_with("/?parish=2", walks: [homecoming], touch_screen: (390, 800))
  button = tab.bounding_box("Close the circuit")
  close_slowly(tab)
  tap_at(tab, button.x + 100.0, button.y + 2.0)
  expect tab.address() == "/?parish=2" and tab.is_visible("The bounds are truly beaten")
  expect tab.count(role(:dialog)) == 0
  wait(2s)
  tab.tap("Walk another parish")
  expect tab.address() != "/?parish=2" and tab.is_visible("Take back")
}

// The ending's controls may move, so this aims at them and not at the button that went before.
test "nothing on the ending takes a tap until it has been on the screen for a moment" {
  set_time_limit(180s)
  tab = open_with("/?parish=2", walks: [homecoming], touch_screen: each((390, 800), (1280, 800)))
  close_slowly(tab)
  (before, map) = (tab.screen(), tab.bounding_box(css(".true-bounds")))
  for control in tab.bounding_boxes(css("main button, main input")) {
    tap_at(tab, control.x + control.width / 2.0, control.y + control.height / 2.0)
    expect tab.screen() == before and tab.bounding_box(css(".true-bounds")) == map
  }
}

fn tally_in(tab: BrowserTab) -> List<Text> {
  figures = tab.texts(css(".tally dd"))
  List.filled_by(figures.size, index => "{figures[index]} {tab.texts(css(".tally dt"))[index]}")
}

test "a worn ending counts the holes that she read with no help, and gives their whole clauses" {
  set_time_limit(240s)
  tab = open_worn(2)
  for step, answer in answers {
    if step + 1 is 2 | 3 { tab.click("Ask the shepherd") }
    beat_each(tab, [answer])
  }

  visit(tab, "A pair of stumps, 293 yards north-east")
  tab.click("Close the circuit")
  expect tab.is_visible("The bounds are truly beaten")
    and tab.is_visible("You walked the worn copy.")
  expect tally_in(tab) == [
    "12 of 12 markers found",
    "4 of 5 holes read unaided",
    "0 acres given away",
    "0 acres taken from neighbours",
  ]
  expect tab.texts(css(".answers li:has(.was-hole) .words")) == [
    "1. The beacon", "3. The sheepfold", "6. The hollow oak", "8. The hoar stone", "11. The ford",
  ]
  expect tab.texts(css(".answers li:nth-child(8) .was-hole"))
    == ["Hole And on to the hoar stone on the salt way."]
  expect not tab.is_visible("Try a worn charter")
}

test "a hole isn't read if she never reached it, or beat the wrong thing" {
  set_time_limit(90s)
  tab = open_worn(2)
  if each(false, true) { beat_each(tab, ["Some stone steps, 149"]) }
  give_up(tab)
  expect tally_in(tab)[1] == "0 of 5 holes read unaided"
}

test "a guess that she takes back costs nothing, unless the shepherd has faulted it" {
  set_time_limit(120s)
  (asks, read_count) = each((false, 1), (true, 0))
  tab = open_worn(2)
  beat_each(tab, ["Some stone steps, 149"])
  if asks { tab.click("Ask the shepherd") }
  tab.click("Take back")
  beat_each(tab, answers[..1])
  give_up(tab)
  expect tally_in(tab)[..2] == ["1 of 12 markers found", "{read_count} of 5 holes read unaided"]
}

test "a worn copy that the mice have spared has no count of holes" {
  set_time_limit(90s)
  tab = open_worn(904)
  give_up(tab)
  expect tab.is_visible("You walked the worn copy.") and not tab.is_visible("holes read unaided")
}

test "a fair ending has no holes, and offers another parish's worn copy" {
  set_time_limit(90s)
  tab = open_bramstow()
  give_up(tab)
  expect tab.is_visible("You walked the fair copy.") and not tab.is_visible("holes read unaided")
  expect tab.count(css(".was-hole")) == 0
  tab.click("Try a worn charter")
  expect tab.address().ends_with("&copy=worn") and tab.address() != "/?parish=2&copy=worn"
  expect tab.count(css(".clauses .hole")) > 0
}

// She beat the iron pump and the orchard, when clause 1 still had a hole.
test "a walk that was saved before a hole went keeps its marks, and the ending doesn't count that hole" {
  set_time_limit(90s)
  tab = open_worn(2)
  text = `
    {"entries":[{"parish":9001,"edition":"worn","marks":[0,1,2],"help":[],"is_over":false,
    "track":[]}]}
    `
  tab.store(:local, "walks", text)
  tab.visit("/?parish=9001&copy=worn")
  expect tab.texts(css(".gloss"))[1..] == ["An iron pump", "An orchard"]
  expect tab.texts(css(".progress")) == ["Clause 3 of 14"]
  give_up(tab)
  expect tally_in(tab)[..2] == ["2 of 13 markers found", "0 of 3 holes read unaided"]
  expect tab.texts(css(".grant"))[0].ends_with(" has 142 acres.")
  expect tab.count(css(".was-hole")) == 3
}
