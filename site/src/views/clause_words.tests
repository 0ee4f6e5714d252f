import test_tabs { BrowserTab, css }
import ../playing {
  answers, beat_each, give_up, open_bramstow, open_parish, open_worn, wait_until_still,
}

with test_tabs

fn clauses(tab: BrowserTab) -> List<Text> { tab.texts(css(".clauses .words")) }

fn empty_holes(tab: BrowserTab) -> List<Int> {
  lines = clauses(tab)
  List.filled_by(lines.size, number => number).filter(it => lines[it].contains("[words lost]"))
}

fn banner(tab: BrowserTab) -> List<Text> { tab.texts(css(".banner [role=status] p")) }

fn in_sight(tab: BrowserTab) -> List<Text> { tab.texts(css(".look-around li")) }

fn mentions(tab: BrowserTab, name: Str) -> Int {
  tab.count(css("body *", showing: name))
    + tab.count(css("[aria-label*='{name}'], [aria-description*='{name}'], [title*='{name}']"))
}

// Has the shepherd lead her through this many clauses.
fn be_led(tab: BrowserTab, clause_count: Int) {
  for _ in 0..clause_count {
    tab.click("Ask the shepherd")
    tab.click("Have him lead")
    wait_until_still(tab)
    tab.click("Beat this mark")
  }
}

test "the clauses that run along a way give no heading, and the others do as they did" {
  set_time_limit(90s)
  expect clauses(open_bramstow())[1..] == [
    "Then east to the beacon.",
    "From there south-east to the great willow.",
    "Thence south-east to the sheepfold on the ditch.",
    "And on along the ditch to the rushy mere.",
    "Then south to the wolf pit.",
    "From there south-west to the hollow oak.",
    "Thence west to the heathen barrow.",
    "And on to the hoar stone on the salt way.",
    "Then along the salt way to the apple tree.",
    "From there along the salt way to the old thorn.",
    "Thence north-east to the ford on the Hart's Bourne.",
    "And on along the Hart's Bourne to the mill.",
    "And so north-east to the forked oak, where it began.",
  ]
}

test "the clause that the banner shows below a hole has lost its heading too" {
  set_time_limit(120s)
  tab = open_worn(2)
  beat_each(tab, answers[..2])
  expect banner(tab)
    == ["Thence south-east to [words lost].", "And on along the ditch to the rushy mere."]
}

test "a first clause loses its heading, while the list and the shepherd still help" {
  set_time_limit(90s)
  tab = open_parish(18)
  expect banner(tab) == ["Then along the ditch to the wolf pit."]
    and clauses(tab)[1] == banner(tab)[0]
  tab.click(css(".look-around summary"))
  expect in_sight(tab).has("Woolpit Piece on Grim's Dyke, 299 yards north")
  tab.click("Ask the shepherd")
  expect tab.texts(css(".advice")) == [
    "“A pit slumps into a dell. Woolpit was never about wool. The ditch is called Grim's Dyke now.”",
  ]
  tab.click("Have him lead")
  wait_until_still(tab)
  expect tab.texts(css(".close-look h2")) == ["Woolpit Piece"]
}

test "a hole in a clause along a way keeps its heading when it's filled, and at the ending" {
  set_time_limit(300s)
  whole = "Thence west along the ditch to the forked oak."
  tab = open_worn(3)
  be_led(tab, 10)
  expect banner(tab) == ["Thence west to [words lost].", "And on along the ditch to the beacon."]
  tab.click("Ask the shepherd")
  expect banner(tab) == [whole]
  expect clauses(tab)[11..13] == [whole, "And on along the ditch to the beacon."]
  give_up(tab)
  expect tab.texts(css(".whole-clause")).has(whole)
}

test "a heading that a hole needs is in the banner, and stays once the hole is filled" {
  set_time_limit(120s)
  next = "And on north along the ditch to the holy cross."
  tab = open_worn(62)
  be_led(tab, 2)
  expect banner(tab) == ["Thence to [words lost].", next]
  be_led(tab, 1)
  expect banner(tab) == [next] and clauses(tab)[4] == next
}

test "Bramstow's worn copy differs from its fair one only by its five holes" {
  set_time_limit(90s)
  (worn, fair) = (clauses(open_worn(2)), clauses(open_bramstow()))
  var expected = copy fair
  expected[1] = "Then east to [words lost]."
  expected[3] = "Thence south-east to [words lost]."
  expected[6] = "From there south-west to [words lost]."
  expected[8] = "And on to [words lost]."
  expected[11] = "Thence north-east to [words lost]."
  expect worn == expected and fair[3].contains("on the ditch")
}

test "she tries a guess at a hole by the next clause, and beating a mark doesn't fill it" {
  set_time_limit(120s)
  tab = open_worn(2)
  at_hole: List<Text> = ["Then east to [words lost].", "From there south-east to the great willow."]
  expect banner(tab) == at_hole
  beat_each(tab, ["Some stone steps, 149"])
  expect not in_sight(tab).is_empty()
  expect not in_sight(tab)
    .any(it => ["trailing", "pollard", "Withy"].any(word => it.contains(word)))
  tab.click("Take back")
  expect banner(tab) == at_hole
  beat_each(tab, answers[..1])
  expect in_sight(tab).has("A split pollard, 278 yards south-east")
  expect banner(tab) == at_hole[1..] and empty_holes(tab) == [1, 3, 6, 8, 11]
}

test "a faulted mark fills its hole for the rest of that walk, and no other hole" {
  set_time_limit(120s)
  tab = open_worn(2)
  beat_each(tab, ["Some stone steps, 149"])
  tab.click("Ask the shepherd")
  expect tab.has_text(css(".advice"), "You went wrong at clause 1.")
  expect clauses(tab)[1] == "Then east to the beacon."
  expect tab.texts(css(".later-hand")) == ["to the beacon."]
  tab.click("Take back")
  tab.reload()
  expect banner(tab) == ["Then east to the beacon."] and clauses(tab)[1] == banner(tab)[0]
  expect empty_holes(tab) == [3, 6, 8, 11]

  give_up(tab)
  tab.click("Walk it again")
  tab.click("Start again")
  expect empty_holes(tab) == [1, 3, 6, 8, 11]
}

test "advice fills just the hole that it's about, in the copy where it was given" {
  set_time_limit(120s)
  open_bramstow().click("Ask the shepherd")
  tab = open_worn(2)
  beat_each(tab, answers[..1])
  tab.click("Ask the shepherd")
  expect empty_holes(tab) == [1, 3, 6, 8, 11]
  beat_each(tab, answers[1..2])
  tab.click("Ask the shepherd")
  expect banner(tab) == ["Thence south-east to the sheepfold on the ditch."]
  expect empty_holes(tab) == [1, 6, 8, 11]
}

// No other clause of Bramstow names any of these.
test "no text that shows, and no label, says what a hole took until he helps with it" {
  set_time_limit(120s)
  tab = open_worn(2)
  tab.click("How to play")
  for name in ["beacon", "sheepfold", "hollow oak", "hoar stone", "the ford"] {
    expect not tab.screen().contains(name) and mentions(tab, name) == 0
  }

  tab.click("Take up the wand")
  tab.click("Ask the shepherd")
  expect mentions(tab, "beacon") > 0
}

test "the mice are said to have spared only a worn copy that has no holes" {
  set_time_limit(90s)
  spared = "The mice have spared this one."
  tab = open_worn(each(904, 6599, 7177, 7857))
  expect tab.is_visible(spared) and tab.count(css(".hole")) == 0
  for address in ["/?parish=904", "/?parish=7&copy=worn"] {
    tab.visit(address)
    expect not tab.is_visible(spared)
  }
}

test "every hole is the same size, and is read aloud without its brackets" {
  set_time_limit(90s)
  tab = open_worn(2)
  holes = tab.bounding_boxes(css(".clauses .hole"))
  expect holes.size == 5
  for hole in holes {
    expect (hole.width - holes[0].width).abs() < 0.1 and hole.height == holes[0].height
  }

  expect tab.texts(css(".banner .hole")) == ["[words lost]"]
  expect tab.texts(css(".banner .hole [aria-hidden=true]")) == ["[", "]"]
}

// A stone bridge, 161 yards north, isn't on the ditch's list of places, but is on its line.
test "there's no hole where the ditch is drawn through a wrong guess" {
  set_time_limit(90s)
  tab = open_worn(9001)
  expect empty_holes(tab) == [3, 10, 12]
  expect banner(tab) == ["Then along the ditch to the spring."]
}

// A split pollard, 145 yards east, stands in the Alder Brook.
test "there's no hole where a wrong guess stands in the brook that the next clause follows" {
  set_time_limit(90s)
  tab = open_worn(5661)
  expect empty_holes(tab) == [3, 8, 11]
  expect clauses(tab)[1] == "Then north-east to the mill on the Alder Brook."
}
