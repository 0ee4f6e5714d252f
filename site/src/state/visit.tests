import test_tabs { BrowserTab, css, open_blank_tab, open_tab, wait }
import ../playing {
  Move, answers, beat_each, choose, diary_in, give_up, make, open_bramstow, open_parish, open_with,
  open_worn, saved_walk, store_walks, wait_until_still, whereabouts,
}
import ../rules/point { Point }

with test_tabs

test "a walk is taken up where it was left, even from the bare address" {
  set_time_limit(90s)
  tab = open_bramstow()
  beat_each(tab, answers[..1])
  tab.click("Ask the shepherd")
  tab.visit("/")
  expect tab.address() == "/?parish=2"
  expect tab.is_visible("Clause 2 of 13") and tab.is_visible("Have him lead")
  expect tab.texts(css(".close-look h2")) == ["An iron basket"]
}

test "each parish has its own walk, and Back returns to the last" {
  set_time_limit(90s)
  tab = open_bramstow()
  beat_each(tab, answers[..1])
  tab.click("Parishes")
  tab.type("Parish number", "10000")
  expect tab.is_disabled("Go")
  tab.type("Parish number", "3")
  tab.click("Go")
  expect tab.is_visible("The bounds of Penley") and tab.is_disabled("Take back")
  expect tab.texts(css(".close-look h2")) == ["A deep hole"]
  tab.back()
  expect tab.is_visible("The bounds of Bramstow") and tab.is_visible("Clause 2 of 13")
}

test "a finished walk stays finished, until she walks it again or moves on" {
  set_time_limit(90s)
  tab = open_bramstow()
  beat_each(tab, answers[..1])
  give_up(tab)
  tab.reload()
  tab.click("Walk it again")
  tab.click("Start again")
  expect tab.is_visible("Clause 1 of 13")
  expect tab.texts(css(".close-look h2")) == ["A pair of stumps"]
  give_up(tab)
  tab.click("Walk another parish")
  expect tab.address() != "/?parish=2" and tab.is_disabled("Take back")
}

test "a second tab keeps up with the first, and doesn't undo it" {
  set_time_limit(90s)
  (one, other) = (open_bramstow(), open_bramstow())
  beat_each(one, answers[..1])
  other.press("left")
  wait(1s)
  one.reload()
  expect one.is_visible("Clause 2 of 13") and other.is_visible("Clause 2 of 13")
}

test "two tabs that are walking in different parishes keep both walks" {
  set_time_limit(90s)
  (one, other) = (open_bramstow(), open_parish(3))
  other.key_down("left")
  beat_each(one, answers[..1])
  other.key_up("left")
  other.click("Ask the shepherd")
  one.reload()
  other.reload()
  expect one.is_visible("Clause 2 of 13") and one.is_visible("Ask the shepherd")
  expect other.is_disabled("Take back") and other.is_visible("Have him lead")
}

test "an address that names no parish leads to one that does" {
  tab = open_tab("/?parish={each("0", "10000", "oak")}")
  expect ParishNumber.of(tab.address().strip_prefix("/?parish=")?.to_int() else 0) is not none
  expect tab.count(css(".clause")) == 1
}

test "a saved walk that has been tampered with is mended" {
  tab = open_blank_tab()
  text = `
    {"entries":[{"parish":2,"marks":[7,7,-1,9000],"help":[],"is_over":false,
    "track":[{"x":9000000000000,"y":0}]}]}
    `
  tab.store(:local, "walks", text)
  tab.visit("/?parish=2")
  expect tab.attribute(css(".overlay .walked"), "points") == "914,460 1241,1486"
  expect whereabouts(tab).x == 874
}

test "saved text that isn't a diary is passed over without an alert, and saving goes on" {
  set_time_limit(90s)
  tab = open_bramstow()
  tab.store(:local, "walks", "not a walk", is_heard: false)
  tab.visit("/?parish=2")
  expect tab.is_visible("Clause 1 of 13") and tab.texts(css("[role=alert]")).join("") == ""
  beat_each(tab, answers[..1])
  tab.reload()
  expect tab.is_visible("Clause 2 of 13")
}

test "the link that's copied names this parish" {
  tab = open_bramstow()
  tab.click("Parishes")
  tab.click("Copy a link")
  expect (tab.copied() else "").ends_with("/?parish=2")
}

// The text is written out, since this is what's already in people's browsers.
test "a walk that an earlier version saved in the last parish opens where it was left" {
  set_time_limit(90s)
  tab = open_bramstow()
  text = `
    {"entries":[{"parish":9999,"marks":[0,1,2],"help":["shown","unaided","told"],"is_over":false,
    "track":[{"x":1434,"y":918},{"x":1505,"y":1174},{"x":1475,"y":1343}]}]}
    `
  tab.store(:local, "walks", text)
  tab.visit("/?parish=9999")
  expect tab.is_visible("The bounds of Marcote Abbas")
  expect tab.is_visible("as King Eadred granted them in the year 950")
  expect tab.texts(css(".clause")) == ["Thence along the Beaver Bourne to the mill."]
  expect tab.texts(css(".gloss")) == ["Watchfire Close", "A gravel shallow", "Some black stakes"]
  expect tab.attribute(css(".overlay .walked"), "points") == "1474,906 1545,1162 1515,1331"
  expect whereabouts(tab) == Point { x: 1475, y: 1343 } and tab.is_visible("Have him lead")
  give_up(tab)
  expect tab.texts(css(".outcome"))[..3] == ["The shepherd led you to it", "Found", "Not reached"]
}

test "a walk that was saved with the old wording carries on with the new, to the same score" {
  set_time_limit(300s)
  tab = open_bramstow()
  text = `{"entries":[{"parish":2,"marks":[0,1,2,3],"help":[],"is_over":false,"track":[]}]}`
  tab.store(:local, "walks", text)
  tab.visit("/?parish=2")
  tab.set_frame_rate(10)
  expect tab.is_visible("Clause 4 of 13")
  expect tab.texts(css(".clause")) == ["And on along the ditch to the rushy mere."]
  beat_each(tab, answers[3..])
  tab.click("Go to the start")
  wait_until_still(tab)
  tab.click("Close the circuit")
  expect tab.texts(css(".tally dd")) == ["12 of 12", "0", "0"]
  expect tab.is_visible("The parish of Bramstow has 146 acres.")
}

test "looking through twenty other parishes doesn't cost her the one walk that she has begun" {
  set_time_limit(180s)
  tab = open_bramstow()
  beat_each(tab, answers[..1])
  for other in 3..23 { tab.visit("/?parish={other}") }
  tab.visit("/?parish=2")
  expect tab.texts(css(".progress")) == ["Clause 2 of 13"]
}

test "a second tab doesn't undo the steps that she took in the first" {
  set_time_limit(90s)
  (one, other) = (open_bramstow(), open_bramstow())
  one.key_down("down")
  wait(3s)
  one.key_up("down")
  reached = whereabouts(one)
  other.click("Ask the shepherd")
  expect reached.y > 850 and whereabouts(one) == reached
}

// Opens Bramstow in another browser, which has its own storage.
fn open_elsewhere() -> BrowserTab { open_with("/?parish=2", browser: "another") }

// Her marks, her track, her place and the help that she has had.
fn walk_shown(tab: BrowserTab) -> (Text?, Text?, Point, Bool) {
  (
    tab.attribute(css(".sketch .walked"), "points"),
    tab.attribute(css(".sketch .track"), "points"),
    whereabouts(tab),
    tab.is_visible("Have him lead"),
  )
}

// Each move is made in the first tab in one run, and in the second in the other.
test "moves that are shared between two tabs make the same walk as they would in one" {
  set_time_limit(180s)
  first_turn = each(0, 1)
  (tabs, alone) = ([open_bramstow(), open_bramstow()], open_elsewhere())
  for turn, move in [Move.steer, :be_led, :beat, :ask, :steer, :take_back, :steer, :steer] {
    make(tabs[(first_turn + turn) % 2], move)
    make(alone, move)
    expect walk_shown(tabs[0]) == walk_shown(tabs[1])
    expect walk_shown(tabs[0]) == walk_shown(alone)
  }
}

test "each move does just what it would have, though the tab has missed a save in another parish" {
  set_time_limit(120s)
  move = each(Move.steer, Move.ask, Move.be_led, Move.beat, Move.take_back)
  (tab, alone) = (open_bramstow(), open_elsewhere())
  for either in [tab, alone] {
    for earlier in [Move.be_led, :beat, :be_led] { make(either, earlier) }
  }

  var missed = diary_in(tab)
  missed.keep(saved_walk(3, [0, 1]))
  store_walks(tab, missed.entries, is_heard: false)
  for either in [tab, alone] { make(either, move) }
  expect walk_shown(tab) == walk_shown(alone)
  expect diary_in(tab).entry_for(2, :fair) == diary_in(alone).entry_for(2, :fair)
  expect diary_in(tab).entry_for(3, :fair) == missed.entry_for(3, :fair)
}

test "a save in another parish doesn't stop her, or pull her back, while she's walking" {
  set_time_limit(90s)
  (one, other) = (open_bramstow(), open_parish(3))
  one.key_down("down")
  wait(1s)
  other.click("Ask the shepherd")
  wait(1s)
  expect whereabouts(one).y > 472 + 270
}

// A phone freezes the tabs that aren't showing.
test "a tab that slept through another's moves doesn't undo them" {
  set_time_limit(90s)
  (tab, other) = (open_bramstow(), open_elsewhere())
  beat_each(other, answers[..2])
  tab.hide()
  store_walks(tab, diary_in(other).entries, is_heard: false)
  tab.show()
  tab.press("h")
  tab.reload()
  expect tab.texts(css(".progress")) == ["Clause 3 of 13"]
}

test "a tab that missed a save in another parish doesn't lose its own next move" {
  set_time_limit(90s)
  (tab, other) = (open_bramstow(), open_elsewhere())
  beat_each(tab, answers[..1])
  store_walks(other, diary_in(tab).entries)
  choose(other, 3)
  other.press("h")
  store_walks(tab, diary_in(other).entries, is_heard: false)
  tab.press("u")
  expect tab.texts(css(".progress")) == ["Clause 1 of 13"]
  expect diary_in(tab).entries.map(it => (it.parish, it.marks.size)) == [(3, 1), (2, 1)]
}

test "when nothing more can be saved, she's told and can still walk on" {
  set_time_limit(90s)
  tab = open_bramstow()
  tab.set_storage_full(true)
  beat_each(tab, answers[..2])
  tab.hide()
  tab.show()
  expect tab.has_text(css("[role=alert]"), "couldn't be saved")
  expect tab.texts(css(".progress")) == ["Clause 3 of 13"]
}

test "after Back, the bare address opens the walk that she went back to" {
  set_time_limit(90s)
  tab = open_bramstow()
  beat_each(tab, answers[..1])
  choose(tab, 3)
  tab.back()
  tab.visit("/")
  expect tab.address() == "/?parish=2" and tab.is_visible("Clause 2 of 13")
  expect tab.texts(css(".close-look h2")) == ["An iron basket"]
}

type Return = link | chooser | back | forward | reload | new_tab | chosen_again | shown_again

// She leaves parish 2 for parish 3, in this tab or another, and then comes back.
fn leave_and_return(tab: BrowserTab, way: Return) {
  match way {
    :link | :chooser | :back => choose(tab, 3)
    :forward => tab.back()
    else => _ = open_parish(3)
  }

  expect diary_in(tab).entries.last()?.parish == 3
  match way {
    :link => tab.visit("/?parish=2")
    :chooser | :chosen_again => choose(tab, 2)
    :back => tab.back()
    :forward => tab.forward()
    :reload => tab.reload()
    :new_tab => _ = open_bramstow()
    // This is all that a page hears when Back brings it out of the browser's cache.
    :shown_again => tab.fire_event(css("html"), "pageshow")
  }
}

test "however she comes back to a parish, it becomes her latest and no walk changes" {
  set_time_limit(180s)
  way = Return.all[each(0..Return.all.size)]
  tab = open_parish(3)
  tab.click("Ask the shepherd")
  choose(tab, 2)
  for move in [Move.be_led, :beat] { make(tab, move) }
  (walks, shown) = (diary_in(tab).entries, walk_shown(tab))
  expect walks.map(it => it.parish) == [3, 2]

  leave_and_return(tab, way)
  expect diary_in(tab).entries == walks
  tab.visit("/")
  expect tab.address() == "/?parish=2" and walk_shown(tab) == shown
}

test "setting off in one tab makes its parish the latest, and a tab that only wakes doesn't" {
  set_time_limit(90s)
  (one, other) = (open_bramstow(), open_bramstow())
  one.click("Ask the shepherd")
  other.hide()
  _ = open_parish(3)
  other.show()
  expect diary_in(one).entries.last()?.parish == 3
  one.key_down("down")
  wait(1s)
  one.close()
  other.visit("/")
  expect other.address() == "/?parish=2"
}

test "a page that comes out of the browser's cache doesn't undo the moves that it missed" {
  set_time_limit(90s)
  (tab, other) = (open_bramstow(), open_elsewhere())
  beat_each(other, answers[..1])
  walks = diary_in(other).entries
  choose(other, 3)
  store_walks(tab, diary_in(other).entries, is_heard: false)
  tab.fire_event(css("html"), "pageshow")
  expect diary_in(tab).entries == walks and tab.is_visible("Clause 2 of 13")
}

test "a walk from before there were worn copies is a fair one, and the worn walk leaves it alone" {
  set_time_limit(180s)
  tab = open_worn(3)
  text = `
    {"entries":[{"parish":2,"marks":[0,1],"help":[],"is_over":false,"track":[{"x":1119,"y":572}]}]}
    `
  tab.store(:local, "walks", text)
  tab.visit("/?parish=2&copy=worn")
  expect tab.is_visible("Clause 1 of 13")
  beat_each(tab, answers[..2])
  tab.visit("/")
  expect tab.address() == "/?parish=2&copy=worn" and tab.is_visible("Clause 3 of 13")
  for address in ["/?parish=2", "/?parish=2&copy=torn"] {
    tab.visit(address)
    expect tab.is_visible("Clause 2 of 13") and tab.count(css(".hole")) == 0
  }

  tab.visit("/?parish=2&copy=worn")
  give_up(tab)
  tab.click("Walk it again")
  tab.click("Start again")
  expect tab.is_visible("Clause 1 of 13")
  tab.visit("/?parish=2")
  expect tab.is_visible("Clause 2 of 13") and whereabouts(tab) == Point { x: 1119, y: 572 }
}

test "two tabs share a walk only in the same copy" {
  set_time_limit(120s)
  (fair, worn, also_worn) = (open_bramstow(), open_worn(2), open_worn(2))
  fair.key_down("down")
  beat_each(worn, answers[..1])
  fair.key_up("down")
  fair.click("Ask the shepherd")
  walks = [walk_shown(fair), walk_shown(worn)]
  expect walk_shown(also_worn) == walks[1]
  expect fair.is_visible("Clause 1 of 13") and fair.is_visible("Have him lead")
  expect worn.is_visible("Clause 2 of 13") and worn.is_visible("Ask the shepherd")
  fair.reload()
  worn.reload()
  expect [walk_shown(fair), walk_shown(worn)] == walks
}

test "the bare address opens the copy that she last opened, though both have walks" {
  set_time_limit(120s)
  tab = open_worn(2)
  tab.click("Ask the shepherd")
  tab.visit("/?parish=2")
  tab.click("Ask the shepherd")
  for address in ["/?parish=2&copy=worn", "/?parish=2"] {
    tab.visit(address)
    tab.visit("/")
    expect tab.address() == address
  }
}

test "a first visit gets a fair copy, unless its address names a parish" {
  tab = open_tab(each("/", "/?copy=worn"))
  expect tab.address().strip_prefix("/?parish=")?.to_int() is not none
}

test "the link that's copied, and the next parish, keep the worn copy" {
  set_time_limit(90s)
  tab = open_worn(2)
  tab.click("Parishes")
  tab.click("Copy a link")
  expect (tab.copied() else "").ends_with("/?parish=2&copy=worn")
  tab.click("Stay here")
  give_up(tab)
  tab.click("Walk another parish")
  expect tab.address().ends_with("&copy=worn") and tab.address() != "/?parish=2&copy=worn"
}
