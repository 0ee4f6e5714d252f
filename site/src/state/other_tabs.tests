// Tabs that share a walk, tabs in different walks, and then tabs that have missed some news.
import test_tabs { BrowserTab, css, wait }
import ../playing {
  Move, answers, beat_each, choose, diary_in, give_up, has_ended, make, open_bramstow, open_parish,
  open_with, open_worn, saved_walk, store_walks, walk_shown, whereabouts,
}

with test_tabs

// Opens Bramstow in another browser, which has its own storage.
fn open_elsewhere() -> BrowserTab { open_with("/?parish=2", browser: "another") }

// Elsewhere she starts Bramstow's walk again and leaves for parish 3, before this tab can hear.
fn rub_out(tab: BrowserTab) {
  other = open_with("/?parish=2", walks: diary_in(tab).entries, browser: "another")
  make(other, :start_again_and_move_on)
  store_walks(tab, diary_in(other).entries, is_heard: false)
}

test "a second tab keeps up with the first, and doesn't undo it" {
  set_time_limit(90s)
  (one, other) = (open_bramstow(), open_bramstow())
  beat_each(one, answers[..1])
  other.press("left")
  wait(1s)
  one.reload()
  expect one.is_visible("Clause 2 of 13") and other.is_visible("Clause 2 of 13")
}

test "a second tab doesn't undo the steps that she took in the first" {
  set_time_limit(90s)
  (one, other) = (open_bramstow(), open_bramstow())
  one.key_down("down")
  wait(3s)
  one.key_up("down")
  reached = whereabouts(one)
  other.click("Ask the shepherd")
  expect reached.y > 850 and whereabouts(one) == reached
}

// Each move is made in the first tab in one run, and in the second in the other.
test "moves that are shared between two tabs make the same walk as they would in one" {
  set_time_limit(180s)
  first_turn = each(0, 1)
  (tabs, alone) = ([open_bramstow(), open_bramstow()], open_elsewhere())
  for turn, move in [Move.steer, :be_led, :beat, :ask, :steer, :take_back, :steer, :steer] {
    make(tabs[(first_turn + turn) % 2], move)
    make(alone, move)
    expect walk_shown(tabs[0]) == walk_shown(tabs[1])
    expect walk_shown(tabs[0]) == walk_shown(alone)
  }
}

test "two tabs share a walk only in the same copy" {
  set_time_limit(120s)
  (fair, worn, also_worn) = (open_bramstow(), open_worn(2), open_worn(2))
  fair.key_down("down")
  beat_each(worn, answers[..1])
  fair.key_up("down")
  fair.click("Ask the shepherd")
  walks = [walk_shown(fair), walk_shown(worn)]
  expect walk_shown(also_worn) == walks[1]
  expect fair.is_visible("Clause 1 of 13") and fair.is_visible("Have him lead")
  expect worn.is_visible("Clause 2 of 13") and worn.is_visible("Ask the shepherd")
  fair.reload()
  worn.reload()
  expect [walk_shown(fair), walk_shown(worn)] == walks
}

test "two tabs that are walking in different parishes keep both walks" {
  set_time_limit(90s)
  (one, other) = (open_bramstow(), open_parish(3))
  other.key_down("left")
  beat_each(one, answers[..1])
  other.key_up("left")
  other.click("Ask the shepherd")
  one.reload()
  other.reload()
  expect one.is_visible("Clause 2 of 13") and one.is_visible("Ask the shepherd")
  expect other.is_disabled("Take back") and other.is_visible("Have him lead")
}

test "a save in another parish doesn't stop her, or pull her back, while she's walking" {
  set_time_limit(90s)
  (one, other) = (open_bramstow(), open_parish(3))
  one.key_down("down")
  wait(1s)
  other.click("Ask the shepherd")
  wait(1s)
  expect whereabouts(one).y > 472 + 270
}

test "setting off in one tab makes its parish the latest, and a tab that only wakes doesn't" {
  set_time_limit(90s)
  (one, other) = (open_bramstow(), open_bramstow())
  one.click("Ask the shepherd")
  other.hide()
  _ = open_parish(3)
  other.show()
  expect diary_in(one).entries.last()?.parish == 3
  one.key_down("down")
  wait(1s)
  one.close()
  other.visit("/")
  expect other.address() == "/?parish=2"
}

// A phone freezes the tabs that aren't showing.
test "a tab that slept through another's moves doesn't undo them" {
  set_time_limit(90s)
  (tab, other) = (open_bramstow(), open_elsewhere())
  beat_each(other, answers[..2])
  tab.hide()
  store_walks(tab, diary_in(other).entries, is_heard: false)
  tab.show()
  tab.press("h")
  tab.reload()
  expect tab.texts(css(".progress")) == ["Clause 3 of 13"]
}

test "a page that comes out of the browser's cache doesn't undo the moves that it missed" {
  set_time_limit(90s)
  (tab, other) = (open_bramstow(), open_elsewhere())
  beat_each(other, answers[..1])
  walks = diary_in(other).entries
  choose(other, 3)
  store_walks(tab, diary_in(other).entries, is_heard: false)
  tab.fire_event(css("html"), "pageshow")
  expect diary_in(tab).entries == walks and tab.is_visible("Clause 2 of 13")
}

test "a tab that missed a save in another parish doesn't lose its own next move" {
  set_time_limit(90s)
  (tab, other) = (open_bramstow(), open_elsewhere())
  beat_each(tab, answers[..1])
  store_walks(other, diary_in(tab).entries)
  choose(other, 3)
  other.press("h")
  store_walks(tab, diary_in(other).entries, is_heard: false)
  tab.press("u")
  expect tab.texts(css(".progress")) == ["Clause 1 of 13"]
  expect diary_in(tab).entries.map(it => (it.parish, it.marks.size)) == [(3, 1), (2, 1)]
}

test "each move does just what it would have, though the tab has missed a save in another parish" {
  set_time_limit(120s)
  move = each(Move.steer, Move.ask, Move.be_led, Move.beat, Move.take_back)
  (tab, alone) = (open_bramstow(), open_elsewhere())
  for either in [tab, alone] {
    for earlier in [Move.be_led, :beat, :be_led] { make(either, earlier) }
  }

  var missed = diary_in(tab)
  missed.keep(saved_walk(3, [0, 1]))
  store_walks(tab, missed.entries, is_heard: false)
  for either in [tab, alone] { make(either, move) }
  expect walk_shown(tab) == walk_shown(alone)
  expect diary_in(tab).entry_for(2, :fair) == diary_in(alone).entry_for(2, :fair)
  expect diary_in(tab).entry_for(3, :fair) == missed.entry_for(3, :fair)
}

test "a walk that another tab has rubbed out stays on the screen, and counts as changed just once" {
  set_time_limit(90s)
  tab = open_with("/?parish=2", walks: [saved_walk(2, [0, 1])])
  tab.click("Give up and see the bounds")
  rub_out(tab)
  tab.click("Give up")
  expect tab.is_visible("Clause 2 of 13") and diary_in(tab).entry_for(2, :fair) is none

  tab.click("Give up and see the bounds")
  store_walks(tab, [saved_walk(3, [0, 1])])
  tab.click("Give up")
  expect has_ended(tab) and diary_in(tab).entry_for(2, :fair)?.marks == [0, 1]
}

test "going back to a walk that has been rubbed out saves it again, which isn't another tab's doing" {
  set_time_limit(90s)
  tab = open_with("/?parish=2", walks: [saved_walk(2, [0, 1])])
  rub_out(tab)
  tab.fire_event(css("html"), "pageshow")
  expect diary_in(tab).entry_for(2, :fair)?.marks == [0, 1]
  give_up(tab)
  expect has_ended(tab)
}
