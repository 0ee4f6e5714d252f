import test_tabs { BrowserTab, css, role }
import ../playing {
  Move, answers, beat_each, diary_in, give_up, has_ended, make, open_bramstow, open_with,
  saved_walk, start_afresh, wait_until_still,
}
import ../rules/point { Point }

with test_tabs

// She has beaten the iron basket, and stands beside the split pollard.
const midway = saved_walk(2, [0, 1], track: [Point { x: 1289, y: 792 }])

fn is_asking(tab: BrowserTab) -> Bool { tab.count(role(:dialog)) > 0 }

fn progress(tab: BrowserTab) -> List<Text> { tab.texts(css(".progress")) }

test "a question goes once another tab has changed its walk" {
  set_time_limit(120s)
  first = open_bramstow()
  give_up(first)
  first.click("Walk it again")
  second = open_bramstow()
  expect is_asking(first)
  second.click("Walk it again")
  second.click("Start again")
  beat_each(second, answers[..2])
  expect not is_asking(first)
  expect progress(first) == ["Clause 3 of 13"] and progress(second) == ["Clause 3 of 13"]

  first.click("Give up and see the bounds")
  expect is_asking(first)
  second.click("Take back")
  expect not is_asking(first)
  expect progress(first) == ["Clause 2 of 13"] and progress(second) == ["Clause 2 of 13"]
}

// A tab that's frozen, or only slow, hasn't heard of the other's moves by the time that she says
// yes.
test "a yes acts just if no other tab has changed that walk, whether or not this tab has heard" {
  set_time_limit(300s)
  move = Move.all[each(0..Move.all.size)]
  (was_over, is_heard) = (each(false, true), each(true, false))
  first = open_with("/?parish=2", walks: [midway])
  if was_over { give_up(first) }
  (question, yes) = if was_over {
    ("Walk it again", "Start again")
  } else {
    ("Give up and see the bounds", "Give up")
  }

  first.click(question)
  browser = if is_heard { "tab" } else { "another" }
  other = open_with("/?parish=2", walks: diary_in(first).entries, browser: browser)
  if move.changes_the_walk and was_over { start_afresh(other) }
  make(other, move)
  walks = other.stored(:local, "walks")
  if is_heard {
    expect is_asking(first) == not move.changes_the_walk
  } else {
    first.store(:local, "walks", walks, is_heard: false)
  }

  if is_asking(first) { first.click(yes) }
  expect not is_asking(first)
  if move.changes_the_walk {
    expect first.stored(:local, "walks") == walks
  } else {
    expect has_ended(first) == not was_over
  }
}

test "a question doesn't come back when the other tab undoes its move, and can be asked afresh" {
  set_time_limit(90s)
  first = open_with("/?parish=2", walks: [midway])
  first.click("Give up and see the bounds")
  other = open_bramstow()
  other.press("b")
  other.press("u")
  expect not is_asking(first) and progress(first) == ["Clause 2 of 13"]
  give_up(first)
  expect has_ended(first) and has_ended(other)
}

// The diary forgets a parish that she has only opened as soon as she opens another.
test "a question stays open over a walk that she hasn't begun, while another tab comes and goes" {
  set_time_limit(90s)
  first = open_bramstow()
  first.click("Give up and see the bounds")
  other = open_bramstow()
  for address in ["/?parish=3", "/?parish=2", "/?parish=3"] { other.visit(address) }
  first.click("Give up")
  expect has_ended(first)
}

test "a question goes when Back takes her to another walk" {
  set_time_limit(90s)
  tab = open_with("/?parish=2", walks: [midway])
  give_up(tab)
  tab.click("Try a worn charter")
  tab.click("Give up and see the bounds")
  expect is_asking(tab)
  tab.back()
  expect not is_asking(tab) and has_ended(tab)
}

test "she can give up while the shepherd leads her, even when nothing can be saved" {
  set_time_limit(90s)
  first = open_bramstow()
  _ = open_bramstow()
  first.set_storage_full(each(false, true))
  for _ in 0..2 { first.press("h") }
  first.click("Give up and see the bounds")
  wait_until_still(first)
  first.click("Give up")
  expect has_ended(first)
}
