// What's saved of a walk, and then how old and damaged saves open. Those are written out as text,
// since that's what is in people's browsers. twenty_walks.tests has more on a full diary.
import test_tabs { css, open_blank_tab }
import ../playing {
  answers, beat_each, give_up, open_bramstow, open_worn, wait_until_still, whereabouts,
}
import ../rules/point { Point }

with test_tabs

test "a finished walk stays finished, until she walks it again or moves on" {
  set_time_limit(90s)
  tab = open_bramstow()
  beat_each(tab, answers[..1])
  give_up(tab)
  tab.reload()
  tab.click("Walk it again")
  tab.click("Start again")
  expect tab.is_visible("Clause 1 of 13")
  expect tab.texts(css(".close-look h2")) == ["A pair of stumps"]
  give_up(tab)
  tab.click("Walk another parish")
  expect tab.address() != "/?parish=2" and tab.is_disabled("Take back")
}

test "looking through twenty other parishes doesn't cost her the one walk that she has begun" {
  set_time_limit(180s)
  tab = open_bramstow()
  beat_each(tab, answers[..1])
  for other in 3..23 { tab.visit("/?parish={other}") }
  tab.visit("/?parish=2")
  expect tab.texts(css(".progress")) == ["Clause 2 of 13"]
}

test "when nothing more can be saved, she's told and can still walk on" {
  set_time_limit(90s)
  tab = open_bramstow()
  tab.set_storage_full(true)
  beat_each(tab, answers[..2])
  tab.hide()
  tab.show()
  expect tab.has_text(css("[role=alert]"), "couldn't be saved")
  expect tab.texts(css(".progress")) == ["Clause 3 of 13"]
}

test "a walk that an earlier version saved in the last parish opens where it was left" {
  set_time_limit(90s)
  tab = open_bramstow()
  text = `
    {"entries":[{"parish":9999,"marks":[0,1,2],"help":["shown","unaided","told"],"is_over":false,
    "track":[{"x":1434,"y":918},{"x":1505,"y":1174},{"x":1475,"y":1343}]}]}
    `
  tab.store(:local, "walks", text)
  tab.visit("/?parish=9999")
  expect tab.is_visible("The bounds of Marcote Abbas")
  expect tab.is_visible("as King Eadred granted them in the year 950")
  expect tab.texts(css(".clause")) == ["Thence along the Beaver Bourne to the mill."]
  expect tab.texts(css(".gloss")) == ["Watchfire Close", "A gravel shallow", "Some black stakes"]
  expect tab.attribute(css(".overlay .walked"), "points") == "1474,906 1545,1162 1515,1331"
  expect whereabouts(tab) == Point { x: 1475, y: 1343 } and tab.is_visible("Have him lead")
  give_up(tab)
  expect tab.texts(css(".outcome"))[..3] == ["The shepherd led you to it", "Found", "Not reached"]
}

test "a walk that was saved with the old wording carries on with the new, to the same score" {
  set_time_limit(300s)
  tab = open_bramstow()
  text = `{"entries":[{"parish":2,"marks":[0,1,2,3],"help":[],"is_over":false,"track":[]}]}`
  tab.store(:local, "walks", text)
  tab.visit("/?parish=2")
  tab.set_frame_rate(10)
  expect tab.is_visible("Clause 4 of 13")
  expect tab.texts(css(".clause")) == ["And on along the ditch to the rushy mere."]
  beat_each(tab, answers[3..])
  tab.click("Go to the start")
  wait_until_still(tab)
  tab.click("Close the circuit")
  expect tab.texts(css(".tally dd")) == ["12 of 12", "0", "0"]
  expect tab.is_visible("The parish of Bramstow has 146 acres.")
}

test "a walk from before there were worn copies is a fair one, and the worn walk leaves it alone" {
  set_time_limit(180s)
  tab = open_worn(3)
  text = `
    {"entries":[{"parish":2,"marks":[0,1],"help":[],"is_over":false,"track":[{"x":1119,"y":572}]}]}
    `
  tab.store(:local, "walks", text)
  tab.visit("/?parish=2&copy=worn")
  expect tab.is_visible("Clause 1 of 13")
  beat_each(tab, answers[..2])
  tab.visit("/")
  expect tab.address() == "/?parish=2&copy=worn" and tab.is_visible("Clause 3 of 13")
  for address in ["/?parish=2", "/?parish=2&copy=torn"] {
    tab.visit(address)
    expect tab.is_visible("Clause 2 of 13") and tab.count(css(".hole")) == 0
  }

  tab.visit("/?parish=2&copy=worn")
  give_up(tab)
  tab.click("Walk it again")
  tab.click("Start again")
  expect tab.is_visible("Clause 1 of 13")
  tab.visit("/?parish=2")
  expect tab.is_visible("Clause 2 of 13") and whereabouts(tab) == Point { x: 1119, y: 572 }
}

test "a saved walk that has been tampered with is mended" {
  tab = open_blank_tab()
  text = `
    {"entries":[{"parish":2,"marks":[7,7,-1,9000],"help":[],"is_over":false,
    "track":[{"x":9000000000000,"y":0}]}]}
    `
  tab.store(:local, "walks", text)
  tab.visit("/?parish=2")
  expect tab.attribute(css(".overlay .walked"), "points") == "914,460 1241,1486"
  expect whereabouts(tab).x == 874
}

test "saved text that isn't a diary is passed over without an alert, and saving goes on" {
  set_time_limit(90s)
  tab = open_bramstow()
  tab.store(:local, "walks", "not a walk", is_heard: false)
  tab.visit("/?parish=2")
  expect tab.is_visible("Clause 1 of 13") and tab.texts(css("[role=alert]")).join("") == ""
  beat_each(tab, answers[..1])
  tab.reload()
  expect tab.is_visible("Clause 2 of 13")
}
