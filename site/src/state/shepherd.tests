import test_tabs { css }
import ../playing { answers, beat_each, give_up, open_bramstow, open_parish, wait_until_still }
import ../rules/clause { Clause }

test "he advises and then leads, and the reckoning remembers both" with test_tabs {
  set_time_limit(90s)
  tab = open_bramstow()
  tab.click("Ask the shepherd")
  expect tab.has_text(css(".advice"), "watchfires")
  tab.click("Have him lead")
  wait_until_still(tab)
  tab.click("Beat this mark")
  expect tab.count(css(".advice")) == 0

  tab.click("Ask the shepherd")
  beat_each(tab, answers[1..3])
  give_up(tab)
  expect tab.texts(css(".outcome"))[..3]
    == ["The shepherd led you to it", "Found, with advice", "Found"]
}

test "he names the first wrong mark, but only when he's asked" with test_tabs {
  set_time_limit(90s)
  tab = open_bramstow()
  beat_each(tab, [answers[0], "A pylon", "Some stone steps"])
  expect tab.count(css(".advice")) == 0
  tab.click("Ask the shepherd")
  expect tab.has_text(css(".advice"), "You went wrong at clause 2.")
  tab.click("Take back")
  expect tab.has_text(css(".advice"), "You went wrong at clause 2.")
  tab.click("Take back")
  expect tab.has_text(css(".advice"), "pollards")
}

test "having found fault with one mark, he says nothing of the next until he's asked"
    with test_tabs {
  set_time_limit(120s)
  tab = open_bramstow()
  beat_each(tab, ["A pylon"])
  tab.click("Ask the shepherd")
  expect tab.has_text(css(".advice"), "You went wrong at clause 1.")
  tab.click("Take back")
  beat_each(tab, ["Some stone steps, 149"])
  expect tab.count(css(".advice")) == 0

  // Nor does he remember it when she starts again.
  give_up(tab)
  tab.click("Walk it again")
  tab.click("Start again")
  beat_each(tab, ["A pylon"])
  expect tab.count(css(".advice")) == 0
}

test "he can lead her all the way round another parish, and home" with test_tabs {
  set_time_limit(300s)
  tab = open_parish(9999)
  for step in 0..14 {
    expect tab.is_visible("Clause {step + 1} of 14")
    tab.press("h")
    tab.press("h")
    wait_until_still(tab)
    tab.press("b")
  }

  expect tab.texts(css(".tally dd")) == ["13 of 13", "0", "0"]
  expect tab.texts(css(".outcome")) == List.filled(13, "The shepherd led you to it")
}

test "he knows what a brook is called now" {
  expect advice_on(Clause { kind: :ford, via: :on(:brook(:hart)) })
    .ends_with("The Hart's Bourne is called Harborne now.")
}
