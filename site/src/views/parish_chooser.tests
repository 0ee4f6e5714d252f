import test_tabs { css }
import ../playing { answers, beat_each, open_bramstow, open_worn }

with test_tabs

test "Go opens the copy that's chosen, and the choice starts at the one that's open" {
  set_time_limit(120s)
  tab = open_worn(2)
  beat_each(tab, answers[..1])
  tab.click("Parishes")
  expect tab.is_checked("Worn copy") and not tab.is_checked("Fair copy")
  tab.click("Fair copy")
  tab.type("Parish number", "2")
  tab.click("Go")
  expect tab.address() == "/?parish=2" and tab.is_visible("Clause 1 of 13")
  expect tab.count(css(".hole")) == 0

  tab.click("Parishes")
  expect tab.is_checked("Fair copy") and not tab.is_checked("Worn copy")
  tab.click("Worn copy")
  tab.type("Parish number", "2")
  tab.click("Go")
  expect tab.address() == "/?parish=2&copy=worn" and tab.is_visible("Clause 2 of 13")
  tab.back()
  expect tab.is_visible("Clause 1 of 13") and tab.count(css(".hole")) == 0
}

test "Pick one for me opens the copy that's chosen" {
  set_time_limit(90s)
  tab = if each(false, true) { open_worn(2) } else { open_bramstow() }
  choice = each("Fair copy", "Worn copy")
  tab.click("Parishes")
  tab.click(choice)
  tab.click("Pick one for me")
  expect tab.address().ends_with("&copy=worn") == (choice == "Worn copy")
  expect not tab.is_visible("The bounds of Bramstow")
}

test "the link is to the copy that's open, whichever is chosen" {
  tab = open_worn(2)
  tab.click("Parishes")
  tab.click("Fair copy")
  tab.click("Copy a link")
  expect (tab.copied() else "").ends_with("/?parish=2&copy=worn")
}

test "Parishes gives this parish's number, and says when a link to it is copied" {
  tab = open_bramstow()
  tab.click("Parishes")
  expect tab.has_text(css("dialog p"), "Bramstow is number 2 of 9,999.")
  expect not tab.is_visible("A link to Bramstow is copied.")
  tab.click("Copy a link")
  expect tab.is_visible("A link to Bramstow is copied.")
}
