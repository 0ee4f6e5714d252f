import test_tabs { BrowserTab, css, role }
import ../playing { answers, beat_each, give_up, open_bramstow }

with test_tabs

fn is_asking(tab: BrowserTab) -> Bool { tab.count(role(:dialog)) > 0 }

fn progress(tab: BrowserTab) -> List<Text> { tab.texts(css(".progress")) }

test "a question goes once another tab has changed its walk" {
  set_time_limit(120s)
  first = open_bramstow()
  give_up(first)
  first.click("Walk it again")
  second = open_bramstow()
  expect is_asking(first)
  second.click("Walk it again")
  second.click("Start again")
  beat_each(second, answers[..2])
  expect not is_asking(first)
  expect progress(first) == ["Clause 3 of 13"] and progress(second) == ["Clause 3 of 13"]

  first.click("Give up and see the bounds")
  expect is_asking(first)
  second.click("Take back")
  expect not is_asking(first)
  expect progress(first) == ["Clause 2 of 13"] and progress(second) == ["Clause 2 of 13"]
}
