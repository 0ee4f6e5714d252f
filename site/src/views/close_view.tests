import test_tabs { BrowserTab, becomes_true, css }
import ../layout { feature_at }
import ../making/parish { Parish }
import ../playing { beat_each, open_parish, open_with, saved_walk, wait_until_still }

with test_tabs

fn is_faded(tab: BrowserTab, thing: Str) -> Bool {
  expect tab.count(css(thing)) == 1
  tab.count(css("{thing}.faded")) == 1
}

test "a bridge that's a yard out of sight is faded, until a mark brings it into sight" {
  set_time_limit(90s)
  (footbridge, stone_bridge) = (feature_at(1718, 866), feature_at(1728, 1025))
  tab = open_parish(689)
  expect not is_faded(tab, footbridge) and is_faded(tab, stone_bridge)
  beat_each(tab, ["A footbridge on Barbourne, 252 yards east"])
  expect not is_faded(tab, footbridge) and not is_faded(tab, stone_bridge)
  tab.click("Take back")
  expect not is_faded(tab, footbridge) and is_faded(tab, stone_bridge)
}

test "stumps that are inches out of sight are faded, and can still be looked at and beaten" {
  set_time_limit(90s)
  (hollock_acre, pillar) = (feature_at(755, 1808), feature_at(1116, 1333))
  (tree, stumps) = (feature_at(733, 1021), feature_at(792, 1651))
  tab = open_parish(157)
  expect not is_faded(tab, hollock_acre) and is_faded(tab, pillar)
  beat_each(tab, ["An orchard"])
  expect tab.texts(css(".clause")) == ["From there to the forked oak."]
  expect not is_faded(tab, tree) and is_faded(tab, stumps)
  expect tab.texts(css(".faded .field-name")).has("Hollock Acre")

  tab.key_down("down")
  expect becomes_true(5s, () => tab.texts(css(".close-look h2")) == ["A pair of stumps"])
  tab.key_up("down")
  wait_until_still(tab)
  expect tab.texts(css(".remark")) == ["This is out of sight of your last mark."]
  tab.click("Beat this mark")
  expect tab.texts(css(".gloss")).last() == "A pair of stumps" and not is_faded(tab, stumps)
}

// The marks are the start, the right answer, other markers, other landmarks and modern things.
test "what's in full colour is just what's listed as in sight, and her last mark" {
  set_time_limit(180s)
  turn = each(0..12)
  number = 1 + turn * 907
  features = Parish(number).bounds.features
  mark = turn * turn % features.size
  tab = open_with("/?parish={number}", walks: [saved_walk(number, [0, mark])])
  tab.click(css(".look-around summary"))
  listed = tab.texts(css(".look-around li"))

  from = features[mark].at
  near = features.filter(it => (it.at.x - from.x).pow(2) + (it.at.y - from.y).pow(2) <= 330 * 330)
  expect tab.count(css(".feature:not(.faded)")) == near.size and listed.size == near.size - 1
  expect tab.count(css(".feature")) == features.size
  for thing in near {
    yards = " {from.distance_to(thing.at).to_fixed(0)} yards "
    expect not is_faded(tab, feature_at(thing.at.x, thing.at.y))
    expect thing.at == from
      or listed.any(it => it.starts_with(thing.title()) and it.contains(yards))
  }
}

// What comes later in a drawing is on top.
test "the haze and the ring lie under every thing, so they can't cut one in two" {
  tab = open_parish(689)
  expect tab.count(css(".haze")) == 1 and tab.count(css(".sight")) == 1
  expect tab.count(css(".haze ~ .sight ~ .feature")) == Parish(689).bounds.features.size
}
