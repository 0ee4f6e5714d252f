import test_tabs { BrowserTab, becomes_true, css }
import ../playing { beat_each, open_parish, wait_until_still }

with test_tabs

fn is_faded(tab: BrowserTab, place: Str) -> Bool {
  thing = ".feature[transform='translate({place})']"
  expect tab.count(css(thing)) == 1
  tab.count(css("{thing}.faded")) == 1
}

test "a bridge that's a yard out of sight is faded, until a mark brings it into sight" {
  set_time_limit(90s)
  (footbridge, stone_bridge) = ("1718 866", "1728 1025")
  tab = open_parish(689)
  expect not is_faded(tab, footbridge) and is_faded(tab, stone_bridge)
  beat_each(tab, ["A footbridge on Barbourne, 252 yards east"])
  expect not is_faded(tab, footbridge) and not is_faded(tab, stone_bridge)
  tab.click("Take back")
  expect not is_faded(tab, footbridge) and is_faded(tab, stone_bridge)
}

test "stumps that are inches out of sight are faded, and can still be looked at and beaten" {
  set_time_limit(90s)
  (hollock_acre, pillar, tree, stumps) = ("755 1808", "1116 1333", "733 1021", "792 1651")
  tab = open_parish(157)
  expect not is_faded(tab, hollock_acre) and is_faded(tab, pillar)
  beat_each(tab, ["An orchard"])
  expect tab.texts(css(".clause")) == ["From there to the forked oak."]
  expect not is_faded(tab, tree) and is_faded(tab, stumps)
  expect tab.texts(css(".faded .field-name")).has("Hollock Acre")

  tab.key_down("down")
  expect becomes_true(5s, () => tab.texts(css(".close-look h2")) == ["A pair of stumps"])
  tab.key_up("down")
  wait_until_still(tab)
  expect tab.texts(css(".remark")) == ["This is out of sight of your last mark."]
  tab.click("Beat this mark")
  expect tab.texts(css(".gloss")).last() == "A pair of stumps" and not is_faded(tab, stumps)
}
