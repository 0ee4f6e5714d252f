// What the page's tests share.
import test_tabs { BrowserTab, becomes_true, css, open_tab }
import ./rules/point { Point }

pub fn open_bramstow() -> BrowserTab {
  tab = open_tab("/?parish=2")
  tab.set_frame_rate(10)
  tab
}

// Where the walker is, going by how far the land has slid.
pub fn whereabouts(tab: BrowserTab) -> Point {
  style = tab.attribute(css(".land"), "style") else panic("the land has a style")
  shares = (style.cut_text("translate:").1 else "").split('%').list()[..2]
  yards = shares.map(share => (share.trim().to_float() else panic("{style}")) * -20.4)
  Point.nearest_to(yards[0], yards[1])
}

pub fn wait_until_still(tab: BrowserTab) {
  expect becomes_true(30s, () => tab.count(css(".figure.walking")) == 0)
}
