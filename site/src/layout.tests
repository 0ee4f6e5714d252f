// What the page's tests share for checking where things are on the screen.
import test_tabs { BoundingBox, BrowserTab, css }

// The selector for what's drawn at a place on the map.
pub fn feature_at(x: Int, y: Int) -> Text { ".feature[transform='translate({x} {y})']" }

pub fn is_inside(inner: BoundingBox, outer: BoundingBox) -> Bool {
  outer.x <= inner.x
    and inner.x + inner.width <= outer.x + outer.width
    and outer.y <= inner.y
    and inner.y + inner.height <= outer.y + outer.height
}

// The walker, the banner, a close look and the sketch map are all on the stage, and none covers
// another. The sketch is in a corner, and nothing spills out of its slip or off the page.
pub fn expect_room_on_stage(tab: BrowserTab) {
  (stage, sketch) = (tab.bounding_box(css(".stage")), tab.bounding_box(css(".sketch")))
  slips = [tab.bounding_box(css(".banner")), tab.bounding_box(css(".close-look")), sketch]
  parts = slips[..] + [tab.bounding_box(css(".figure .picture"))]
  expect tab.count(css(".slip")) == slips.size
  for index, part in parts {
    expect is_inside(part, stage) and not parts[..index].any(other => other.overlaps(part))
  }

  expect stage.x + stage.width - sketch.x - sketch.width < 12.0
  expect min(sketch.y - stage.y, stage.y + stage.height - sketch.y - sketch.height) < 12.0
  for button in tab.bounding_boxes(css(".slip button")) {
    expect slips.any(slip => is_inside(button, slip))
  }

  expect not tab.overflows_horizontally(css("html"))
}
