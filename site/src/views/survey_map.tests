import test_tabs { BrowserTab, css, open_blank_tab, wait }
import ../playing { give_up }

with test_tabs

fn open_ending(parish: Int, width: Int, height: Int) -> BrowserTab {
  tab = open_blank_tab()
  tab.add_touch_screen()
  tab.resize(width, height)
  tab.store(:local, "welcomed", "true")
  tab.visit("/?parish={parish}")
  give_up(tab)
  wait(1s)
  tab
}

// A line of type is a little taller than its size, so 13 pixels means type of about 11.
fn expect_readable_names(tab: BrowserTab) {
  names = tab.bounding_boxes(css(".true-name"))
  lines = tab.texts(css(".true-name")).map(it => max(it.words().list().size - 1, 1))
  for number, name in names { expect name.height >= 13.0 * F64(lines[number]) }
}

test "on a phone, each of Bramstow's markers can be read" {
  set_time_limit(90s)
  expect_readable_names(open_ending(2, 390, 800))
}

test "on a phone, no button covers the hollow oak's name" {
  set_time_limit(90s)
  tab = open_ending(2, 390, 800)
  oak = tab.bounding_boxes(css(".true-name"))[6]
  expect not tab.bounding_boxes(css("button")).any(button => button.overlaps(oak))
}
