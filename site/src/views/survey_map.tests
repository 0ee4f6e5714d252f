import test_tabs { BrowserTab, css, wait }
import ../layout { is_inside }
import ../playing { give_up, open_bramstow, open_with }

with test_tabs

fn ending_on(screen: (Int, Int), parish: Int) -> BrowserTab {
  tab = open_with("/?parish={parish}", touch_screen: screen)
  give_up(tab)
  wait(1s)
  tab
}

// In type of 11.5 pixels, one line is 13 high, and a second adds 10.5.
fn expect_readable_names(tab: BrowserTab) {
  names = tab.bounding_boxes(css(".true-name"))
  lines = tab.texts(css(".true-name")).map(it => max(it.words().list().size - 1, 1))
  for number, name in names { expect name.height >= 13.0 + 10.5 * F64(lines[number] - 1) }
}

test "on a phone, each of Bramstow's markers can be read" {
  set_time_limit(90s)
  expect_readable_names(ending_on((390, 800), 2))
}

test "on a phone, no button covers the hollow oak's name" {
  set_time_limit(90s)
  tab = ending_on((390, 800), 2)
  oak = tab.bounding_boxes(css(".true-name"))[6]
  expect not tab.bounding_boxes(css("button")).any(button => button.overlaps(oak))
}

test "a phone shows the markers' numbers, and their names too once she zooms in" {
  set_time_limit(90s)
  tab = ending_on((390, 800), 2)
  expect tab.texts(css(".true-name")).join(" ") == "✠ 1 2 3 4 5 6 7 8 9 10 11 12"
  tab.tap("Zoom in")
  wait(1s)
  expect tab.texts(css(".true-name"))[6] == "6 hollow oak"
  expect_readable_names(tab)
}

// These are a phone, a small one, one on its side, a tablet and a narrow desktop.
test "on any screen, every marker's label is readable, in view and clear of all else" {
  set_time_limit(180s)
  screen = each((390, 800), (320, 568), (844, 390), (768, 1024), (1080, 800))
  tab = ending_on(screen, each(2, 6, 599))
  expect_readable_names(tab)
  (frame, names) = (tab.bounding_box(css(".survey-frame")), tab.bounding_boxes(css(".true-name")))
  for number, name in names {
    expect is_inside(name, frame) and not names[..number].any(other => other.overlaps(name))
  }

  // A button that's off the map can't hide a name in any parish, at any zoom.
  others = [frame] + tab.bounding_boxes(css(".key li, .centuries"))
  for button in tab.bounding_boxes(css(".survey button")) {
    expect not others.any(other => other.overlaps(button))
  }
}

// The slider's label, and each name that's written along a way.
fn names_in(tab: BrowserTab, year: Int) -> (List<Text>, List<Text>) {
  tab.type("Turn back the years", "{year}")
  var names = List<Text>()
  for name in tab.texts(css(".way-name")).sorted() {
    if not names.has(name) { names.push(name) }
  }

  (tab.texts(css(".centuries b")), names)
}

test "the slider runs from the charter's year to today, and the ways are renamed in 1500" {
  set_time_limit(90s)
  tab = open_bramstow()
  give_up(tab)
  expect ["min", "max"].filter_map(it => tab.attribute("Turn back the years", it))
    == ["995", "2027"]
  expect tab.texts(css(".centuries b")) == ["Today"]
  expect names_in(tab, 1499) == (["1499"], ["Hart's Bourne", "Sand Brook", "ditch", "salt way"])
  expect names_in(tab, 1500) == (["1500"], ["Grim's Dyke", "Harborne", "Salter's Path", "Sambrook"])
}
