// What the page's tests share: ways to open a tab, to see what it has saved, and to play.
import json
import test_tabs { BrowserTab, becomes_true, css, open_blank_tab, open_tab, wait }
import ./rules/diary { Diary, Entry }
import ./rules/holes { Edition }
import ./rules/point { Point }

pub fn open_bramstow() -> BrowserTab { open_parish(2) }

pub fn open_parish(number: Int) -> BrowserTab { open_at("/?parish={number}") }

pub fn open_worn(number: Int) -> BrowserTab { open_at("/?parish={number}&copy=worn") }

fn open_at(address: Str) -> BrowserTab {
  tab = open_tab(address)
  if tab.is_visible("Take up the wand") { tab.click("Take up the wand") }
  tab.set_frame_rate(10)
  tab
}

// Opens the page for someone who has played before, and so is shown no welcome. Any `walks` replace
// those that the browser has, and a tab in another `browser` has storage of its own.
pub fn open_with(
  address: Str,
  walks: [Entry] = [],
  touch_screen: (Int, Int)? = none,
  browser: Str = "tab",
) -> BrowserTab {
  tab = open_blank_tab(browser: browser)
  if touch_screen is some((width, height)) {
    tab.add_touch_screen()
    tab.resize(width, height)
  }

  for name in ["welcomed", "told_of_holes"] { tab.store(:local, name, "true") }
  if not walks.is_empty() { store_walks(tab, walks) }
  tab.visit(address)
  tab.set_frame_rate(10)
  tab
}

// With no track, she stands beside the first marker.
pub fn saved_walk(
  parish: Int,
  marks: [Int],
  edition: Edition = :fair,
  track: [Point] = [],
) -> Entry {
  Entry { parish, edition, marks, help: [], is_over: false, track }
}

// Saves these as another tab would. A tab that's frozen or in the browser's cache doesn't hear.
pub fn store_walks(tab: BrowserTab, walks: [Entry], is_heard: Bool = true) {
  tab.store(:local, "walks", json.encode(Diary { entries: walks }), is_heard: is_heard)
}

pub fn diary_in(tab: BrowserTab) -> Diary {
  json.try_decode<Diary>(tab.stored(:local, "walks") else "") else panic("it's a diary")
}

// Goes to a parish by Parishes. With no `edition`, she leaves the choice of copy as it starts.
pub fn choose(tab: BrowserTab, parish: Int, edition: Edition? = none) {
  tab.click("Parishes")
  if edition is some(chosen) {
    tab.click(if chosen == :fair { "Fair copy" } else { "Worn copy" })
  }

  tab.type("Parish number", "{parish}")
  tab.click("Go")
}

pub fn whereabouts(tab: BrowserTab) -> Point {
  place = tab.attribute(css(".land"), "data-walker") else ""
  [x, y] = place.split(',').list().filter_map(it => it.to_int()) else panic("it's a pair")
  Point { x, y }
}

// Her marks, her track, her place and the help that she has had.
pub fn walk_shown(tab: BrowserTab) -> (Text?, Text?, Point, Bool) {
  (
    tab.attribute(css(".sketch .walked"), "points"),
    tab.attribute(css(".sketch .track"), "points"),
    whereabouts(tab),
    tab.is_visible("Have him lead"),
  )
}

pub fn wait_until_still(tab: BrowserTab) {
  expect becomes_true(30s, () => tab.count(css(".figure.walking")) == 0)
}

// What each of Bramstow's markers has become, from the second to the last.
pub const answers = [
  "An iron basket, 265 yards east",
  "A split pollard, 278 yards south-east",
  "Some tumbled stones on Grim's Dyke, 254 yards south-east",
  "A boggy hollow on Grim's Dyke, 257 yards south",
  "A dell of nettles, 239 yards south",
  "A broad stump, 138 yards south-west",
  "A clump of pines, 252 yards west",
  "An odd gatepost on Salter's Path, 167 yards west",
  "An orchard on Salter's Path, 286 yards north-west",
  "A white thicket on Salter's Path, 301 yards west",
  "A stone bridge on Harborne, 299 yards north-east",
  "A ruin by the water on Harborne, 295 yards north",
]

pub fn visit(tab: BrowserTab, directions: Str) {
  if not tab.is_visible(css(".look-around ul")) { tab.click(css(".look-around summary")) }
  tab.click(css(".look-around button", showing: directions))
  wait_until_still(tab)
}

pub fn beat_each(tab: BrowserTab, marks: [Str]) {
  for directions in marks {
    visit(tab, directions)
    tab.click("Beat this mark")
  }
}

pub fn give_up(tab: BrowserTab) {
  tab.click("Give up and see the bounds")
  tab.click("Give up")
}

pub fn has_ended(tab: BrowserTab) -> Bool { tab.count(css(".tally")) == 1 }

// Gives up first, if the walk isn't over.
pub fn start_afresh(tab: BrowserTab) {
  if not has_ended(tab) { give_up(tab) }
  tab.click("Walk it again")
  tab.click("Start again")
}

// All that she can do in a tab that has Bramstow's fair copy open.
pub table Move            | changes_the_walk: Bool {
  nothing                 | false
  move_in_another_parish  | false
  move_in_the_other_copy  | false
  step                    | true
  steer                   | true
  ask                     | true
  be_led                  | true
  beat                    | true
  take_back               | true
  give_up                 | true
  start_again             | true
  start_again_and_move_on | true
}

pub fn make(tab: BrowserTab, move: Move) {
  match move {
    :nothing => {}
    :move_in_another_parish | :move_in_the_other_copy => {
      tab.visit(if move == :move_in_another_parish { "/?parish=3" } else { "/?parish=2&copy=worn" })
      tab.press("h")
    }
    :step | :steer => {
      tab.key_down("down")
      wait(if move == :step { 300ms } else { 1s })
      tab.key_up("down")
    }
    :ask => tab.press("h")
    :be_led => for _ in 0..2 { tab.press("h") }
    :beat => tab.press("b")
    :take_back => tab.press("u")
    :give_up => give_up(tab)
    :start_again => start_afresh(tab)
    :start_again_and_move_on => {
      start_afresh(tab)
      tab.visit("/?parish=3")
    }
  }

  wait_until_still(tab)
}
