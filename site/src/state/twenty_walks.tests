// What opening a parish does when the browser already has all the walks that it keeps.
import json
import test_tabs { BrowserTab, css, open_blank_tab, wait }
import ../making/parish { ParishNumber }
import ../rules/diary { Diary, Entry }
import ../rules/holes { Edition }
import ../rules/point { Point }

with test_tabs

type Beginning = mark | help | step | giving_up

fn walk_in(parish: Int, edition: Edition, begun_by: Beginning) -> Entry {
  opened = Entry { parish, edition, marks: [0], help: [], is_over: false, track: [] }
  match begun_by {
    :mark => Entry { ..opened, marks: [0, 1] }
    :help => Entry { ..opened, help: [:told] }
    :step => Entry { ..opened, track: [Point { x: 900, y: 900 }, Point { x: 901, y: 900 }] }
    :giving_up => Entry { ..opened, is_over: true }
  }
}

fn fair_walks(first: Int) -> List<Entry> {
  List.filled_by(20, index => walk_in(first + index, :fair, :mark))
}

fn tab_with(walks: [Entry]) -> BrowserTab {
  tab = open_blank_tab()
  for name in ["welcomed", "told_of_holes"] { tab.store(:local, name, "true") }
  tab.store(:local, "walks", json.encode(Diary { entries: walks }))
  tab
}

fn saved_in(tab: BrowserTab) -> List<Entry> {
  json.decode<Diary>(tab.stored(:local, "walks") else "").entries
}

fn open_by_address(tab: BrowserTab, parish: Int, edition: Edition) {
  tab.visit("/?parish={parish}&copy={edition.name}")
}

fn open_by_parishes(tab: BrowserTab, parish: Int, edition: Edition) {
  tab.click("Parishes")
  tab.click(if edition == :fair { "Fair copy" } else { "Worn copy" })
  tab.type("Parish number", "{parish}")
  tab.click("Go")
}

// What's open comes last, so that the bare address finds it.
fn expect_saved(tab: BrowserTab, walks: [Entry], parish: Int, edition: Edition) {
  var others = saved_in(tab)
  expect others.pop().map(latest => (latest.parish, latest.edition)) == (parish, edition)
  expect others == walks
}

test "opening parishes keeps all twenty walks, and one step drops just the oldest" {
  set_time_limit(120s)
  walks = fair_walks(1)
  tab = tab_with(walks)
  open_by_address(tab, 21, :fair)
  expect_saved(tab, walks, 21, :fair)
  open_by_parishes(tab, 22, :fair)
  expect_saved(tab, walks, 22, :fair)
  open_by_parishes(tab, 1, :worn)
  expect_saved(tab, walks, 1, :worn)

  tab.key_down("down")
  wait(100ms)
  tab.key_up("down")
  expect_saved(tab, walks[1..], 1, :worn)
}

// These are repeated to make up the twenty, so that they're often all alike.
type Pattern = List<(Edition, Beginning)> where 1 <= it.size <= 20

test "whatever the twenty walks are, opening either copy of another parish keeps them all" (
  pattern: Pattern,
  parish: ParishNumber,
  first_copy: Edition,
) {
  set_time_limit(180s)
  walks = List.filled_by(20, index => {
    (edition, begun_by) = pattern[index % pattern.size]
    walk_in((parish + index) % 9999 + 1, edition, begun_by)
  })

  tab = tab_with(walks)
  open_by_address(tab, parish, first_copy)
  expect_saved(tab, walks, parish, first_copy)
  second_copy = if first_copy == :fair { Edition.worn } else { :fair }
  open_by_parishes(tab, parish, second_copy)
  expect_saved(tab, walks, parish, second_copy)
  tab.back()
  expect_saved(tab, walks, parish, first_copy)
  tab.reload()
  expect_saved(tab, walks, parish, first_copy)
}

test "going back to a tab whose walk has been crowded out drops no other" {
  set_time_limit(120s)
  (tab, newer) = (tab_with(fair_walks(1)), fair_walks(2))
  open_by_address(tab, 1, :fair)
  tab.store(:local, "walks", json.encode(Diary { entries: newer }))
  if each(true, false) {
    open_by_parishes(tab, 1, :fair)
  } else {
    // This is all that a page hears when Back brings it out of the browser's cache.
    tab.fire_event(css("html"), "pageshow")
  }

  expect_saved(tab, newer, 1, :fair)
  expect tab.texts(css(".gloss")).size == 2

  // Her next move makes it twenty again.
  tab.press("h")
  expect_saved(tab, newer[1..], 1, :fair)
}
