// What opening a parish does when the browser already has all the walks that it keeps.
import test_tabs { BrowserTab, css, wait }
import ../making/parish { ParishNumber }
import ../playing { choose, diary_in, open_with, saved_walk, store_walks }
import ../rules/diary { Entry }
import ../rules/holes { Edition }
import ../rules/point { Point }

with test_tabs

type Beginning = mark | help | step | giving_up

fn walk_in(parish: Int, edition: Edition, begun_by: Beginning) -> Entry {
  opened = saved_walk(parish, [0], edition: edition)
  match begun_by {
    :mark => Entry { ..opened, marks: [0, 1] }
    :help => Entry { ..opened, help: [:told] }
    :step => Entry { ..opened, track: [Point { x: 900, y: 900 }, Point { x: 901, y: 900 }] }
    :giving_up => Entry { ..opened, is_over: true }
  }
}

fn fair_walks(first: Int) -> List<Entry> {
  List.filled_by(20, index => walk_in(first + index, :fair, :mark))
}

// What's open comes last, so that the bare address finds it.
fn expect_saved(tab: BrowserTab, walks: [Entry], parish: Int, edition: Edition) {
  var others = diary_in(tab).entries
  expect others.pop().map(latest => (latest.parish, latest.edition)) == (parish, edition)
  expect others == walks
}

test "opening parishes keeps all twenty walks, and one step drops just the oldest" {
  set_time_limit(120s)
  walks = fair_walks(1)
  tab = open_with("/?parish=21&copy=fair", walks: walks)
  expect_saved(tab, walks, 21, :fair)
  choose(tab, 22, edition: :fair)
  expect_saved(tab, walks, 22, :fair)
  choose(tab, 1, edition: :worn)
  expect_saved(tab, walks, 1, :worn)

  tab.set_frame_rate(60)
  tab.key_down("down")
  wait(100ms)
  tab.key_up("down")
  expect_saved(tab, walks[1..], 1, :worn)
}

// These are repeated to make up the twenty, so that they're often all alike.
type Pattern = List<(Edition, Beginning)> where 1 <= it.size <= 20

test "whatever the twenty walks are, opening either copy of another parish keeps them all" (
  pattern: Pattern,
  parish: ParishNumber,
  first_copy: Edition,
) {
  set_time_limit(180s)
  walks = List.filled_by(20, index => {
    (edition, begun_by) = pattern[index % pattern.size]
    walk_in((parish + index) % 9999 + 1, edition, begun_by)
  })

  tab = open_with("/?parish={parish}&copy={first_copy.name}", walks: walks)
  expect_saved(tab, walks, parish, first_copy)
  second_copy = if first_copy == :fair { Edition.worn } else { :fair }
  choose(tab, parish, edition: second_copy)
  expect_saved(tab, walks, parish, second_copy)
  tab.back()
  expect_saved(tab, walks, parish, first_copy)
  tab.reload()
  expect_saved(tab, walks, parish, first_copy)
}

test "going back to a tab whose walk has been crowded out drops no other" {
  set_time_limit(120s)
  (tab, newer) = (open_with("/?parish=1&copy=fair", walks: fair_walks(1)), fair_walks(2))
  store_walks(tab, newer)
  if each(true, false) {
    choose(tab, 1, edition: :fair)
  } else {
    // This is all that a page hears when Back brings it out of the browser's cache.
    tab.fire_event(css("html"), "pageshow")
  }

  expect_saved(tab, newer, 1, :fair)
  expect tab.texts(css(".gloss")).size == 2

  // Her next move makes it twenty again.
  tab.press("h")
  expect_saved(tab, newer[1..], 1, :fair)
}
