// Which walk an address opens: one that names a parish, a link that she copies, and the bare one.
import test_tabs { BrowserTab, css, open_tab }
import ../playing {
  Move, answers, beat_each, choose, diary_in, give_up, make, open_bramstow, open_parish, open_worn,
  walk_shown,
}

with test_tabs

type Return = link | chooser | back | forward | reload | new_tab | chosen_again | shown_again

// She leaves parish 2 for parish 3, in this tab or another, and then comes back.
fn leave_and_return(tab: BrowserTab, way: Return) {
  match way {
    :link | :chooser | :back => choose(tab, 3)
    :forward => tab.back()
    else => _ = open_parish(3)
  }

  expect diary_in(tab).entries.last()?.parish == 3
  match way {
    :link => tab.visit("/?parish=2")
    :chooser | :chosen_again => choose(tab, 2)
    :back => tab.back()
    :forward => tab.forward()
    :reload => tab.reload()
    :new_tab => _ = open_bramstow()
    // This is all that a page hears when Back brings it out of the browser's cache.
    :shown_again => tab.fire_event(css("html"), "pageshow")
  }
}

test "each parish has its own walk, and Back returns to the last" {
  set_time_limit(90s)
  tab = open_bramstow()
  beat_each(tab, answers[..1])
  tab.click("Parishes")
  tab.type("Parish number", "10000")
  expect tab.is_disabled("Go")
  tab.type("Parish number", "3")
  tab.click("Go")
  expect tab.is_visible("The bounds of Penley") and tab.is_disabled("Take back")
  expect tab.texts(css(".close-look h2")) == ["A deep hole"]
  tab.back()
  expect tab.is_visible("The bounds of Bramstow") and tab.is_visible("Clause 2 of 13")
}

test "an address that names no parish leads to one that does" {
  tab = open_tab("/?parish={each("0", "10000", "oak")}")
  expect ParishNumber.of(tab.address().strip_prefix("/?parish=")?.to_int() else 0) is not none
  expect tab.count(css(".clause")) == 1
}

test "a first visit gets a fair copy, unless its address names a parish" {
  tab = open_tab(each("/", "/?copy=worn"))
  expect tab.address().strip_prefix("/?parish=")?.to_int() is not none
}

test "the link that's copied names this parish" {
  tab = open_bramstow()
  tab.click("Parishes")
  tab.click("Copy a link")
  expect (tab.copied() else "").ends_with("/?parish=2")
}

test "the link that's copied, and the next parish, keep the worn copy" {
  set_time_limit(90s)
  tab = open_worn(2)
  tab.click("Parishes")
  tab.click("Copy a link")
  expect (tab.copied() else "").ends_with("/?parish=2&copy=worn")
  tab.click("Stay here")
  give_up(tab)
  tab.click("Walk another parish")
  expect tab.address().ends_with("&copy=worn") and tab.address() != "/?parish=2&copy=worn"
}

test "a walk is taken up where it was left, even from the bare address" {
  set_time_limit(90s)
  tab = open_bramstow()
  beat_each(tab, answers[..1])
  tab.click("Ask the shepherd")
  tab.visit("/")
  expect tab.address() == "/?parish=2"
  expect tab.is_visible("Clause 2 of 13") and tab.is_visible("Have him lead")
  expect tab.texts(css(".close-look h2")) == ["An iron basket"]
}

test "after Back, the bare address opens the walk that she went back to" {
  set_time_limit(90s)
  tab = open_bramstow()
  beat_each(tab, answers[..1])
  choose(tab, 3)
  tab.back()
  tab.visit("/")
  expect tab.address() == "/?parish=2" and tab.is_visible("Clause 2 of 13")
  expect tab.texts(css(".close-look h2")) == ["An iron basket"]
}

test "the bare address opens the copy that she last opened, though both have walks" {
  set_time_limit(120s)
  tab = open_worn(2)
  tab.click("Ask the shepherd")
  tab.visit("/?parish=2")
  tab.click("Ask the shepherd")
  for address in ["/?parish=2&copy=worn", "/?parish=2"] {
    tab.visit(address)
    tab.visit("/")
    expect tab.address() == address
  }
}

test "however she comes back to a parish, it becomes her latest and no walk changes" {
  set_time_limit(180s)
  way = Return.all[each(0..Return.all.size)]
  tab = open_parish(3)
  tab.click("Ask the shepherd")
  choose(tab, 2)
  for move in [Move.be_led, :beat] { make(tab, move) }
  (walks, shown) = (diary_in(tab).entries, walk_shown(tab))
  expect walks.map(it => it.parish) == [3, 2]

  leave_and_return(tab, way)
  expect diary_in(tab).entries == walks
  tab.visit("/")
  expect tab.address() == "/?parish=2" and walk_shown(tab) == shown
}
