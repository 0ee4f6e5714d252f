import json
import ./bounds { square_bounds }

type FeatureId = Int where 0 <= it <= 5
type Move = beat(FeatureId) | take_back | ask(Help) | give_up

test "any walk is the same after it's replayed" (moves: List<Move>) {
  var played = fresh_walk(square_bounds())
  for move in moves {
    match move {
      :beat(id) => played.beat(id)
      :take_back => played.take_back()
      :ask(given) => played.accept_help(played.step(), given)
      :give_up => played.give_up()
    }
  }

  entry = Entry {
    parish: 1,
    marks: played.marks,
    help: played.help,
    is_over: played.is_over,
    track: [],
  }

  expect entry.replay(square_bounds()) == played
}

test "the diary keeps the twenty parishes that were walked last" {
  var kept = Diary {}
  for parish in List.filled_by(20, index => index + 1) + [1, 21] {
    kept.keep(Entry { parish, marks: [0, 1], help: [], is_over: false, track: [] })
  }

  expect kept.entries.size == 20
    and kept.entry_for(2, :fair) is none
    and kept.entry_for(1, :fair) is not none

  // Of those that she goes on to open, only the last is noted.
  walks = copy kept.entries
  for parish in 30..60 {
    opened = Entry { parish, marks: [0], help: [], is_over: false, track: [] }
    kept.keep(opened)
    expect kept.entries == walks + [opened]
  }
}

test "a parish's two copies are separate walks, and both count among the twenty" {
  var kept = Diary {}
  fair = Entry { parish: 1, marks: [0, 1], help: [], is_over: false, track: [] }
  worn = Entry { ..fair, edition: :worn, marks: [0, 2] }
  for parish in 1..=10 {
    kept.keep(Entry { ..fair, parish })
    kept.keep(Entry { ..worn, parish })
  }

  expect kept.entry_for(1, :fair) == fair and kept.entry_for(1, :worn) == worn
  kept.reopen(Entry { ..fair, marks: [0] })
  expect kept.entries.last() == fair and kept.entries.size == 20
  kept.keep(Entry { ..fair, parish: 11 })
  expect kept.entry_for(1, :fair) == fair and kept.entry_for(1, :worn) is none
}

test "a walk that she starts again and leaves is rubbed out, and one that's crowded out isn't" {
  var kept = Diary {}
  walk = Entry { parish: 1, marks: [0, 1], help: [], is_over: false, track: [] }
  for parish in 1..=21 { kept.keep(Entry { ..walk, parish }) }
  expect kept.entry_for(1, :fair) is none and not kept.has_rubbed_out(walk)

  for parish in [2, 30] { kept.keep(Entry { ..walk, parish, marks: [0] }) }
  expect kept.has_rubbed_out(Entry { ..walk, parish: 2 })
  expect not kept.has_rubbed_out(Entry { ..walk, parish: 3 })
  expect not kept.has_rubbed_out(Entry { ..walk, parish: 31, marks: [0] })
}

test "a walk that was saved before there were worn copies is a fair one" {
  kept = json.decode<Diary>(
    `{"entries":[{"parish":2,"marks":[0,1],"help":[],"is_over":false,"track":[]}]}`
  )
  expect kept.entry_for(2, :fair)?.marks == [0, 1] and kept.entry_for(2, :worn) is none
}

test "a mark, a question, a step or giving up begins a walk" {
  start = Point { x: 5, y: 5 }
  opened = Entry { parish: 1, marks: [0], help: [:unaided], is_over: false, track: [start, start] }
  expect not opened.is_begun()
  expect Entry { ..opened, marks: [0, 1] }.is_begun()
  expect Entry { ..opened, help: [:told] }.is_begun()
  expect Entry { ..opened, track: [start, start.moved(1, 0), start] }.is_begun()
  expect Entry { ..opened, is_over: true }.is_begun()
}
