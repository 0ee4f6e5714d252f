import test_tabs { css, wait }
import ../playing { answers, beat_each, open_bramstow, open_parish }

with test_tabs

// The iron basket and the pollard are the answers, and are listed like anything else.
test "what's in sight of the last mark is listed round the compass, nearest first" {
  tab = open_bramstow()
  tab.click(css(".look-around summary"))
  expect tab.texts(css(".look-around li")) == [
    "Some stone steps, 320 yards north",
    "A ruin by the water on Sambrook, 324 yards north-east",
    "Some stone steps, 149 yards east",
    "An iron basket, 265 yards east",
    "A pylon, 116 yards south-east",
    "A ruin by the water on Harborne, 293 yards south-west",
    "A tall house on Harborne, 192 yards west",
    "Turnip Close, 278 yards west",
  ]

  beat_each(tab, answers[..1])
  expect tab.texts(css(".look-around li")) == [
    "A ruin by the water on Sambrook, 275 yards north",
    "A fence in the stream on Sambrook, 226 yards east",
    "A split pollard, 278 yards south-east",
    "Shiffold Close, 193 yards south",
    "A pylon, 170 yards west",
    "A pair of stumps, 265 yards west",
    "Some stone steps, 142 yards north-west",
  ]
}

// The mound is the marker, and the hump is a pillbox.
test "a marker doesn't win a tie" {
  tab = open_parish(599)
  tab.click(css(".look-around summary"))
  expect tab.texts(css(".look-around li")).filter(it => it.ends_with("260 yards west"))
    == ["A low hump, 260 yards west", "A green mound on Grim's Dyke, 260 yards west"]
}

// Either brook's name could be in the clause.
test "what stands where two brooks meet is on both" {
  tab = open_parish(31)
  tab.click(css(".look-around summary"))
  expect tab.is_visible("A fence in the stream on Wimborne and on Cornbrook, 174 yards north")
}

test "opening the list under a long charter brings it into view" {
  set_time_limit(90s)
  tab = open_parish(599)
  tab.click(css(".look-around summary"))
  wait(1s)
  expect tab.is_visible("A boggy hollow, 257 yards north")
  for entry in tab.bounding_boxes(css(".look-around li")) {
    expect 0.0 <= entry.y and entry.y + entry.height <= 800.0
  }
}
