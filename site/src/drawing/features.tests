import test_tabs { BrowserTab, css }
import ../layout { feature_at }
import ../making/parish { Parish }
import ../pictures/shapes { Paint, Picture }
import ../playing { answers, give_up, open_bramstow, open_worn, visit }

with test_tabs

// Reads back the picture that's inside an element, shape by shape.
fn picture_in(tab: BrowserTab, holder: Str) -> Picture {
  List.filled_by(tab.count(css("{holder} .picture path")), index => {
    shape = css("{holder} .picture path:nth-child({index + 1})")
    paint = Paint.from_name(tab.attribute(shape, "class") else "") else panic("it's a paint")
    (paint, tab.attribute(shape, "d") else "")
  })
}

test "each marker on the map is drawn as what it has become" {
  set_time_limit(120s)
  tab = open_bramstow()
  for marker in Parish(2).bounds.features[..13] {
    expect picture_in(tab, feature_at(marker.at.x, marker.at.y)) == picture_of(marker.trace)
  }
}

test "a close look shows the thing as it is now, and the ending shows what it was too" {
  set_time_limit(120s)
  tab = open_bramstow()
  expect picture_in(tab, ".close-look") == picture_of(:twin_stumps)
  visit(tab, answers[0])
  expect picture_in(tab, ".close-look") == picture_of(:beacon)

  give_up(tab)
  second_row = ".answers li:nth-child(2)"
  expect picture_in(tab, "{second_row} .vignette:nth-child(1)") == picture_of(:willow)
  expect picture_in(tab, "{second_row} .vignette:nth-child(2)") == picture_of(:pollard)
}

test "turning back the years draws the old picture" {
  tab = open_bramstow()
  give_up(tab)
  tab.type("Turn back the years", "995")
  expect picture_in(tab, feature_at(914, 460)) == picture_of(:forked_oak)
  expect tab.count(css(".field-name")) == 0
}

test "the order of the map's elements goes by place, so it doesn't say which are the markers" {
  set_time_limit(120s)
  tab = open_worn(2)
  places = Parish(2).bounds.features.map(it => (it.at.y, it.at.x)).sorted()
  drawn = places.map(((y, x)) => feature_at(x, y))
  for index in 1..drawn.size {
    expect tab.count(css("{drawn[index - 1]} + {drawn[index]}")) == 1
  }
}
