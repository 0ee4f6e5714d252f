import test_tabs { BrowserTab, css }
import ../making/parish { Parish }
import ../playing { give_up, open_bramstow, open_parish }
import ../rules/point { Point }

with test_tabs

// In Bramstow, the ditch takes in the sheepfold and the mere, and the salt way the hoar stone, the
// apple tree and the thorn.
const ditch_stretches: List<Text> = [
  "M1492,802 L1511,542",
  "M1492,802 L1495,972",
  "M1495,972 L1536,1226",
]

const salt_way_stretches: List<Text> = ["M822,1342 L1074,1477", "M543,1229 L822,1342"]

fn drawn(tab: BrowserTab, layer: Str) -> Text { tab.attribute(css(".ways .{layer}"), "d") else "" }

// Whether some path data has a point at this place.
fn touches(path: Str, at: Point) -> Bool {
  path.replace("M", " ").replace("L", " ").replace("C", " ").words().list().has("{at.x},{at.y}")
}

// The path that each name is written along.
fn paths_named(tab: BrowserTab, name: Str) -> List<Text> {
  var paths = List<Text>()
  for number in 0..4 {
    for index in 0..12 {
      if tab.texts(css("textPath[href='#way-{number}-{index}']")) == [name] {
        paths.push(tab.attribute(css("#way-{number}-{index}"), "d") else "")
      }
    }
  }

  paths
}

test "the ditch and the salt way are each drawn in their own style along their own course" {
  tab = open_bramstow()
  for layer in ["ditch-bank", "ditch-slope", "ditch-bed"] {
    expect drawn(tab, layer) == ditch_stretches.join(" ")
  }

  for layer in ["path-verge", "path-tread"] {
    expect drawn(tab, layer) == salt_way_stretches.join(" ")
  }
}

test "water is drawn under what stands in a brook, and a lane under each stone bridge" {
  tab = open_bramstow()
  (water, lanes) = (drawn(tab, "brook"), drawn(tab, "lane"))
  for feature in Parish(2).bounds.features {
    expect touches(water, feature.at) == (feature.trace.was is :ford | :mill | :weir)
    expect touches(lanes, feature.at) == (feature.trace == :road_bridge)
  }

  expect ["brook-meadow", "brook-bank", "brook-glint"].all(layer => drawn(tab, layer) == water)
  expect ["lane-verge", "lane-edge"].all(layer => drawn(tab, layer) == lanes)
}

// The Hart's Bourne has the charter's ford, and the Sand Brook has a weir.
fn expect_names(tab: BrowserTab, ditch: Str, salt_way: Str, hart: Str, sand: Str) {
  expect paths_named(tab, ditch) == ditch_stretches
    and paths_named(tab, salt_way) == salt_way_stretches
  (ford, weir) = (Point { x: 663, y: 955 }, Point { x: 1383, y: 529 })
  (western, eastern) = (paths_named(tab, hart).join(" "), paths_named(tab, sand).join(" "))
  expect touches(western, ford) and not touches(western, weir)
  expect touches(eastern, weir) and not touches(eastern, ford)
  expect "{western} {eastern}" == drawn(tab, "brook")
}

test "each way's name is written along it, today and in the charter's year" {
  set_time_limit(120s)
  tab = open_bramstow()
  expect_names(tab, "Grim's Dyke", "Salter's Path", "Harborne", "Sambrook")
  give_up(tab)
  tab.type("Turn back the years", "995")
  expect_names(tab, "ditch", "salt way", "Hart's Bourne", "Sand Brook")
}

test "where the salt way runs along the ditch, their names are on either side" {
  set_time_limit(90s)
  tab = open_parish(1061)
  var drops = List<Int>()
  for number in 0..4 {
    for index in 0..12 {
      if tab.count(css("#way-{number}-{index}[d='M795,803 L885,720']")) == 1 {
        drops.push(tab.attribute(css("#way-{number}-{index} + text"), "dy")?.to_int() else 0)
      }
    }
  }

  expect drops.size == 2 and drops[0] < 0 and drops[1] > 0
}
