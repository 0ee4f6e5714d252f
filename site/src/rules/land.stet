// The land as the charter's scribe saw it.
import ./point { Point }

pub table Kind | words: Str       | needs_water: Bool {
  hollow_oak   | "hollow oak"     | false
  forked_oak   | "forked oak"     | false
  thorn        | "old thorn"      | false
  apple_tree   | "apple tree"     | false
  willow       | "great willow"   | false
  hoar_stone   | "hoar stone"     | false
  cross        | "holy cross"     | false
  barrow       | "heathen barrow" | false
  spring       | "spring"         | false
  mere         | "rushy mere"     | false
  fold         | "sheepfold"      | false
  wolf_pit     | "wolf pit"       | false
  beacon       | "beacon"         | false
  ford         | "ford"           | true
  mill         | "mill"           | true
  weir         | "fish weir"      | true
}

// Each name has worn down as real ones did. They all begin differently, so that a worn name can
// only be taken for its own brook.
pub table Brook | old_name: Str   | new_name: Str {
  alder         | "Alder Brook"   | "Arlebrook"
  beaver        | "Beaver Bourne" | "Barbourne"
  crane         | "Crane Brook"   | "Cornbrook"
  foul          | "Foul Brook"    | "Fulbrook"
  hart          | "Hart's Bourne" | "Harborne"
  otter         | "Otter Stream"  | "Ottery"
  reed          | "Reed Bourne"   | "Redburn"
  sand          | "Sand Brook"    | "Sambrook"
  winter        | "Winter Bourne" | "Wimborne"
}

pub type Course = ditch | salt_way | brook(Brook)

pub fn Course.old_name(self) -> Str {
  match self {
    :ditch => "ditch"
    :salt_way => "salt way"
    :brook(brook) => brook.old_name
  }
}

pub fn Course.new_name(self) -> Str {
  match self {
    :ditch => "Grim's Dyke"
    :salt_way => "Salter's Path"
    :brook(brook) => brook.new_name
  }
}

pub data Landmark { at: Point, kind: Kind }

// Something that can be followed, and the places that it passes through in order.
pub data Way { course: Course, through: List<Point> }

pub data Land { landmarks: List<Landmark>, ways: List<Way> }

test "a brook's new name begins like its own old name, and like no other" (
  one: Brook,
  other: Brook,
) {
  expect (one.new_name[0] == other.old_name[0]) == (one == other)
}
