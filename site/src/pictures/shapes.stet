// A picture is a list of painted shapes, from back to front. It's about 60 yards across, and the
// place that it stands for is at the origin.
import math { tau }

// Each paint is a class in pictures.css. Those from `ink` on are lines, and the rest are fills.
pub type Paint =
  | leaf
  | dark_leaf
  | silver_leaf
  | blossom
  | turf
  | bark
  | sawn
  | stone
  | old_stone
  | plaster
  | thatch
  | brick
  | slate
  | water
  | mud
  | dark_fill
  | shine
  | ink
  | pole
  | timber
  | green_line
  | ripple
  | red_dots
  | white_dots
  | brown_dots

pub type Picture = List<(Paint, Text)>

pub fn oval(x: F64, y: F64, wide: F64, tall: F64) -> Text {
  arc = "a{wide} {tall} 0 1 0"
  "M{x - wide} {y}{arc} {wide * 2.0} 0{arc} {wide * -2.0} 0z"
}

// An oval with a scalloped edge, for a tree's crown or a bush.
pub fn crown(x: F64, y: F64, wide: F64, tall: F64, lobes: Int) -> Text {
  radius = ((wide + tall) * 1.8 / F64(lobes)).round_to(1)
  edge = List.filled_by(lobes + 1, lobe => {
    (across, down) = round_oval(F64(lobe) / F64(lobes), wide, tall)
    "{x + across} {y + down}"
  })

  "M{edge.join("A{radius} {radius} 0 0 1 ")}z"
}

// A ring of stones, with a gap at the front.
pub fn stone_ring(wide: F64, tall: F64) -> Text {
  [0, 1, 2, 5, 6, 7, 8, 10, 11, 12, 13]
    .map(place => {
      (x, y) = round_oval(F64(place) / 14.0, wide, tall)
      oval(x, y, 3.0 + F64(place % 3) * 0.75, 2.75)
    })
    .join("")
}

fn round_oval(share: F64, wide: F64, tall: F64) -> (F64, F64) {
  ((wide * (share * tau).cos()).round(), (tall * (share * tau).sin()).round())
}

pub fn tufts(roots: [(Int, Int)]) -> Text {
  roots.map(((x, y)) => "M{x} {y}l-3-8m3 8v-11m0 11l3-8").join("")
}

pub fn dots(places: [(Int, Int)]) -> Text { places.map(((x, y)) => "M{x} {y}h0").join("") }
