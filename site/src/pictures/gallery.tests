import ./shapes { Paint }

const style_sheet: [u8] = embed "../../pictures.css"

// What tells each picture from all the others, as the number of pieces that it has in some paints.
// These were checked against the drawings by eye, and leave room to retouch them.
const likenesses: List<(Trace, List<(Int, Paint)>)> = [
  (:hollow_oak, [(1, :leaf), (4, :brown_dots), (1, :dark_fill)]),  // Acorns and a hole.
  (:hollow_stump, [(1, :bark), (1, :sawn), (2, :dark_fill)]),  // A stump with holes.
  (:inn, [(1, :brick), (1, :pole), (1, :leaf)]),  // A roof, and an oak on a sign.
  (:forked_oak, [(1, :bark), (2, :leaf)]),  // Two crowns.
  (:fallen_fork, [(2, :sawn), (1, :mud)]),  // Two limbs, and roots in the air.
  (:twin_stumps, [(1, :bark), (2, :sawn), (0, :mud)]),  // Two cut faces, still rooted.
  (:thorn, [(1, :bark), (6, :white_dots)]),  // A tree in flower.
  (:may_thicket, [(3, :blossom)]),
  (:apple_tree, [(1, :leaf), (7, :red_dots)]),
  (:orchard, [(5, :leaf), (10, :red_dots)]),
  (:willow, [(1, :bark), (1, :silver_leaf)]),                              // One sweeping crown.
  (:pollard, [(1, :bark), (6, :silver_leaf)]),                             // A leaf on each rod.
  (:hoar_stone, [(1, :old_stone), (2, :silver_leaf), (0, :timber)]),       // Lichen, and no gate.
  (:fallen_stone, [(1, :old_stone), (1, :silver_leaf), (1, :dark_fill)]),  // The hole it stood in.
  (:gatepost, [(1, :old_stone), (5, :timber)]),
  (:cross, [(3, :stone), (0, :green_line)]),                   // Steps and a shaft.
  (:socket_stone, [(3, :stone), (1, :green_line)]),            // The same, overgrown.
  (:barrow, [(1, :turf), (5, :green_line), (1, :dark_fill)]),  // A mound with a burrow.
  (:crop_ring, [(1, :leaf), (1, :thatch), (1, :brick)]),       // An urn in a ring of corn.
  (:pine_clump, [(1, :turf), (3, :dark_leaf)]),
  (:spring, [(1, :old_stone), (1, :water)]),
  (:trough, [(1, :stone), (2, :water)]),
  (:pump, [(2, :pole), (2, :water)]),                      // A handle and a spout.
  (:mere, [(1, :water), (5, :brown_dots)]),                // Bulrushes round water.
  (:rushy_hollow, [(1, :mud), (5, :brown_dots)]),          // Bulrushes round mud.
  (:fold, [(1, :old_stone), (1, :stone), (1, :plaster)]),  // A sheep inside a wall.
  (:tumbled_ring, [(1, :turf), (11, :stone)]),
  (:wolf_pit, [(1, :mud), (1, :dark_fill), (1, :brick)]),        // Bait over a hole.
  (:nettle_dell, [(1, :turf), (2, :leaf), (1, :plaster)]),       // Nettles and a jaw.
  (:beacon, [(1, :turf), (1, :brick)]),                          // A flame on a knoll.
  (:trig_pillar, [(1, :turf), (1, :plaster), (4, :dark_fill)]),  // A pillar among molehills.
  (:ford, [(2, :sawn), (5, :white_dots)]),                       // Gravel between two tracks.
  (:stepping_stones, [(1, :water), (5, :stone)]),
  (:footbridge, [(3, :sawn), (3, :timber)]),                  // Two tracks, a plank and a rail.
  (:road_bridge, [(1, :sawn), (2, :stone)]),                  // A road between parapets.
  (:mill, [(1, :thatch), (1, :bark), (4, :pole)]),            // A wheel with spokes.
  (:millstone, [(1, :old_stone), (1, :plaster), (8, :ink)]),  // A grooved stone by a wall.
  (:mill_house, [(1, :brick), (1, :slate)]),
  (:weir, [(1, :water), (2, :sawn), (1, :thatch)]),  // Two arms and a basket.
  (:stakes, [(1, :water), (7, :pole)]),
  (:jubilee_oak, [(1, :leaf), (8, :ink)]),                     // Railings.
  (:milestone, [(1, :plaster), (3, :ink)]),                    // Lettering.
  (:war_memorial, [(2, :plaster), (5, :red_dots)]),            // Poppies.
  (:dew_pond, [(1, :plaster), (1, :water), (2, :ripple)]),     // A concrete rim.
  (:poplar_stump, [(1, :bark), (1, :sawn), (0, :dark_fill)]),  // A stump with no hole.
  (:pillbox, [(1, :turf), (1, :stone), (1, :dark_fill)]),      // A slit under turf.
  (:pylon, [(7, :ink), (0, :bark)]),
  (:barn, [(1, :thatch), (2, :pole), (1, :slate)]),
  (:scarecrow, [(2, :timber), (1, :slate)]),
]

// Each piece of a path begins with an M.
fn pieces(picture: Picture, paint: Paint) -> Int {
  picture.filter(shape => shape.0 == paint).sum(shape => shape.1.bytes.count(it => it == 'M'))
}

test "each picture shows its own trace" {
  expect likenesses.map(it => it.0) == Trace.all.filter(thing => not thing.is_field_name)
  for (thing, parts) in likenesses {
    alike =
      Trace.all.filter(it => parts.all(((count, paint)) => pieces(picture_of(it), paint) == count))
    expect alike == [thing]
  }
}

test "every paint but plain ink has a style" {
  expect Paint.all.filter(paint => not style_sheet.contains(".{paint.name} \{")) == [:ink]
}
