// Which picture stands for each trace.
import ../rules/trace { Trace }
import ./farm
import ./ground
import ./shapes { Picture }
import ./stones
import ./trees
import ./waterside

pub fn picture_of(thing: Trace) -> Picture {
  match thing {
    :hollow_oak => trees.hollow_oak
    :hollow_stump => trees.hollow_stump
    :inn => farm.inn
    :forked_oak => trees.forked_oak
    :fallen_fork => trees.fallen_fork
    :twin_stumps => trees.twin_stumps
    :thorn => trees.thorn
    :may_thicket => trees.may_thicket
    :apple_tree => trees.apple_tree
    :orchard => trees.orchard
    :willow => trees.willow
    :pollard => trees.pollard
    :hoar_stone => stones.hoar_stone
    :fallen_stone => stones.fallen_stone
    :gatepost => stones.gatepost
    :cross => stones.cross
    :socket_stone => stones.socket_stone
    :barrow => ground.barrow
    :crop_ring => ground.crop_ring
    :pine_clump => ground.pine_clump
    :spring => ground.spring
    :trough => ground.trough
    :pump => ground.pump
    :mere => ground.mere
    :rushy_hollow => ground.rushy_hollow
    :fold => stones.fold
    :tumbled_ring => stones.tumbled_ring
    :wolf_pit => ground.wolf_pit
    :nettle_dell => ground.nettle_dell
    :beacon => ground.beacon
    :trig_pillar => ground.trig_pillar
    :ford => waterside.ford
    :stepping_stones => waterside.stepping_stones
    :footbridge => waterside.footbridge
    :road_bridge => waterside.road_bridge
    :mill => waterside.mill
    :millstone => waterside.millstone
    :mill_house => waterside.mill_house
    :weir => waterside.weir
    :stakes => waterside.stakes
    :jubilee_oak => trees.jubilee_oak
    :milestone => stones.milestone
    :war_memorial => stones.war_memorial
    :dew_pond => ground.dew_pond
    :poplar_stump => trees.poplar_stump
    :pillbox => ground.pillbox
    :pylon => farm.pylon
    :barn => farm.barn
    :scarecrow => farm.scarecrow
    else => farm.gate
  }
}

test "a field's name is drawn as a gate, and every other trace has a picture of its own" {
  for thing in Trace.all {
    expect thing.is_field_name == (picture_of(thing) == farm.gate)
    expect thing.is_field_name or Trace.all.count(it => picture_of(it) == picture_of(thing)) == 1
  }
}
