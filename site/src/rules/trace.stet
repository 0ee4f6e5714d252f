// What stands in the parish today, and what each thing used to be.
import ./land { Kind }

// `was` is the one old landmark that a trace can be taken for, or none if it's modern.
pub table Trace   | was: Kind?  | title: Str              | is_field_name: Bool {
  hollow_oak      | :hollow_oak | "A vast old tree"       | false
  hollow_stump    | :hollow_oak | "A broad stump"         | false
  inn             | :hollow_oak | "An inn"                | false
  hollock         | :hollow_oak | "Hollock"               | true
  forked_oak      | :forked_oak | "A two-trunked tree"    | false
  fallen_fork     | :forked_oak | "A fallen tree"         | false
  twin_stumps     | :forked_oak | "A pair of stumps"      | false
  twinnock        | :forked_oak | "Twinnock"              | true
  thorn           | :thorn      | "A bent little tree"    | false
  may_thicket     | :thorn      | "A white thicket"       | false
  thurney         | :thorn      | "Thurney"               | true
  apple_tree      | :apple_tree | "A laden tree"          | false
  orchard         | :apple_tree | "An orchard"            | false
  appledore       | :apple_tree | "Appledore"             | true
  willow          | :willow     | "A trailing tree"       | false
  pollard         | :willow     | "A split pollard"       | false
  withy           | :willow     | "Withy"                 | true
  hoar_stone      | :hoar_stone | "A tall stone"          | false
  fallen_stone    | :hoar_stone | "A slab in the grass"   | false
  gatepost        | :hoar_stone | "An odd gatepost"       | false
  horston         | :hoar_stone | "Horston"               | true
  cross           | :cross      | "A carved pillar"       | false
  socket_stone    | :cross      | "Some stone steps"      | false
  holyrood        | :cross      | "Holyrood"              | true
  barrow          | :barrow     | "A green mound"         | false
  crop_ring       | :barrow     | "A ring in the ground"  | false
  pine_clump      | :barrow     | "A clump of pines"      | false
  deadman         | :barrow     | "Deadman's"             | true
  spring          | :spring     | "A wet rock"            | false
  trough          | :spring     | "A stone trough"        | false
  pump            | :spring     | "An iron pump"          | false
  wellhead        | :spring     | "Wellhead"              | true
  mere            | :mere       | "A still pool"          | false
  rushy_hollow    | :mere       | "A boggy hollow"        | false
  rushmer         | :mere       | "Rushmer"               | true
  fold            | :fold       | "A round wall"          | false
  tumbled_ring    | :fold       | "Some tumbled stones"   | false
  shiffold        | :fold       | "Shiffold"              | true
  wolf_pit        | :wolf_pit   | "A deep hole"           | false
  nettle_dell     | :wolf_pit   | "A dell of nettles"     | false
  woolpit         | :wolf_pit   | "Woolpit"               | true
  beacon          | :beacon     | "An iron basket"        | false
  trig_pillar     | :beacon     | "A survey pillar"       | false
  watchfire       | :beacon     | "Watchfire"             | true
  ford            | :ford       | "A gravel shallow"      | false
  stepping_stones | :ford       | "Stepping stones"       | false
  footbridge      | :ford       | "A footbridge"          | false
  road_bridge     | :ford       | "A stone bridge"        | false
  mill            | :mill       | "A turning wheel"       | false
  millstone       | :mill       | "A ruin by the water"   | false
  mill_house      | :mill       | "A tall house"          | false
  weir            | :weir       | "A fence in the stream" | false
  stakes          | :weir       | "Some black stakes"     | false
  jubilee_oak     | none        | "A railed tree"         | false
  milestone       | none        | "A white stone"         | false
  war_memorial    | none        | "A granite cross"       | false
  dew_pond        | none        | "A round pond"          | false
  poplar_stump    | none        | "A sawn stump"          | false
  pillbox         | none        | "A low hump"            | false
  pylon           | none        | "A pylon"               | false
  barn            | none        | "A barn"                | false
  scarecrow       | none        | "A scarecrow"           | false
  waterloo        | none        | "Waterloo"              | true
  parson          | none        | "Parson's"              | true
  turnip          | none        | "Turnip"                | true
  hungry          | none        | "Hungry"                | true
}
