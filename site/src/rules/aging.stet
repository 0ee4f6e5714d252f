// What the centuries do to a landmark.
import ./land { Kind, Landmark }
import ./point { Point }
import ./trace { Trace }

pub type Fate = endured | ruined | altered | remembered

// What a landmark leaves behind. One that's remembered has only its name left, unless it's in a
// brook, where there's no field to be named after it.
pub table trace_left_by(kind: Kind, fate: Fate) -> Trace {
  :hollow_oak | :endured    => :hollow_oak
  :hollow_oak | :ruined     => :hollow_stump
  :hollow_oak | :altered    => :inn
  :hollow_oak | _           => :hollock
  :forked_oak | :endured    => :forked_oak
  :forked_oak | :ruined     => :fallen_fork
  :forked_oak | :altered    => :twin_stumps
  :forked_oak | _           => :twinnock
  :thorn      | :endured    => :thorn
  :thorn      | :remembered => :thurney
  :thorn      | _           => :may_thicket
  :apple_tree | :endured    => :apple_tree
  :apple_tree | :remembered => :appledore
  :apple_tree | _           => :orchard
  :willow     | :endured    => :willow
  :willow     | :remembered => :withy
  :willow     | _           => :pollard
  :hoar_stone | :endured    => :hoar_stone
  :hoar_stone | :ruined     => :fallen_stone
  :hoar_stone | :altered    => :gatepost
  :hoar_stone | _           => :horston
  :cross      | :endured    => :cross
  :cross      | :remembered => :holyrood
  :cross      | _           => :socket_stone
  :barrow     | :endured    => :barrow
  :barrow     | :ruined     => :crop_ring
  :barrow     | :altered    => :pine_clump
  :barrow     | _           => :deadman
  :spring     | :endured    => :spring
  :spring     | :ruined     => :trough
  :spring     | :altered    => :pump
  :spring     | _           => :wellhead
  :mere       | :endured    => :mere
  :mere       | :remembered => :rushmer
  :mere       | _           => :rushy_hollow
  :fold       | :endured    => :fold
  :fold       | :remembered => :shiffold
  :fold       | _           => :tumbled_ring
  :wolf_pit   | :endured    => :wolf_pit
  :wolf_pit   | :remembered => :woolpit
  :wolf_pit   | _           => :nettle_dell
  :beacon     | :endured    => :beacon
  :beacon     | :remembered => :watchfire
  :beacon     | _           => :trig_pillar
  :ford       | :endured    => :ford
  :ford       | :ruined     => :stepping_stones
  :ford       | :altered    => :footbridge
  :ford       | _           => :road_bridge
  :mill       | :endured    => :mill
  :mill       | :ruined     => :millstone
  :mill       | _           => :mill_house
  :weir       | :endured    => :weir
  :weir       | _           => :stakes
}

// Whatever becomes of a landmark, what's left can be taken for that landmark and no other kind.
claim every kind: Kind {
  every fate: Fate { trace_left_by(kind, fate).was == kind }
}

// These traces would be unbelievable any sooner.
pub table earliest_year(trace: Trace) -> Int? {
  :road_bridge => 1300
  :inn         => 1400
  :gatepost    => 1500
  :mill_house  => 1600
  :pine_clump  => 1700
  :pump        => 1750
  :trig_pillar => 1936
  else         => none
}

pub fn is_too_early(trace: Trace, year: Int) -> Bool {
  earliest_year(trace) is some(earliest) and year < earliest
}

// The old landmarks all changed within these years.
pub const first_change = 1100
pub const last_change = 1950

pub type ChangeYear = Int where first_change <= it <= last_change

// The years that are too early for a trace are spread evenly over those that aren't. Drawing
// another at random would change the rest of a published parish.
pub fn believable_year(trace: Trace, drawn: ChangeYear) -> ChangeYear {
  claim not is_too_early(trace, result)
  claim is_too_early(trace, drawn) or result == drawn

  earliest = earliest_year(trace) else return drawn
  if drawn >= earliest { return drawn }
  earliest + (drawn - first_change) * (last_change + 1 - earliest) / (earliest - first_change)
}

// Something that can be seen today, and the year since which it has looked as it does.
pub data Feature { at: Point, trace: Trace, since: Int }

pub fn Feature.left_by(landmark: Landmark, fate: Fate, since: Int) -> Feature {
  claim result.recognized() == landmark
  claim result.at == landmark.at and result.trace.was == landmark.kind

  Feature { at: landmark.at, trace: trace_left_by(landmark.kind, fate), since }
}

// The old landmark that a walker can make out from this, if there's one.
pub fn Feature.recognized(self) -> Landmark? {
  claim match result {
    some(landmark) => landmark.at == @at and @trace.was == landmark.kind
    none => @trace.was is none
  }

  Landmark { at: @at, kind: try @trace.was }
}

// How it looked in an earlier year, or none if there was nothing here yet.
pub fn Feature.in_year(self, year: Int) -> Trace? {
  claim if year >= @since { result == @trace }

  // An old landmark is there in every year, and is never anything else.
  claim result?.was == @trace.was
  claim (result is none) == (@trace.was is none and year < @since)

  if year >= @since { return @trace }
  trace_left_by(try @trace.was, :endured)
}

// Two fields may be named after the same thing, so the place picks the rest of the name.
pub fn Feature.title(self) -> Text {
  if not @trace.is_field_name { return @trace.title }
  ending = ["Close", "Piece", "Ley", "Acre", "Field"][(@at.x + @at.y).floor_mod(5)]
  "{@trace.title} {ending}"
}

test "an oak stands until the year that it falls, and a pylon isn't there until it's built" {
  at = Point { x: 1, y: 0 }
  stump = Feature.left_by(Landmark { at, kind: :hollow_oak }, :ruined, 1703)
  expect stump.in_year(1702) == :hollow_oak and stump.in_year(1703) == :hollow_stump

  pylon = Feature { at, trace: :pylon, since: 1961 }
  expect pylon.in_year(1960) is none and pylon.in_year(1961) == :pylon
  expect pylon.recognized() is none
}

test "a landmark that's only remembered gives its name to a field" {
  pit = Landmark { at: Point { x: 1, y: 0 }, kind: :wolf_pit }
  expect Feature.left_by(pit, :remembered, 1500).title() == "Woolpit Piece"
}
