// What's drawn over the land: the player's marks and track, and how far she can see.
import ../making/lattice { map_yards }
import ../rules/charter { Charter }
import ../rules/point { Point, sight }
import ./paths { pairs, placed }

// A haze lies over the ground that's out of sight.
pub view SightRing(from: Point) {
  live half_turn = "a{sight} {sight} 0 1 0"
  live hole = "M{from.x - sight} {from.y}{@half_turn} {sight * 2} 0{@half_turn} {sight * -2} 0z"

  <path class="haze" d="M0 0H{map_yards}V{map_yards}H0z{@hole}"/>
  <circle class="sight" cx={from.x} cy={from.y} r={sight}/>
}

pub view Track(places: [Point]) { <polyline class="track" points={pairs(places)}/> }

// Each mark bears the number of the clause that led to it, and the first has a cross.
pub view Pins(places: [Point]) {
  for number, at in places key number {
    <g transform={placed(at)}>
      <g class="pin"><circle r="9"/><text y="4">{pin_label(number)}</text></g>
    </g>
  }
}

pub fn pin_label(number: Int) -> Text {
  if number == 0 { "✠" } else { "{number}" }
}

pub view TrueBounds(corners: [Point]) {
  <path class="haze" d="M0 0H{map_yards}V{map_yards}H0zM{pairs(corners)}z"/>
  <polygon class="true-bounds" pathLength="1" points={pairs(corners)}/>
}

// What the charter calls each of its markers. A name has a word to a line, to clear its neighbours.
pub view TrueNames(of: Charter) {
  for number, id in of.markers key number {
    marker = of.land.landmarks[id]
    (first, second) = marker.kind.words.cut(' ')
    <text class="true-name" x={marker.at.x} y={marker.at.y + 54}>
      {pin_label(number)}
      <tspan>" {first} "</tspan>
      if second is some(word) { <tspan x={marker.at.x} dy="0.92em">{word}</tspan> }
    </text>
  }
}
