// The patchwork of fields and hedges.
import ../making/terrain { Cover, Field, Hedge }
import ../rules/point { Point }
import ./paths { pair, pairs, straight }

const crown = "m-11 8a8 8 0 0 1-3-14a9 9 0 0 1 13-9a9 9 0 0 1 14 8a8 8 0 0 1-3 15q-10 4-21 0z"

pub view Fields(fields: [Field], year: Int) {
  <Textures/>
  for index, field in fields key index {
    <Ground corners={field.corners} cover={field.cover_in(year)}/>
  }
}

view Ground(corners: [Point], cover: Cover) {
  <polygon class="ground cover-{cover.name}" points={pairs(corners)}/>
  if cover == :wood {
    <Trees places={scatter(corners, 5)}/>
  } else {
    <polygon class="texture-{cover.name}" points={pairs(corners)}/>
  }
  if cover == :pasture {
    <Sheep places={scatter(corners, 4).filter(at => (at.x + at.y) % 5 == 0)}/>
  }
}

view Trees(places: [Point]) {
  <path class="tree-trunks" d={repeated("m-2 4h4v11h-4z", places)}/>
  <path class="tree-crowns" d={repeated(crown, places)}/>
  <path class="tree-light" d={repeated("m-11-3a6 6 0 0 1 9-8a6 6 0 0 1 9 2q-6 9-18 6z", places)}/>
}

view Sheep(places: [Point]) {
  <path class="fleeces" d={repeated("m-5 0a5 3.3 0 1 0 10 0a5 3.3 0 1 0-10 0", places)}/>
  <path class="faces" d={repeated("m-3 3h1v2h-1zm5 0h1v2h-1zm2-3a1.7 1.7 0 1 0 0-.1z", places)}/>
}

// One path for many copies of a shape is far quicker to paint than an element for each.
fn repeated(shape: Str, places: [Point]) -> Text { places.map(at => "M{pair(at)}{shape}").join("") }

// Places in uneven rows across a field, from north to south so that nearer things are in front.
fn scatter(corners: [Point], rows: Int) -> List<Point> {
  var places = List<Point>()
  for row in 0..rows {
    for column in 0..rows {
      across = (F64(column) + 0.6 + F64(row % 2) * 0.3) / (F64(rows) + 0.5)
      (near, far) = (corners[0].toward(corners[1], across), corners[3].toward(corners[2], across))
      at = near.toward(far, (F64(row) + 0.75) / (F64(rows) + 0.5))
      places.push(at.moved(at.y * 7 % 11 - 5, at.x * 5 % 13 - 6))
    }
  }

  places.sorted_by(at => at.y)
}

pub view Hedges(hedges: [Hedge], year: Int) {
  live lines = hedges.filter(it => it.planted <= year).map(it => straight(it.from, it.to)).join(" ")

  <g class="hedges">
    <path class="hedge-line" d={@lines}/>
    <path class="hedge-bushes" d={@lines}/>
    <path class="hedge-light" d={@lines}/>
  </g>
}

view Textures() {
  <defs>
    <pattern id="pasture" width="58" height="46" patternUnits="userSpaceOnUse">
      <path class="texture" d="M10 14l-2-4m2 4v-5m0 5l2-4M40 36l-2-4m2 4v-5m0 5l2-4"/>
    </pattern>
    <pattern id="meadow" width="44" height="40" patternUnits="userSpaceOnUse">
      <path class="texture" d="M5 12h9m-6 0v-4m3 4v-5M27 32h9m-6 0v-5m3 5v-4"/>
      <path class="buttercups" d="M30 9h0M35 13h0M10 29h0"/>
    </pattern>
    <pattern id="heath" width="46" height="42" patternUnits="userSpaceOnUse">
      <path class="texture" d="M6 14q2-6 5-2q3-4 5 2M28 35q2-6 5-2q3-4 5 2"/>
      <path class="heather" d="M30 10h0M34 13h0M36 9h0M9 30h0M13 33h0"/>
    </pattern>
    <pattern
      id="ley"
      width="26"
      height="26"
      patternUnits="userSpaceOnUse"
      patternTransform="rotate(-14)"
    >
      <rect class="mown" width="13" height="26"/>
    </pattern>
    <pattern id="wheat" width="20" height="26" patternUnits="userSpaceOnUse">
      <path class="texture" d="M5 11v-8m-2 1l2 3l2-3M15 24v-8m-2 1l2 3l2-3"/>
    </pattern>
    <pattern
      id="barley"
      width="9"
      height="11"
      patternUnits="userSpaceOnUse"
      patternTransform="rotate(18)"
    >
      <path class="texture" d="M4 2v5"/>
    </pattern>
    <pattern
      id="plough"
      width="20"
      height="7"
      patternUnits="userSpaceOnUse"
      patternTransform="rotate(11)"
    >
      <path class="texture" d="M0 3h20"/>
    </pattern>
  </defs>
}
