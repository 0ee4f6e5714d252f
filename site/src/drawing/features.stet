// Landmarks and their traces, on the map and off it.
import ../pictures/gallery { picture_of }
import ../rules/aging { Feature }
import ../rules/lookout { is_faded }
import ../rules/point { Point }
import ../rules/trace { Trace }
import ./paths { placed }

// Those that are out of sight of `viewpoint` are faded, if there is one. They're drawn from north
// to south, since `features` begins with the markers in order, which would say what each hole took.
pub view Features(features: [Feature], year: Int, viewpoint: Point?) {
  <Fading/>
  for id, feature in features.sorted_by(it => (it.at.y, it.at.x)) key id {
    thing = feature.in_year(year) else continue
    <g
      class="feature"
      class.faded={viewpoint is some(from) and is_faded(from, feature.at)}
      data-trace={thing.name}
      transform={placed(feature.at)}
    >
      <ellipse class="clearing" cy="2" rx="38" ry="27"/>
      <Drawing thing={thing}/>
      if thing.is_field_name { <text class="field-name" y="27">{feature.title()}</text> }
    </g>
  }
}

// Mixes each colour with the haze's. Mere opacity would let the ground show through a picture, and
// the edge of the haze with it.
view Fading() {
  <filter id="fading" color-interpolation-filters="sRGB">
    <feColorMatrix values="0.4 0 0 0 0.56  0 0.4 0 0 0.54  0 0 0.4 0 0.48  0 0 0 1 0"/>
  </filter>
}

// A picture by itself, to go beside some words.
pub view Vignette(thing: Trace) {
  <svg class="vignette" viewBox="-40 -50 80 80" aria-hidden="true">
    if thing.was?.needs_water else false { <path class="brook" d="M0-50v80"/> }
    <Drawing thing={thing}/>
  </svg>
}

view Drawing(thing: Trace) {
  <g class="picture">
    for index, shape in picture_of(thing) key index { <path class={shape.0.name} d={shape.1}/> }
  </g>
}
