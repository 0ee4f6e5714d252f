// Landmarks and their traces, on the map and off it.
import ../pictures/gallery { picture_of }
import ../rules/aging { Feature }
import ../rules/trace { Trace }
import ./paths { placed }

pub view Features(features: [Feature], year: Int) {
  for id, feature in features key id {
    thing = feature.in_year(year) else continue
    <g class="feature" data-trace={thing.name} transform={placed(feature.at)}>
      <ellipse class="clearing" cy="2" rx="38" ry="27"/>
      <Drawing thing={thing}/>
      if thing.is_field_name { <text class="field-name" y="27">{feature.title()}</text> }
    </g>
  }
}

// A picture by itself, to go beside some words.
pub view Vignette(thing: Trace) {
  <svg class="vignette" viewBox="-40 -50 80 80" aria-hidden="true">
    if thing.was?.needs_water else false { <path class="brook" d="M0-50v80"/> }
    <Drawing thing={thing}/>
  </svg>
}

view Drawing(thing: Trace) {
  <g class="picture">
    for index, shape in picture_of(thing) key index { <path class={shape.0.name} d={shape.1}/> }
  </g>
}
