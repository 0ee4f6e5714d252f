// The whole parish as it looked in some year, to go inside an <svg>. The children lie on the
// ground, under the landmarks.
import ../making/lattice { map_yards }
import ../making/parish { Parish }
import ../rules/point { Point }
import ./features { Features }
import ./fields { Fields, Hedges }
import ./village { Village }
import ./ways { WayNames, Ways }

pub view Landscape(parish: Parish, year: Int, children: view(), viewpoint: Point? = none) {
  <clipPath id="map-edge"><rect width={map_yards} height={map_yards}/></clipPath>
  <g class="trimmed">
    <Fields fields={parish.terrain.fields} year={year}/>
    <Hedges hedges={parish.terrain.hedges} year={year}/>
    <Ways ways={parish.bounds.charter.land.ways} lanes={parish.terrain.lanes}/>
  </g>
  <WayNames ways={parish.bounds.charter.land.ways} year={year}/>
  <Village name={parish.name} ground={parish.terrain} year={year}/>
  children()
  <Features features={parish.bounds.features} year={year} viewpoint={viewpoint}/>
}
