// The village at the middle of the parish.
import ../making/terrain { Terrain }
import ../rules/point { Point }
import ./paths { placed }

pub view Village(name: Str, ground: Terrain, year: Int) {
  live church = churchyard(ground)

  <g class="picture">
    // The village gains a cottage every eighty years.
    for index, at in plots(ground) if 700 + index * 80 <= year key index {
      <g transform={placed(at)}><Cottage is_tiled={index % 3 == 0 and year > 1700}/></g>
    }
    <g transform={placed(@church)}><Church has_tower={year > 1300}/></g>
  </g>
  <text class="village-name" x={@church.x} y={@church.y + 20}>{name}</text>
}

// The church faces the lane that ends in the village.
fn churchyard(ground: Terrain) -> Point {
  lane = ground.lanes.first_where(it => it.last() == ground.village) else panic("one ends there")
  ground.village.moved(0, if lane[0].y < ground.village.y { 88 } else { -82 })
}

// Cottages stand on both sides of each lane that leaves the village.
fn plots(ground: Terrain) -> List<Point> {
  var places = List<Point>()
  for share in [0.5, 0.8] {
    for lane in ground.lanes {
      middle = lane.find(ground.village) else continue
      for next in [lane.get(middle - 1), lane.get(middle + 1)] {
        at = ground.village.toward(next else continue, share)
        runs_east = (at.x - ground.village.x).abs() > (at.y - ground.village.y).abs()
        places.extend(
          if runs_east {
            [at.moved(0, -18), at.moved(0, 42)]
          } else {
            [at.moved(-32, 0), at.moved(32, 0)]
          }
        )
      }
    }
  }

  places
}

view Cottage(is_tiled: Bool) {
  <path class="plaster" d="M-14 0v-13h28v13z"/>
  <path class="brick" d="M6-22v-8h4v8z"/>
  <path class={if is_tiled { "brick" } else { "thatch" }} d="M-17-12l5-13h24l5 13z"/>
  <path class="dark_fill" d="M-2 0v-8h4v8zM-10-8h3v3h-3zM7-8h3v3h-3z"/>
}

view Church(has_tower: Bool) {
  <path class="stone" d="M-14 0v-17h44v17z"/>
  <path class="slate" d="M-16-16l3-13h40l6 13z"/>
  <path class="dark_fill" d="M-6 0v-8q3-5 6 0v8zM8-6v-5q2-3 3 0v5zM19-6v-5q2-3 3 0v5z"/>
  if has_tower {
    <path class="stone" d="M-30 0v-46h4v3h3v-3h4v3h3v-3h4v46z"/>
    <path class="dark_fill" d="M-23-29v-6q2-4 4 0v6z"/>
  }
}
