// Brooks, lanes, the ditch and the salt way.
import ../rules/land { Course, Way }
import ../rules/point { Point }
import ./paths { meander, smooth, straight }

const renaming_year = 1500

// A way's stretches from place to place. Each is drawn eastward, so that its name is upright.
fn stretches(way: Way) -> List<Text> {
  List.filled_by(way.through.size - 1, index => {
    ends = way.through[index..index + 2].sorted_by(at => at.x)
    if way.course is :brook(_) { meander(ends[0], ends[1]) } else { straight(ends[0], ends[1]) }
  })
}

pub view Ways(ways: [Way], lanes: [List<Point>]) {
  live ditch = ways.filter(way => way.course == :ditch).flat_map(stretches).join(" ")
  live salt_way = ways.filter(way => way.course == :salt_way).flat_map(stretches).join(" ")
  live brooks = ways.filter(way => way.course is :brook(_)).flat_map(stretches).join(" ")
  live roads = lanes.map(lane => smooth(lane)).join(" ")

  <g class="ways">
    <path class="brook-meadow" d={@brooks}/>
    <path class="ditch-bank" d={@ditch}/>
    <path class="ditch-slope" d={@ditch}/>
    <path class="ditch-bed" d={@ditch}/>
    <path class="path-verge" d={@salt_way}/>
    <path class="path-tread" d={@salt_way}/>
    <path class="lane-verge" d={@roads}/>
    <path class="lane-edge" d={@roads}/>
    <path class="lane" d={@roads}/>
    <path class="brook-bank" d={@brooks}/>
    <path class="brook" d={@brooks}/>
    <path class="brook-glint" d={@brooks}/>
  </g>
}

// Every stretch is named, since the close view shows only one or two.
pub view WayNames(ways: [Way], year: Int) {
  for number, way in ways key number {
    for index, stretch in stretches(way) key index {
      <path id="way-{number}-{index}" fill="none" d={stretch}/>
      <text class="way-name" class.wet={way.course is :brook(_)} dy="-13">
        <textPath href="#way-{number}-{index}" startOffset="50%">
          {name_in(year, way.course)}
        </textPath>
      </text>
    }
  }
}

fn name_in(year: Int, course: Course) -> Text {
  if year < renaming_year { course.old_name() } else { course.new_name() }
}
