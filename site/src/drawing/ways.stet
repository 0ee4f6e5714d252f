// Brooks, lanes, the ditch and the salt way.
import ../rules/land { Course, Way }
import ../rules/point { Point }
import ./labels { labels_for }
import ./paths { smooth, stretches }

const renaming_year = 1500

pub view Ways(ways: [Way], lanes: [List<Point>]) {
  live ditch = ways.filter(way => way.course == :ditch).flat_map(stretches).join(" ")
  live salt_way = ways.filter(way => way.course == :salt_way).flat_map(stretches).join(" ")
  live brooks = ways.filter(way => way.course is :brook(_)).flat_map(stretches).join(" ")
  live roads = lanes.map(lane => smooth(lane)).join(" ")

  <g class="ways">
    <path class="brook-meadow" d={@brooks}/>
    <path class="ditch-bank" d={@ditch}/>
    <path class="ditch-slope" d={@ditch}/>
    <path class="ditch-bed" d={@ditch}/>
    <path class="path-verge" d={@salt_way}/>
    <path class="path-tread" d={@salt_way}/>
    <path class="lane-verge" d={@roads}/>
    <path class="lane-edge" d={@roads}/>
    <path class="lane" d={@roads}/>
    <path class="brook-bank" d={@brooks}/>
    <path class="brook" d={@brooks}/>
    <path class="brook-glint" d={@brooks}/>
  </g>
}

pub view WayNames(ways: [Way], year: Int) {
  for index, label in labels_for(ways) key index {
    course = ways[label.way].course
    <path id="way-{label.way}-{label.stretch}" fill="none" d={label.path}/>
    <text class="way-name" class.wet={course is :brook(_)} dy={label.drop}>
      <textPath href="#way-{label.way}-{label.stretch}" startOffset="50%">
        {name_in(year, course)}
      </textPath>
    </text>
  }
}

fn name_in(year: Int, course: Course) -> Text {
  if year < renaming_year { course.old_name() } else { course.new_name() }
}
