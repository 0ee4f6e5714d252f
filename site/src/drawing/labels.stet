// Where the ways' names are written.
import ../rules/land { Way }
import ./paths { stretches }

const above = -13

// The name of the way numbered `way`, which follows one of its stretches `drop` yards below it.
pub data Label { way: Int, stretch: Int, path: Text, drop: Int }

// Every stretch is named, since the close view shows only one or two.
pub fn labels_for(ways: [Way]) -> List<Label> {
  var labels = List<Label>()
  for number, way in ways {
    for index, path in stretches(way) {
      labels.push(Label { way: number, stretch: index, path, drop: above })
    }
  }

  labels
}
