// Where the ways' names are written.
import ../rules/land { Way }
import ./paths { stretches }

const above = -13
const below = 20

// The name of the way numbered `way`, which follows one of its stretches `drop` yards below it.
pub data Label { way: Int, stretch: Int, path: Text, drop: Int }

// Every stretch is named, since the close view shows only one or two.
pub fn labels_for(ways: [Way]) -> List<Label> {
  var labels = List<Label>()
  for number, way in ways {
    for index, path in stretches(way) {
      // The salt way may run along the ditch, where both go on beyond the bounds.
      drop = if labels.any(other => other.path == path) { below } else { above }
      labels.push(Label { way: number, stretch: index, path, drop })
    }
  }

  labels
}
