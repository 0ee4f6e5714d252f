// A charter, together with the countryside that its land has become.
import ./aging {
  ChangeYear, Fate, Feature, believable_year, earliest_year, is_too_early, trace_left_by,
}
import ./charter { Charter, singles_out }
import ./reading { as_copied, could_be_read_as }

// The old landmarks keep their positions in `features`, and the modern things come after them.
// `histories` has their years as they were drawn, which is how the parishes were first published.
pub type Bounds {
  pub readonly charter: Charter,
  pub readonly features: List<Feature>,
  pub readonly histories: List<History>,
}
  claim @features.size >= @charter.land.landmarks.size
  // Every old landmark can still be recognized, in the place where it stood.
  claim every id in 0..@charter.land.landmarks.size {
    @features[id].recognized() == @charter.land.landmarks[id]
  }
  // Nothing that has come since can be taken for one.
  claim every id in @charter.land.landmarks.size..@features.size {
    @features[id].recognized() is none
  }
  // Nothing is dated before its earliest year.
  claim every id in 0..@features.size { not is_too_early(@features[id].trace, @features[id].since) }

// What happened to one landmark, and when.
pub data History { fate: Fate, year: ChangeYear }

pub fn Bounds.aged(take charter: Charter, histories: [History], newcomers: [Feature]) -> Bounds {
  require histories.size == charter.land.landmarks.size
  require newcomers.all(newcomer => newcomer.trace.was is none)
  claim result.charter == charter

  // A date moves only if it's too early, and never past 1950.
  claim every id in 0..histories.size {
    result.features[id].since <= 1950
      and (result.features[id].since == histories[id].year
        or histories[id].year < (earliest_year(result.features[id].trace) else 0))
  }

  var features = List<Feature>()
  for id, landmark in charter.land.landmarks {
    history = histories[id]
    since = believable_year(trace_left_by(landmark.kind, history.fate), history.year)
    features.push(Feature.left_by(landmark, history.fate, since))
  }

  features.extend(newcomers)
  Bounds { charter, features, histories }
}

// Whether someone who has kept to the bounds so far could take this feature for the next marker.
pub fn Bounds.answers(self, step: Int, id: Int) -> Bool {
  landmark = @features[id].recognized() else return false
  @charter.clauses[step].fits(@charter.corners[step], landmark, @charter.land.ways)
}

// The harm to rule out is a puzzle that has no answer, or two. Going only by what can be seen
// today, each clause is answered by the next marker and by nothing else.
pub proof fn has_one_answer(bounds: Bounds, step: Int, id: Int) {
  require 0 <= step < bounds.charter.clauses.size and 0 <= id < bounds.features.size
  claim bounds.answers(step, id) == (id == bounds.charter.target(step))
}

// Rule 1 from end to end, with none of the code that judges a clause. Of all that stands today, the
// words of any copy can be read as the next marker in the charter's list, and as nothing else.
pub proof fn reads_only_one_way(bounds: Bounds, holes: [Int], step: Int, id: Int) {
  require 0 <= step < bounds.charter.markers.size and 0 <= id < bounds.features.size

  spec markers = bounds.charter.markers
  spec from = bounds.features[markers[step]].at
  spec seen = bounds.features[id]
  claim (id == markers[(step + 1) % markers.size])
    == (seen.trace.was is some(kind)
      and could_be_read_as(
        as_copied(bounds.charter, holes, step),
        from,
        kind,
        seen.at,
        bounds.charter.land.ways,
      ))
}

// The harm to rule out is an anachronism on the map, whatever year she turns it back to.
pub proof fn nothing_appears_early(bounds: Bounds, id: Int, year: Int) {
  require 0 <= id < bounds.features.size
  claim if bounds.features[id].in_year(year) is some(shown)
      and earliest_year(shown) is some(first) {
    year >= first
  }
}
