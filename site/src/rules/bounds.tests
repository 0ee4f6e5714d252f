import ./charter { square_charter }
import ./point { Point }

// A square of 200 yards, whose corners are features 0 to 3. Feature 4 is an old willow 100 yards
// east of the second corner, and 5 is a modern oak in the middle.
pub fn square_bounds() -> Bounds {
  ruin = History { fate: :ruined, year: 1600 }
  young_oak = Feature { at: Point { x: 100, y: 100 }, trace: :jubilee_oak, since: 1897 }
  Bounds.aged(square_charter(), List.filled(5, ruin), [young_oak])
}

test "the stump answers to the hollow oak, and the young oak doesn't" {
  bounds = square_bounds()
  expect bounds.features.map(feature => feature.trace)
    == [:hollow_stump, :may_thicket, :rushy_hollow, :socket_stone, :pollard, :jubilee_oak]
  expect bounds.answers(3, 0) and not bounds.answers(3, 5)
}
