const start = Point { x: 100, y: 100 }

test "she stops on her goal, and not beyond it" {
  var walker = Walker(start, 1000)
  walker.head_for(Point { x: 300, y: 100 })
  walker.go_on(1.0)
  expect walker.at() == Point { x: 250, y: 100 }
  walker.go_on(1.0)
  expect walker.at() == Point { x: 300, y: 100 } and walker.goal is none
}

test "a goal off the map ends at its edge" {
  var walker = Walker(start, 1000)
  walker.head_for(Point { x: -500, y: 100 })
  walker.go_on(1.0)
  expect walker.at() == Point { x: 0, y: 100 } and walker.goal is none
}

test "she's no faster on a slant" {
  var walker = Walker(start, 1000)
  walker.steer(3.0, 4.0, 1.0)
  expect walker.at() == Point { x: 190, y: 220 }
}

test "a long track stays small, and keeps both of its ends" {
  var walker = Walker(start, 1_000_000)
  for _ in 0..4000 { walker.steer(1.0, 0.0, 1.0) }
  expect walker.track.size <= 1500
  expect walker.track.first() == start and walker.track.last() == walker.at()
}
