const here = Point { x: 0, y: 0 }

fn thorn(x: Int, y: Int) -> Landmark { Landmark { at: Point { x, y }, kind: :thorn } }

test "a bare clause fits its kind anywhere in sight, but not underfoot" {
  clause = Clause { kind: :thorn }
  expect clause.fits(here, thorn(0, 330), [])
  expect not clause.fits(here, thorn(1, 330), [])
  expect not clause.fits(here, thorn(0, 0), [])
  expect not Clause { kind: :willow }.fits(here, thorn(0, 100), [])
}

test "a heading is read generously" {
  clause = Clause { kind: :thorn, heading: :north }
  expect clause.fits(here, thorn(0, -100), []) and clause.fits(here, thorn(-100, -60), [])
  expect not clause.fits(here, thorn(100, -10), []) and not clause.fits(here, thorn(0, 100), [])
}

test "to go along a ditch, it has to be the same ditch at both ends" {
  ways = [
    Way { course: :ditch, through: [here, thorn(100, 0).at] },
    Way { course: :ditch, through: [thorn(0, 100).at, thorn(0, 200).at] },
    Way { course: :salt_way, through: [here, thorn(-100, 0).at] },
  ]
  thorns = [thorn(100, 0), thorn(0, 100), thorn(-100, 0)]
  along = Clause { kind: :thorn, via: :along(:ditch) }
  on = Clause { kind: :thorn, via: :on(:ditch) }
  expect thorns.map(it => along.fits(here, it, ways)) == [true, false, false]
  expect thorns.map(it => on.fits(here, it, ways)) == [true, true, false]
}
