import ./land { Course }

fn way_to(course: Course, x: Int, y: Int) -> Way {
  Way { course, through: [Point { x: 0, y: 0 }, Point { x, y }] }
}

test "a thing seems to be on the ditch within 40 yards of its side or its end" {
  ditch = way_to(:ditch, 300, 0)
  for (x, y) in [(150, 40), (77, -39), (340, 0), (-24, 32)] {
    expect seems_on(ditch, Point { x, y })
  }

  for (x, y) in [(150, 41), (77, -41), (341, 0), (-25, 32)] {
    expect not seems_on(ditch, Point { x, y })
  }
}

// This reach bulges 17 yards to the east.
test "a brook is measured from its bends" {
  brook = way_to(:brook(:alder), 0, 200)
  expect seems_on(brook, Point { x: 57, y: 100 }) and not seems_on(brook, Point { x: 58, y: 100 })
  expect not seems_on(brook, Point { x: -35, y: 100 })
}
