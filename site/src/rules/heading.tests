fn heading_to(x: Int, y: Int) -> Heading { Heading.between(Point { x: 0, y: 0 }, Point { x, y }) }

test "each point of the compass is where it should be" {
  round = [(0, -9), (9, -9), (9, 0), (9, 9), (0, 9), (-9, 9), (-9, 0), (-9, -9)]
  expect round.map(((x, y)) => heading_to(x, y).word).join(" ")
    == "north north-east east south-east south south-west west north-west"
}

test "north gives way to north-east at 22.5 degrees" {
  expect heading_to(41, -100) == :north
  expect heading_to(42, -100) == :north_east
}

test "north could mean either of its neighbours, and nothing further round" {
  expect Heading.all.filter(other => Heading.north.could_mean(other))
    == [:north, :north_east, :north_west]
}
