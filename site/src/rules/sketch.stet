// How much of the parish the sketch map takes in.
import ./point { Point, sight }

// A square of land.
pub data Frame { west: Int, north: Int, side: Int }

// A square that's fitted round the ring of sight at her last mark and all of `places`.
pub fn Frame.fitted(last_mark: Point, places: [Point]) -> Frame {
  claim every at in places { result.holds(at.x, at.y) }
  claim result.holds(last_mark.x - 330, last_mark.y - 330)
  claim result.holds(last_mark.x + 330, last_mark.y + 330)

  var west = last_mark.x - sight, east = last_mark.x + sight
  var north = last_mark.y - sight, south = last_mark.y + sight
  for index, at in places {
    invariant west <= last_mark.x - sight and east >= last_mark.x + sight
    invariant north <= last_mark.y - sight and south >= last_mark.y + sight
    invariant every it in places[..index] { west <= it.x <= east and north <= it.y <= south }

    (west, east) = (min(west, at.x), max(east, at.x))
    (north, south) = (min(north, at.y), max(south, at.y))
  }

  side = max(east - west, south - north)
  Frame {
    west: west - (side - (east - west)) / 2,
    north: north - (side - (south - north)) / 2,
    side,
  }
}

spec fn Frame.holds(self, x: Int, y: Int) -> Bool {
  @west <= x <= @west + @side and @north <= y <= @north + @side
}

test "the frame is the ring of sight, until she goes beyond it" {
  mark = Point { x: 1000, y: 500 }
  expect Frame.fitted(mark, [mark.moved(-40, 12)]) == Frame { west: 670, north: 170, side: 660 }
  expect Frame.fitted(mark, [mark.moved(-670, 12)]) == Frame { west: 330, north: 0, side: 1000 }
  expect Frame.fitted(mark, [mark.moved(0, 670)]) == Frame { west: 500, north: 170, side: 1000 }
}
