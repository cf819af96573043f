// Which cells a shape covers, and when covering fails.
import hexgrid { Cell, Orientation, Plane, Point, Region, origin }
import random
import ./covering_helpers { box, each_plane, is_inside, screen }
import ./helpers { patch }

test "a square covers a disc, whichever way it runs and however it's closed" {
  square = box(-20.0, -20.0, 20.0, 20.0)
  points = each(square, square.reversed(), square + [square[0]])
  expect screen.cover([points]) == Region(origin.disc(1))
  expect screen.cover([points, box(-5.0, -5.0, 5.0, 5.0)]) == Region(origin.ring(1))
  expect screen.cover([points, square]) == Region([])
}

expect screen.cover([box(1.0, 1.0, 4.0, 4.0)]) == Region([])
expect screen.cover([]) == Region([])
expect Plane(:flat_top, 1.0, Point(F64.nan(), 0.0)).cover([[]]) == Region([])

test "a loop of under three points encloses nothing, even through centers" {
  points = [screen.center(Cell(-3, 1)), screen.center(each(Cell(3, -1), Cell(-3, 4), Cell(2, 1)))]
  expect screen.cover([points[..each(0..=2)].list()]) == Region([])
}

test "a center on a side goes to the shape that has the points just short of it" {
  (left, right) = (box(-20.0, -20.0, 0.0, 20.0), box(0.0, -20.0, 20.0, 20.0))
  expect screen.cover([left]).cells() == [Cell(-1, 0), Cell(-1, 1), Cell(0, -1), origin]
  expect screen.cover([right]).cells() == [Cell(0, 1), Cell(1, -1), Cell(1, 0)]

  // With flat tops, that side runs along r.
  flat = Plane(:flat_top, 10.0)
  expect flat.cover([left]).has(origin) and not flat.cover([right]).has(origin)
}

test "covering fails as rounding its first bad point does" {
  (start, end) = (Point(0.0, 0.0), Point(0.0, 50.0))
  (lost, far) = (Point(F64.nan(), 0.0), Point(1e300, 0.0))
  expect screen.cover([[start, lost, end]]) fails :not_finite
  expect screen.cover([[start, far, end]]) fails :too_far
  expect screen.cover([[start, far, lost]]) fails :too_far
  expect screen.cover([[lost], [start, far, end]]) fails :not_finite
  expect Plane { ..screen, origin_at: lost }.cover([[start]]) fails :not_finite
}

test "any loops cover the centers that they enclose an odd number of times" (seed: u64) {
  plane = each_plane()
  var rng = random.new(seed)
  shape = List.filled_by(1 + rng.below(3), _ => {
    List.filled_by(rng.below(9), _ => Point(rng.float() - 0.5, rng.float() - 0.5) * 20.0)
  })

  placed = shape.map(points => points.map(point => {
    plane.origin_at + Point(point.x * plane.x_size, point.y * plane.y_size)
  }))

  unit = Plane(plane.orientation, 1.0)
  expect plane.cover(placed).cells()
    == patch(origin, 10).filter(cell => is_inside(unit.center(cell), shape))
}

test "a center that's barely inside is covered, and one barely outside isn't" {
  plane = Plane(each(Orientation.all), 0.7)
  cell = each(origin, Cell(3, -2))
  Point { x, y } = plane.center(cell)
  expect plane.cover([box(x - 1e-14, y - 1e-14, x + 1e-14, y + 1e-14)]) == Region([cell])
  expect plane.cover([box(x + 1e-14, y - 0.1, x + 0.1, y + 0.1)]) == Region([])
}
