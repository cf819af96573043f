// How many cells a shape can cover, given its bounding box.
import hexgrid { Cell, Plane, Point, Region, origin }
import random
import ./covering_helpers { box, each_plane }

// The most cells that README.md allows a shape with these points.
fn box_limit(plane: Plane, points: [Point]) -> F64 {
  width = spread(points.map(point => point.x)) / plane.x_size.abs()
  height = spread(points.map(point => point.y)) / plane.y_size.abs()
  (width + 1.0) * (height + 1.0)
}

fn spread(numbers: [F64]) -> F64 {
  (numbers.max_by(number => number) else 0.0) - (numbers.min_by(number => number) else 0.0)
}

test "a sliver with almost no area may cover a whole row of centers" {
  plane = Plane(:pointy_top, 1.0)
  sliver = [Point(0.0, 0.0), Point(1e5, 0.0), Point(0.0, -1e-9)]
  expect plane.cover([sliver]).cells() == Cell(1, 0).line_to(Cell(57_735, 0))
  expect box_limit(plane, sliver).floor() == 100_001.0
  expect plane.cover([[Point(0.0, 0.0), Point(1e5, 0.0), Point(0.0, 1e-9)]]) == Region([])
}

// The points are on centers or barely off them, so that a thin box holds as many as it can.
test "a shape covers no more cells than its bounding box allows" (seed: u64) {
  plane = each_plane()
  var rng = random.new(seed)
  (columns, rows, nudge) = (1 + rng.below(12), 1 + rng.below(12), F64(rng.below(3)) * 1e-9)
  shape = List.filled_by(1 + rng.below(3), _ => List.filled_by(rng.below(9), _ => {
    plane.center(Cell(rng.below(columns), rng.below(rows)))
      + Point((rng.float() - 0.5) * plane.x_size, (rng.float() - 0.5) * plane.y_size) * nudge
  }))

  expect F64(plane.cover(shape).count()) <= box_limit(plane, shape.flatten())
}

test "a shape that fills its bounding box keeps to the box's limit, however thin" (q: i8, r: i8) {
  plane = each_plane()
  (start, end) = (plane.center(origin), plane.center(Cell(q % 12, r % 12)))
  margin = Point(plane.x_size.abs(), plane.y_size.abs()) * 1e-9
  low = Point(min(start.x, end.x), min(start.y, end.y)) - margin
  high = Point(max(start.x, end.x), max(start.y, end.y)) + margin
  points = box(low.x, low.y, high.x, high.y)
  expect 1.0 <= F64(plane.cover([points]).count()) <= box_limit(plane, points)
}
