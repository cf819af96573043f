// Covering shapes that are far longer than they are wide.
import hexgrid { Cell, Orientation, Plane, Point, Region, Vector, origin }
import random
import ./covering_helpers { Drawable, drawn, expect_shared_out, is_inside, screen }

// Each sliver is one float wide, so any rounding would put their sides out of order.
test "slivers that fan out past a line of centers share them out" {
  plane = Plane(each(Orientation.all), each(0.7, -10.0), Point(0.1, -0.3))
  way = each(Vector(1, 0), Vector(0, 1), Vector(2, 1), Vector(-1, 3))
  apex = plane.center(origin.minus(way.scaled(3)))
  tip = plane.center(origin.plus(way.scaled(4)))
  is_steep = (tip.y - apex.y).abs() > (tip.x - apex.x).abs()
  across = if is_steep { Point(1.0, 0.0) } else { Point(0.0, 1.0) }
  gap = (tip.x * across.x + tip.y * across.y).abs() * F64.epsilon()
  tips =
    [tip - across] + List.filled_by(33, at => tip + across * (F64(at - 16) * gap)) + [tip + across]
  tiles = List.filled_by(tips.size - 1, at => [apex, tips[at], tips[at + 1]].list())
  expect_shared_out(plane, [apex] + tips, tiles)
}

test "long slivers that cross each other cover the few centers in them" (seed: u64) {
  plane = Plane(each(Orientation.all), 1.0)
  var rng = random.new(seed)
  (start, end) = (Point(rng.float(), rng.float()), Point(rng.float(), rng.float() - 0.5) * 900.0)
  points = List.filled_by(3 + rng.below(6), at => {
    (if at % 2 == 0 { start } else { end }) + Point(rng.float(), rng.float()) * 0.03
  })

  near = Region(plane.cell_at(start).line_to(plane.cell_at(end))).grown(2)
  expect plane.cover([points]).cells()
    == near.cells().filter(cell => is_inside(plane.center(cell), [points]))
}

// It runs midway between two rows of centers.
test "a sliver that's trillions of cells long may cover nothing" {
  expect screen.cover([[Point(0.0, 7.5), Point(1e14, 7.5), Point(1e14, 7.504)]]) == Region([])
}

// It has the area of 1,000 cells. The count was worked out separately, in exact fractions.
test "a sliver's cells are found however far apart they are" {
  (start, end) = (Point(0.3, 0.4), Point(7.1e12, 1.234567e12))
  (beside, between) = (Point(0.3, 0.4 + 7.32e-8), Point(0.3, 0.4 + 3e-8))
  expect screen.cover([[start, end, beside]]).count() == 1_009
  expect_shared_out(screen, [start, end, beside], [[start, end, between], [between, end, beside]])
}

test "slivers that reach to the limit share out their cells" (q: Drawable, r: Drawable, seed: u64) {
  set_time_limit(120s)
  plane = Plane(each(Orientation.all), 1.0)
  var rng = random.new(seed)

  // The nudge keeps them off a line of centers, where they'd have trillions of cells.
  tip = plane.center(Cell(q, r)) * 0.5 + Point(rng.float(), rng.float()) * 1e12
  base = Point(rng.float(), rng.float())
  (left, right) = (base - Point(1e-11, 0.0), base + Point(1e-11, 0.0))
  middle = base + Point(3e-12, 0.0)
  expect_shared_out(plane, [left, tip, right], [[left, tip, middle], [middle, tip, right]])
}

test "one loop can join two districts that are trillions of cells apart" {
  far = each(Vector(1 << 44, 0), Vector(7_000_000_000_001, -3_000_000_000_000))
  (here, there) = (Region(origin.disc(2)), Region(origin.disc(1)).plus(far))
  (first, second) = (drawn(here, screen)[0], drawn(there, screen)[0])
  expect screen.cover([first + [first[0]] + second + [second[0]]]) == here.union(there)
}

test "on any plane, a side and its way back enclose nothing" (plane: Plane, a: Point, b: Point) {
  _ = (plane.cell_at(a), plane.cell_at(b)) catch _ { return }
  expect plane.cover([[a, b]]) == Region([])
}

test "a side between any two cells and its way back enclose nothing" (
  from: (Drawable, Drawable),
  to: (Drawable, Drawable),
) {
  plane = Plane(each(Orientation.all), 0.7, Point(0.1, -0.3))
  ends = [plane.center(Cell(from.0, from.1)), plane.center(Cell(to.0, to.1))]
  expect plane.cover([ends.list()]) == Region([])
}
