import hexgrid { Cell, Direction, Orientation, Plane, Point, Region, Vector, origin }
import random
import ./helpers { part_of_a_disc, patch }

const screen: Plane = Plane(:pointy_top, 10.0)

fn box(left: F64, top: F64, right: F64, bottom: F64) -> List<Point> {
  [Point(left, top), Point(right, top), Point(right, bottom), Point(left, bottom)]
}

test "a square covers a disc, whichever way it runs and however it's closed" {
  square = box(-20.0, -20.0, 20.0, 20.0)
  points = each(square, square.reversed(), square + [square[0]])
  expect screen.cover([points]) == Region(origin.disc(1))
  expect screen.cover([points, box(-5.0, -5.0, 5.0, 5.0)]) == Region(origin.ring(1))
  expect screen.cover([points, square]) == Region([])
}

expect screen.cover([box(1.0, 1.0, 4.0, 4.0)]) == Region([])
expect screen.cover([]) == Region([])
expect Plane(:flat_top, 1.0, Point(F64.nan(), 0.0)).cover([[]]) == Region([])

test "a loop of under three points encloses nothing, even through centers" {
  points = [screen.center(Cell(-3, 1)), screen.center(each(Cell(3, -1), Cell(-3, 4), Cell(2, 1)))]
  expect screen.cover([points[..each(0..=2)].list()]) == Region([])
}

test "a center on a side goes to the shape that has the points just short of it" {
  (left, right) = (box(-20.0, -20.0, 0.0, 20.0), box(0.0, -20.0, 20.0, 20.0))
  expect screen.cover([left]).cells() == [Cell(-1, 0), Cell(-1, 1), Cell(0, -1), origin]
  expect screen.cover([right]).cells() == [Cell(0, 1), Cell(1, -1), Cell(1, 0)]

  // With flat tops, that side runs along r.
  flat = Plane(:flat_top, 10.0)
  expect flat.cover([left]).has(origin) and not flat.cover([right]).has(origin)
}

test "covering fails as rounding its first bad point does" {
  (start, end) = (Point(0.0, 0.0), Point(0.0, 50.0))
  (lost, far) = (Point(F64.nan(), 0.0), Point(1e300, 0.0))
  expect screen.cover([[start, lost, end]]) fails :not_finite
  expect screen.cover([[start, far, end]]) fails :too_far
  expect screen.cover([[start, far, lost]]) fails :too_far
  expect screen.cover([[lost], [start, far, end]]) fails :not_finite
  expect Plane { ..screen, origin_at: lost }.cover([[start]]) fails :not_finite
}

// Ordinary, stretched and reversed planes, and those at both ends of an F64's range.
fn each_plane() -> Plane {
  (x_size, y_size, x, y) = each(
    (10.0, 10.0, 0.0, 0.0),
    (0.7, -1.3, 0.1, -0.3),
    (-1e-200, -1e200, 3e-199, 1.0),
    (-1e-310, 1e-310, 0.0, 0.0),
    (1e306, 1e306, -1e308, 1e308),
  )

  Plane { orientation: each(Orientation.all), x_size, y_size, origin_at: Point(x, y) }
}

// Counts the sides that a ray from the point crosses, heading east.
fn is_inside(point: Point, shape: [List<Point>]) -> Bool {
  var crossings = 0
  for points in shape {
    for at, a in points {
      b = points[(at + 1) % points.size]
      if (a.y > point.y) == (b.y > point.y) { continue }
      if point.x < a.x + (point.y - a.y) / (b.y - a.y) * (b.x - a.x) { crossings += 1 }
    }
  }

  crossings % 2 == 1
}

test "any loops cover the centers that they enclose an odd number of times" (seed: u64) {
  plane = each_plane()
  var rng = random.new(seed)
  shape = List.filled_by(1 + rng.below(3), _ => {
    List.filled_by(rng.below(9), _ => Point(rng.float() - 0.5, rng.float() - 0.5) * 20.0)
  })

  placed = shape.map(points => points.map(point => {
    plane.origin_at + Point(point.x * plane.x_size, point.y * plane.y_size)
  }))

  unit = Plane(plane.orientation, 1.0)
  expect plane.cover(placed).cells()
    == patch(origin, 10).filter(cell => is_inside(unit.center(cell), shape))
}

test "a center that's barely inside is covered, and one barely outside isn't" {
  plane = Plane(each(Orientation.all), 0.7)
  cell = each(origin, Cell(3, -2))
  Point { x, y } = plane.center(cell)
  expect plane.cover([box(x - 1e-14, y - 1e-14, x + 1e-14, y + 1e-14)]) == Region([cell])
  expect plane.cover([box(x + 1e-14, y - 0.1, x + 0.1, y + 0.1)]) == Region([])
}

fn drawn(region: Region, plane: Plane) -> List<List<Point>> {
  loops = region.outlines().flat_map(outline => outline.loops())
  loops.map(corners => corners.map(corner => plane.corner(corner)))
}

test "covering a region's outlines gives it back" (seed: u64) {
  (plane, region) = (each_plane(), Region(part_of_a_disc(seed)))
  expect plane.cover(drawn(region, plane)) == region
}

type Drawable = Int where -(1 << 45) + 6 <= it <= (1 << 45) - 6

test "so does covering far ones" (seed: u64, q: Drawable, r: Drawable, orientation: Orientation) {
  near = Region(part_of_a_disc(seed))
  (plane, region) = (Plane(orientation, 0.7), near.union(near.plus(Vector(q, r))))
  expect plane.cover(drawn(region, plane)) == region
}

test "the outline of a cell at 2^45 is too far to cover, though its center rounds to it" {
  plane = Plane(:flat_top, 1.0)
  (last, inner) = (Cell(1 << 45, 0), Cell((1 << 45) - 1, 0))
  expect plane.cell_at(plane.center(last)) == last
  expect plane.cover([plane.outline(last).list()]) fails :too_far
  expect plane.cover([plane.outline(inner).list()]) == Region([inner])
}

// Floats are 256 apart there.
test "outlines cover back where the size is just twice the gap between floats" {
  plane = Plane(each(Orientation.all), 512.0, Point(1.8e18, 1.8e18))
  region = Region(origin.disc(5)).difference(Region(origin.ring(2)))
  expect region.count() == 79 and plane.cover(drawn(region, plane)) == region
}

test "with a smaller size, an outline may cover other cells, and doesn't fail" {
  plane = Plane(:pointy_top, 140.0, Point(1.8e18, 0.0))
  expect plane.cover([plane.outline(origin).list()]) == Region([])
}

// An origin's coordinate, of any magnitude, and a size of two to three times the gap between floats
// there. The next power of two, where that gap doubles, is more than 2^45 cells away.
fn coarse_axis(edit rng: random.Rng) -> (F64, F64) {
  exponent = match rng.below(4) {
    0 => -1_024 + rng.below(8)
    1 => 1_024
    else => -1_074 + rng.below(2_099)
  }

  start = (0.5 + 0.4 * rng.float() * F64(rng.below(2))).ldexp(exponent)
  gap = start.nextafter(F64.infinity()) - start
  size = gap * (2.0 + rng.float() * F64(rng.below(2)))
  (start * F64(2 * rng.below(2) - 1), size * F64(2 * rng.below(2) - 1))
}

test "outlines cover back however coarse floats are, if the sizes allow for it" (
  seed: u64,
  q: Drawable,
  r: Drawable,
  orientation: Orientation,
) {
  var rng = random.new(seed)
  ((x, x_size), (y, y_size)) = (coarse_axis(edit rng), coarse_axis(edit rng))
  plane = Plane { orientation, x_size, y_size, origin_at: Point(x, y) }
  near = Region(part_of_a_disc(seed))
  region = near.union(near.plus(Vector(q, r)))
  expect plane.cover(drawn(region, plane)) == region
}

// Cuts a triangle in three at a point that's strictly inside, `depth` times over. All of the points
// are centers or midway between two, so that sides run through centers and meet at them.
fn split(corners: [Cell; 3], depth: Int, edit rng: random.Rng) -> List<[Cell; 3]> {
  [a, b, c] = corners
  inner = patch(origin, 16)
    .filter(cell => turn(a, b, cell) > 0 and turn(b, c, cell) > 0 and turn(c, a, cell) > 0)

  middle = rng.choice(inner) else return [corners]
  if depth == 0 { return [corners] }
  [[a, b, middle], [b, c, middle], [c, a, middle]].flat_map(
    part => split(part, depth - 1, edit rng)
  )
}

fn turn(a: Cell, b: Cell, c: Cell) -> Int { (b.q - a.q) * (c.r - a.r) - (b.r - a.r) * (c.q - a.q) }

fn expect_shared_out(plane: Plane, whole: List<Point>, tiles: [List<Point>]) {
  shares = tiles.flat_map(tile => plane.cover([tile]).cells().list())
  expect shares.sorted() == plane.cover([whole]).cells()
}

test "triangles that tile an area share out its cells" (seed: u64, orientation: Orientation) {
  plane = Plane(orientation, 0.7, Point(0.1, -0.3))
  halves = Plane(orientation, 0.35, plane.origin_at)
  whole = [Cell(-16, -16), Cell(16, -16), Cell(-16, 16)]
  var rng = random.new(seed)
  tiles = split(whole, 3, edit rng).map(tile => tile.map(cell => halves.center(cell)))
  expect_shared_out(plane, whole.map(cell => halves.center(cell)), tiles)
}

test "districts share out their cells if each lists the corner that's along its side" {
  (a, b) = (screen.center(Cell(0, -5)), screen.center(Cell(0, 5)))
  (l, r) = (Point(-100.0, 0.0), Point(100.0, 0.0))
  m = screen.center(each(Cell(0, 3), Cell(0, -3)))
  expect_shared_out(screen, [a, r, b, l], [[a, m, b, l], [a, r, m], [m, r, b]])
}

// As floats, the three centers aren't quite in line.
test "a district that leaves that corner out may lose cells" {
  (a, m, b) = (screen.center(Cell(0, -5)), screen.center(Cell(0, 3)), screen.center(Cell(0, 5)))
  (l, r) = (Point(-100.0, 0.0), Point(100.0, 0.0))
  found =
    screen.cover([[a, b, l]]).union(screen.cover([[a, r, m]])).union(screen.cover([[m, r, b]]))
  expect screen.cover([[a, r, b, l]]).difference(found).cells()
    == [Cell(0, 1), Cell(0, 2), Cell(0, 3)]
}

test "listing the corners works along any line of centers" (seed: u64, side: Direction) {
  plane = each_plane()
  var rng = random.new(seed)
  way = side.vector().plus(side.rotated(1).vector().scaled(rng.below(2)))
  steps = [-4] + [-3, -2, -1, 0, 1, 2, 3].filter(_ => rng.below(2) == 0) + [4]
  seam = steps.map(step => plane.center(origin.plus(way.scaled(step))))
  left = plane.center(origin.plus(way.rotated(-1).scaled(3)))
  right = plane.center(origin.plus(way.rotated(2).scaled(3)))
  fan = List.filled_by(seam.size - 1, at => [seam[at], right, seam[at + 1]].list())
  expect_shared_out(plane, [seam[0], right, seam[seam.size - 1], left], [seam + [left]] + fan)
}

// Each sliver is one float wide, so any rounding would put their sides out of order.
test "slivers that fan out past a line of centers share them out" {
  plane = Plane(each(Orientation.all), each(0.7, -10.0), Point(0.1, -0.3))
  way = each(Vector(1, 0), Vector(0, 1), Vector(2, 1), Vector(-1, 3))
  apex = plane.center(origin.minus(way.scaled(3)))
  tip = plane.center(origin.plus(way.scaled(4)))
  is_steep = (tip.y - apex.y).abs() > (tip.x - apex.x).abs()
  across = if is_steep { Point(1.0, 0.0) } else { Point(0.0, 1.0) }
  gap = (tip.x * across.x + tip.y * across.y).abs() * F64.epsilon()
  tips =
    [tip - across] + List.filled_by(33, at => tip + across * (F64(at - 16) * gap)) + [tip + across]
  tiles = List.filled_by(tips.size - 1, at => [apex, tips[at], tips[at + 1]].list())
  expect_shared_out(plane, [apex] + tips, tiles)
}

test "long slivers that cross each other cover the few centers in them" (seed: u64) {
  plane = Plane(each(Orientation.all), 1.0)
  var rng = random.new(seed)
  (start, end) = (Point(rng.float(), rng.float()), Point(rng.float(), rng.float() - 0.5) * 900.0)
  points = List.filled_by(3 + rng.below(6), at => {
    (if at % 2 == 0 { start } else { end }) + Point(rng.float(), rng.float()) * 0.03
  })

  near = Region(plane.cell_at(start).line_to(plane.cell_at(end))).grown(2)
  expect plane.cover([points]).cells()
    == near.cells().filter(cell => is_inside(plane.center(cell), [points]))
}

test "one loop can join two districts that are trillions of cells apart" {
  far = each(Vector(1 << 44, 0), Vector(7_000_000_000_001, -3_000_000_000_000))
  (here, there) = (Region(origin.disc(2)), Region(origin.disc(1)).plus(far))
  (first, second) = (drawn(here, screen)[0], drawn(there, screen)[0])
  expect screen.cover([first + [first[0]] + second + [second[0]]]) == here.union(there)
}

// It runs midway between two rows of centers.
test "a sliver that's trillions of cells long may cover nothing" {
  expect screen.cover([[Point(0.0, 7.5), Point(1e14, 7.5), Point(1e14, 7.504)]]) == Region([])
}

// It has the area of 1,000 cells. The count was worked out separately, in exact fractions.
test "a sliver's cells are found however far apart they are" {
  (start, end) = (Point(0.3, 0.4), Point(7.1e12, 1.234567e12))
  (beside, between) = (Point(0.3, 0.4 + 7.32e-8), Point(0.3, 0.4 + 3e-8))
  expect screen.cover([[start, end, beside]]).count() == 1_009
  expect_shared_out(screen, [start, end, beside], [[start, end, between], [between, end, beside]])
}

test "slivers that reach to the limit share out their cells" (q: Drawable, r: Drawable, seed: u64) {
  set_time_limit(120s)
  plane = Plane(each(Orientation.all), 1.0)
  var rng = random.new(seed)

  // The nudge keeps them off a line of centers, where they'd have trillions of cells.
  tip = plane.center(Cell(q, r)) * 0.5 + Point(rng.float(), rng.float()) * 1e12
  base = Point(rng.float(), rng.float())
  (left, right) = (base - Point(1e-11, 0.0), base + Point(1e-11, 0.0))
  middle = base + Point(3e-12, 0.0)
  expect_shared_out(plane, [left, tip, right], [[left, tip, middle], [middle, tip, right]])
}

test "on any plane, a side and its way back enclose nothing" (plane: Plane, a: Point, b: Point) {
  _ = (plane.cell_at(a), plane.cell_at(b)) catch _ { return }
  expect plane.cover([[a, b]]) == Region([])
}

test "nor do they between any two cells" (from: (Drawable, Drawable), to: (Drawable, Drawable)) {
  plane = Plane(each(Orientation.all), 0.7, Point(0.1, -0.3))
  ends = [plane.center(Cell(from.0, from.1)), plane.center(Cell(to.0, to.1))]
  expect plane.cover([ends.list()]) == Region([])
}

// The most cells that README.md allows a shape with these points.
fn box_limit(plane: Plane, points: [Point]) -> F64 {
  width = spread(points.map(point => point.x)) / plane.x_size.abs()
  height = spread(points.map(point => point.y)) / plane.y_size.abs()
  (width + 1.0) * (height + 1.0)
}

fn spread(numbers: [F64]) -> F64 {
  (numbers.max_by(number => number) else 0.0) - (numbers.min_by(number => number) else 0.0)
}

test "a sliver with almost no area may cover a whole row of centers" {
  plane = Plane(:pointy_top, 1.0)
  sliver = [Point(0.0, 0.0), Point(1e5, 0.0), Point(0.0, -1e-9)]
  expect plane.cover([sliver]).cells() == Cell(1, 0).line_to(Cell(57_735, 0))
  expect box_limit(plane, sliver).floor() == 100_001.0
  expect plane.cover([[Point(0.0, 0.0), Point(1e5, 0.0), Point(0.0, 1e-9)]]) == Region([])
}

// The points are on centers or barely off them, so that a thin box holds as many as it can.
test "a shape covers no more cells than its bounding box allows" (seed: u64) {
  plane = each_plane()
  var rng = random.new(seed)
  (columns, rows, nudge) = (1 + rng.below(12), 1 + rng.below(12), F64(rng.below(3)) * 1e-9)
  shape = List.filled_by(1 + rng.below(3), _ => List.filled_by(rng.below(9), _ => {
    plane.center(Cell(rng.below(columns), rng.below(rows)))
      + Point((rng.float() - 0.5) * plane.x_size, (rng.float() - 0.5) * plane.y_size) * nudge
  }))

  expect F64(plane.cover(shape).count()) <= box_limit(plane, shape.flatten())
}

test "nor does a shape that fills its box, however thin" (q: i8, r: i8) {
  plane = each_plane()
  (start, end) = (plane.center(origin), plane.center(Cell(q % 12, r % 12)))
  margin = Point(plane.x_size.abs(), plane.y_size.abs()) * 1e-9
  low = Point(min(start.x, end.x), min(start.y, end.y)) - margin
  high = Point(max(start.x, end.x), max(start.y, end.y)) + margin
  points = box(low.x, low.y, high.x, high.y)
  expect 1.0 <= F64(plane.cover([points]).count()) <= box_limit(plane, points)
}
