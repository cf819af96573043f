import hexgrid { Cell, Diagonal, Layout, Orientation, Plane, Point, PointError, Vector, origin }
import random
import ./helpers { Coordinate, patch }

fn gap(a: Point, b: Point) -> F64 { (a.x - b.x).hypot(a.y - b.y) }

// Angles are clockwise from the east.
fn polar(distance: F64, degrees: F64) -> Point {
  Point(degrees.to_radians().cos(), degrees.to_radians().sin()) * distance
}

test "neighbors and corners are where trigonometry puts them" {
  (orientation, tilt) = each((Orientation.pointy_top, 0.0), (Orientation.flat_top, 30.0))
  middle = Point(100.0, -40.0)
  plane = Plane(orientation, 10.0, middle)
  for index in 0..6 {
    degrees = tilt + 60.0 * F64(index)
    neighbor = plane.center(origin.neighbors()[index])
    expect gap(neighbor, middle + polar(F64(300).sqrt(), degrees)) < 1e-9
    expect gap(plane.outline(origin)[index], middle + polar(10.0, degrees + 30.0)) < 1e-9
  }
}

test "any center is where trigonometry and each axis's size put it" (cell: Cell) {
  (orientation, tilt) = each((Orientation.pointy_top, 0.0), (Orientation.flat_top, 30.0))
  (x_size, y_size) = each((2.0, -5.0), (-0.25, 3.0))
  along_q = polar(F64(3).sqrt() * F64(cell.q), tilt)
  along_r = polar(F64(3).sqrt() * F64(cell.r), tilt + 60.0)

  center = Plane { orientation, x_size, y_size }.center(cell)
  error = gap(Point(center.x / x_size, center.y / y_size), along_q + along_r)
  expect error <= 1e-14 * (F64(cell.q).abs() + F64(cell.r).abs())
}

test "a point rounds to the cell whose center is nearest" {
  plane = Plane(each(Orientation.all), 2.5, Point(3.0, -7.0))
  var rng = random.new(1)
  for _ in 0..20_000 {
    point = Point(rng.float() - 0.5, rng.float() - 0.5) * 60.0
    cell = plane.cell_at(point)
    nearest = gap(point, plane.center(cell))
    expect cell.neighbors().all(other => nearest <= gap(point, plane.center(other)))
  }
}

test "a point on a border rounds to a cell that touches it" {
  plane = Plane(each(Orientation.all), 1.0)
  for cell in patch(origin, 4) {
    for edge in cell.edges() {
      [start, end] = edge.corners()
      expect start.cells().has(plane.cell_at(plane.corner(start)))
      expect edge.cells().has(plane.cell_at((plane.corner(start) + plane.corner(end)) / 2.0))
    }
  }
}

test "a stretched or reversed cell has the points just inside its outline" {
  plane = Plane {
    orientation: each(Orientation.all),
    x_size: each(0.001, -40.0),
    y_size: each(7.0, -1e6),
    origin_at: Point(12.0, 34.0),
  }

  for cell in patch(origin, 3) {
    for point in plane.outline(cell) {
      expect plane.cell_at(point * 0.999 + plane.center(cell) * 0.001) == cell
    }
  }
}

type Roundable = Int where -(1 << 45) < it < 1 << 45

test "a center rounds to its cell" (q: Roundable, r: Roundable, orientation: Orientation) {
  plane = Plane(orientation, 0.7)
  expect plane.cell_at(plane.center(Cell(q, r))) == Cell(q, r)
}

test "a far cell has the points inside its outline" (q: Roundable, r: Roundable) {
  plane = Plane(each(Orientation.all), each(1e-200, 0.7, -1e200))
  cell = Cell(q, r)
  for point in plane.outline(cell) {
    inward = (plane.center(cell) - point) * 0.1
    expect plane.cell_at(point + inward) == cell and plane.cell_at(point - inward) != cell
  }
}

// Two floats on opposite sides of 0 may be too far apart to subtract, so those are divided first.
fn sides_between(from: F64, to: F64, size: F64) -> F64 {
  if (from < 0.0) == (to < 0.0) { (to - from) / size } else { to / size - from / size }
}

test "on any plane, a point gets a cell beside it or is refused" (plane: Plane, point: Point) {
  in_sides = Point(
    sides_between(plane.origin_at.x, point.x, plane.x_size),
    sides_between(plane.origin_at.y, point.y, plane.y_size),
  )

  cell = plane.cell_at(point) catch _ {
    expect not (gap(in_sides, Point(0.0, 0.0)) < 1.49 * F64(1 << 45))
    return
  }

  // A corner is one side from the center, and at the limit a float's steps are 1/128 of a side.
  expect gap(in_sides, Plane(plane.orientation, 1.0).center(cell)) < 1.0 + 4.0 / 128.0
}

fn in_units(point: Point, units: Point) -> Point { Point(point.x * units.x, point.y * units.y) }

// Scaling by a power of two is exact, so the answers have to be too. The largest scales take the
// origin and the points to both ends of an F64's range, and some points beyond it.
test "a plane's units don't change its answers" (q: i8, r: i8, x: i8, y: i8) {
  plane = Plane {
    orientation: each(Orientation.all),
    x_size: 0.7,
    y_size: -1.3,
    origin_at: Point(F64(x), F64(y)),
  }

  (x_power, y_power) = each((-900, 900), (1016, 0), (0, 1016), (1016, 1016))
  units = Point(F64(1).ldexp(x_power), F64(1).ldexp(y_power))
  scaled = Plane {
    ..plane,
    x_size: plane.x_size * units.x,
    y_size: plane.y_size * units.y,
    origin_at: in_units(plane.origin_at, units),
  }

  for cell in [Cell(q, r), Cell(2 * Int(q), 2 * Int(r))] {
    expect scaled.center(cell) == in_units(plane.center(cell), units)
    expect scaled.outline(cell) == plane.outline(cell).map(point => in_units(point, units))
  }

  for point in [Point(F64(q), F64(r)) * 1.99, Point(F64(x), F64(y)) * -1.99] {
    expect scaled.cell_at(in_units(point, units)) == plane.cell_at(point)
  }
}

test "the outlines of neighboring cells meet at exactly the same points" (
  q: Coordinate,
  r: Coordinate,
  tip: Diagonal,
) {
  plane = Plane(each(Orientation.all), 0.7, Point(0.1, -0.3))
  corner = Cell(q, r).corner(tip)
  expect corner.cells().all(cell => plane.outline(cell).has(plane.corner(corner)))
}

expect "{PointError.not_finite}".contains("isn't finite")
expect "{PointError.too_far}".contains("too far")

test "a point that has no cell is refused" {
  plane = Plane(each(Orientation.all), 1.0)
  expect plane.cell_at(Point(F64.nan(), 0.0)) fails :not_finite
  expect plane.cell_at(Point(0.0, F64.infinity())) fails :not_finite
  expect plane.cell_at(plane.center(Cell(0, -(1 << 46)))) fails :too_far
  expect Plane(plane.orientation, 1e-300).cell_at(Point(1e300, 1e300)) fails :too_far

  adrift = Plane { ..plane, origin_at: Point(F64.nan(), 0.0) }
  expect adrift.cell_at(Point(0.0, 0.0)) fails :not_finite
}

test "rounding stops at 2^45, at both ends of both axes" {
  plane = Plane(each(Orientation.all), each(1.0, -0.7))
  way = each(Vector(1, 0), Vector(-1, 0), Vector(0, 1), Vector(0, -1), Vector(1, 1), Vector(-1, 1))
  step = plane.center(origin.plus(way))
  limit = 1 << 45
  expect plane.cell_at(step * (F64(limit) - 0.125)) == origin.plus(way.scaled(limit))
  for excess in [0.125, 0.875, 2.0, 1e15, 1e18, 1e30] {
    expect plane.cell_at(step * (F64(limit) + excess)) fails :too_far
  }
}

// Row 0 and column 0 stay at the origin, so shifting the even ones moves the odd ones back.
test "a layout shifts the rows or columns that its name says" {
  (line, along) = (each(-3..=3), each(-2..=2))
  (pointy, flat) = (Plane(:pointy_top, 1.0), Plane(:flat_top, 1.0))
  shift = if line % 2 == 0 { 0.0 } else { 0.5 }
  odd = F64(3).sqrt() * (F64(along) + shift)
  even = F64(3).sqrt() * (F64(along) - shift)
  across = 1.5 * F64(line)
  expect gap(pointy.center(Layout.odd_rows.cell(line, along)), Point(odd, across)) < 1e-9
  expect gap(pointy.center(Layout.even_rows.cell(line, along)), Point(even, across)) < 1e-9
  expect gap(flat.center(Layout.odd_columns.cell(along, line)), Point(across, odd)) < 1e-9
  expect gap(flat.center(Layout.even_columns.cell(along, line)), Point(across, even)) < 1e-9
}

// Cell(12, 0) is about 2.08e308 from the origin, which is more than an F64 holds.
const vast: Plane = Plane(:pointy_top, 1e307, origin_at: Point(-1e308, 0.0))

expect vast.cell_at(Point(1e308, 0.0)) == Cell(12, 0)
expect vast.center(Cell(12, 0)).x.is_near(1.0784609690826528e308, 1e294)
