// Where the grid lies on a screen, a map or a plot. Only this file computes in floats.
part of hexgrid

const root_3: F64 = F64(3).sqrt()

// An F64 has 53 bits. Up to this coordinate, 8 are left to say where a point is in its cell. Much
// farther out, rounding errors would be as large as the cells.
const max_rounded_coordinate = 1 << 45

pub data Point { x: F64, y: F64 }

pub Point is vector

pub fn Point.new(x: F64, y: F64) -> Point { Point { x, y } }

// The grid with flat tops is the one with pointed tops, turned 30 degrees clockwise.
pub type Orientation = pointy_top | flat_top

// The distance from a cell's center to its corners. A negative one reverses an axis.
pub type CellSize = F64 where it.is_finite() and it != 0.0

// Places the grid in a plane where y grows downward, or upward if `y_size` is negative. The two
// sizes differ if the axes have different units. `origin_at` is the center of Cell(0, 0).
pub data Plane {
  orientation: Orientation,
  x_size: CellSize,
  y_size: CellSize,
  origin_at: Point = Point { x: 0.0, y: 0.0 },
}

// Why a point has no cell.
pub type PointError = not_finite | too_far

PointError is Shown {
  fn text(self) -> LogLine {
    match self {
      :not_finite => "the point or the plane's origin isn't finite"
      :too_far => "the point is too far from the origin for floats to say which cell it's in"
    }
  }
}

// A plane of regular hexagons, whose sides are `size` long.
pub fn Plane.new(
  orientation: Orientation,
  size: CellSize,
  origin_at: Point = Point { x: 0.0, y: 0.0 },
) -> Plane {
  Plane { orientation, x_size: size, y_size: size, origin_at }
}

pub fn Plane.center(self, cell: Cell) -> Point { @point(F64(cell.q), F64(cell.r)) }

pub fn Plane.corner(self, corner: Corner) -> Point {
  third = if corner.tip is :north { 1.0 / 3.0 } else { -1.0 / 3.0 }
  @point(F64(corner.cell.q) + third, F64(corner.cell.r) - 2.0 * third)
}

// A cell's corners, to draw it by. Neighbors get exactly the same points for those that they share.
pub fn Plane.outline(self, cell: Cell) -> [Point; 6] {
  map_six(cell.corners(), corner => @corner(corner))
}

// The cell that a point is in. Within a float's rounding error of a border, it may be either cell.
pub fn Plane.cell_at(self, point: Point) -> Cell fails PointError {
  claim never panics
  claim (fails :not_finite)
    == not [point.x, point.y, @origin_at.x, @origin_at.y].all(number => number.is_finite())

  if not point.is_finite() or not @origin_at.is_finite() { fail :not_finite }
  x = to_sides(point.x, @origin_at.x, @x_size)
  y = to_sides(point.y, @origin_at.y, @y_size)
  cell = match @orientation {
    :pointy_top => nearest_cell(x / root_3 - y / 3.0, y / 1.5)
    :flat_top => nearest_cell(x / 1.5, y / root_3 - x / 3.0)
  }

  cell else fail :too_far
}

fn Point.is_finite(self) -> Bool { @x.is_finite() and @y.is_finite() }

fn Plane.point(self, q: F64, r: F64) -> Point {
  (x, y) = match @orientation {
    :pointy_top => (root_3 * (q + r / 2.0), 1.5 * r)
    :flat_top => (1.5 * q, root_3 * (r + q / 2.0))
  }

  Point(from_sides(x, @origin_at.x, @x_size), from_sides(y, @origin_at.y, @y_size))
}

// How many of a cell's sides a position on one axis is from `start`. The gap between two floats may
// be too large for a float, but half of it never is.
fn to_sides(position: F64, start: F64, size: CellSize) -> F64 {
  gap = position - start
  if gap.is_finite() { gap / size } else { (position / 2.0 - start / 2.0) / size * 2.0 }
}

// The reverse of `to_sides`.
fn from_sides(sides: F64, start: F64, size: CellSize) -> F64 {
  gap = sides * size
  if gap.is_finite() { start + gap } else { (start / 2.0 + sides / 2.0 * size) * 2.0 }
}

// The point is in a rhombus whose corners are four cells' centers, and the nearest is one of those.
fn nearest_cell(q: F64, r: F64) -> Cell? {
  // The limit is written out, as README.md gives it, so that a change to the constant is noticed.
  claim (result is not none) == (q.abs() <= F64(1 << 45) and r.abs() <= F64(1 << 45))
  claim if result is some(cell) { is_in_hexagon(offset(q, cell.q), offset(r, cell.r)) }

  // The floor of a point that's just past the upper limit would still be in range.
  if q > F64(max_rounded_coordinate) or r > F64(max_rounded_coordinate) { return none }
  low_q = try q.floor().to_int(-max_rounded_coordinate, max_rounded_coordinate)
  low_r = try r.floor().to_int(-max_rounded_coordinate, max_rounded_coordinate)
  (past_q, past_r) = (q - q.floor(), r - r.floor())
  step = nearest_in_rhombus(past_q, past_r)
  cell = Cell(low_q, low_r).plus(step)
  proof offset_from_floor(q, low_q, step.q)
  proof offset_from_floor(r, low_r, step.r)
  proof equal_offsets_agree(
    past_q - F64(step.q),
    past_r - F64(step.r),
    offset(q, cell.q),
    offset(r, cell.r),
  )
  cell
}

// The nearest of those four centers. It and the point are measured from the one at the floor.
fn nearest_in_rhombus(q: F64, r: F64) -> Vector {
  proved require 0.0 <= q <= 1.0 and 0.0 <= r <= 1.0

  claim 0 <= result.q <= 1 and 0 <= result.r <= 1
  claim is_in_hexagon(q - F64(result.q), r - F64(result.r))

  // The point's projections on the two axes, in half steps.
  along_q = 2.0 * q + r
  along_r = 2.0 * r + q
  if along_q < 1.0 and along_r < 1.0 { return Vector(0, 0) }
  if along_q >= 2.0 and along_r >= 2.0 { return Vector(1, 1) }
  if q >= r { Vector(1, 0) } else { Vector(0, 1) }
}

// `x - whole`, with both measured from x's floor so that the numbers stay small.
spec fn offset(x: F64, whole: Int) -> F64 { (x - x.floor()) - (F64(whole) - x.floor()) }

// Whether a displacement from a cell's center stays within its three pairs of opposite sides.
spec fn is_in_hexagon(q: F64, r: F64) -> Bool {
  opaque
  side = 1.0 + 1e-12
  (2.0 * q + r).abs() <= side and (2.0 * r + q).abs() <= side and (q - r).abs() <= side
}
