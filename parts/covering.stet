// From a shape to the cells whose centers are inside it.
//
// Rounding a point or a side could turn a sliver of a tiling inside out, and give a center to three
// tiles. So the points are converted exactly, and nothing here is computed in floats.
part of hexgrid

// The cells whose centers the shape's loops enclose an odd number of times. Each loop closes from
// its last point to its first. Shapes that tile an area share out its cells, with none twice and
// none missed, so long as a corner that lies along another shape's side is listed by both. It fails
// as `cell_at` does, for the first point that has no cell.
pub fn Plane.cover(self, shape: [List<Point>]) -> Region fails PointError {
  spec all = shape.flatten()
  spec refusal = if all.first_where(point => @refusal(point) is not none) is some(bad) {
    @refusal(bad)
  } else {
    none
  }

  claim (fails :not_finite) == (refusal == :not_finite)
  claim (fails :too_far) == (refusal == :too_far)

  points = shape.flatten()
  for at, point in points {
    invariant every i in 0..at { @refusal(points[i]) is none }

    _ = @cell_at(point)
  }

  // With no points, the origin hasn't been checked, and may not be finite.
  if points.is_empty() { return Region([]) }

  ruler = Ruler(self, points)
  var strokes = List<Stroke>()
  for corners in shape {
    var previous = ruler.locate(corners.last() else continue)
    for corner in corners {
      next = ruler.locate(corner)
      strokes.extend(ruler.strokes_between(previous, next))
      previous = next
    }
  }

  region_of(enclosed_runs(strokes))
}

// Measures a shape's points in whole numbers, of which `scale` make one step in q or r.
type Ruler {
  // Every float that it measures is a whole multiple of 2^unit.
  unit: Int,
  origin_x: Integer,
  origin_y: Integer,
  // What q and r gain with each unit of x, and of y.
  per_x: (Integer, Integer),
  per_y: (Integer, Integer),
  scale: Integer,
}

// A point's q and r, times a Ruler's scale, and the last column that's not past it.
data ExactPoint { q: Integer, r: Integer, column: Int }

fn Ruler.new(plane: Plane, points: [Point]) -> Ruler {
  Plane { orientation, x_size, y_size, origin_at } = plane
  var unit = min(last_place(origin_at), last_place(Point(x_size, y_size)))
  for point in points { unit = min(unit, last_place(point)) }

  // These are `cell_at`'s formulas, multiplied by 3 * root_3 * 2^52 and by both sizes.
  (over_root_3, third) = (Integer.from_int(3 << 52), in_units(root_3, -52))
  (zero, two_thirds) = (Integer.from_int(0), third.mul_int(2))
  (per_x, per_y) = match orientation {
    :pointy_top => ((over_root_3, zero), (third.neg(), two_thirds))
    :flat_top => ((two_thirds, third.neg()), (zero, over_root_3))
  }

  (width, height) = (in_units(x_size, unit), in_units(y_size, unit))
  (x_factor, y_factor) = (height.abs().mul_int(width.sign()), width.abs().mul_int(height.sign()))
  Ruler {
    unit,
    origin_x: in_units(origin_at.x, unit),
    origin_y: in_units(origin_at.y, unit),
    per_x: (per_x.0.mul(x_factor), per_x.1.mul(x_factor)),
    per_y: (per_y.0.mul(y_factor), per_y.1.mul(y_factor)),
    scale: third.mul_int(3).mul(width.mul(height).abs()),
  }
}

fn Ruler.locate(self, point: Point) -> ExactPoint {
  x = in_units(point.x, @unit).sub(@origin_x)
  y = in_units(point.y, @unit).sub(@origin_y)
  q = x.mul(@per_x.0).add(y.mul(@per_y.0))
  r = x.mul(@per_x.1).add(y.mul(@per_y.1))
  ExactPoint { q, r, column: Int(quotient(q, @scale)) }
}

// Strokes that cut each column just where this side of a shape does. The side has the columns after
// its lesser q, up to and including its greater, so that a loop crosses each an even number of
// times.
fn Ruler.strokes_between(self, start: ExactPoint, end: ExactPoint) -> List<Stroke> {
  if start.column == end.column { return [] }
  (low, high) = if start.column < end.column { (start, end) } else { (end, start) }
  (first, last) = (low.column + 1, high.column)
  (run, rise) = (high.q.sub(low.q), high.r.sub(low.r))

  // The side crosses its first column where r is height / divisor.
  height = low.r.mul(run).add(@scale.mul_int(first).sub(low.q).mul(rise))
  divisor = @scale.mul(run)
  if first == last {
    return [Stroke { first, last, offset: quotient(height, divisor), rise: 0, run: 1 }]
  }

  // The centers lie on parallel lines of this slope, which are numbered by their `level`. The side
  // drifts by less than the gap between two of them, so it crosses one at most.
  slope = close_fraction(rise, run, last - first)
  drift = rise.mul_int(slope.run).sub(run.mul_int(slope.rise)).mul(@scale)
  level = height.mul_int(slope.run)
  first_level = quotient(level, divisor)
  last_level = quotient(level.add(drift.mul_int(last - first)), divisor)
  offset = first_level - i128(slope.rise) * first
  stroke = Stroke { first, last, offset, rise: slope.rise, run: slope.run }
  if first_level == last_level { return [stroke] }

  // A column in which the side is exactly on that line goes with those in which it's past it.
  gap = Integer.from_i128(max(first_level, last_level)).mul(divisor).sub(level)
  before = if first_level < last_level {
    -quotient(gap.neg(), drift)
  } else {
    quotient(gap, drift) + 1
  }

  [
    Stroke { ..stroke, last: first + Int(before) - 1 },
    Stroke { ..stroke, first: first + Int(before), offset: offset + last_level - first_level },
  ]
}

data Slope { rise: Int, run: Int }

// A fraction whose run is at most `limit`, and that's less than 1 / (its run * limit) from
// rise / run. It's the last convergent of the continued fraction to have so short a run.
fn close_fraction(rise: Integer, run: Integer, limit: Int) -> Slope {
  whole = divided(rise, run)
  var slope = Slope { rise: Int(narrowed(whole.quotient)), run: 1 }
  var earlier = Slope { rise: 1, run: 0 }
  var dividend = copy run, divisor = whole.remainder
  while dividend.div_rem_floor(divisor) is some(step) {
    term = step.quotient.to_int() else break
    if term > (limit - earlier.run) / slope.run { break }
    next = Slope { rise: term * slope.rise + earlier.rise, run: term * slope.run + earlier.run }
    earlier = replace(edit slope, next)
    dividend = replace(edit divisor, step.remainder)
  }

  slope
}

// An exponent for which both coordinates are whole multiples of 2 to its power.
fn last_place(point: Point) -> Int { min(point.x.frexp().1, point.y.frexp().1) - 53 }

// `number / 2^unit`, for a unit that's no greater than the number's last place.
fn in_units(number: F64, unit: Int) -> Integer {
  (fraction, exponent) = number.frexp()
  digits = fraction.ldexp(53).to_int() else panic("`cell_at` refuses what isn't finite")
  Integer.from_int(digits).shl(exponent - 53 - unit)
}

// Rounds down.
fn quotient(dividend: Integer, divisor: Integer) -> i128 {
  narrowed(divided(dividend, divisor).quotient)
}

fn divided(dividend: Integer, divisor: Integer) -> big.Division {
  dividend.div_rem_floor(divisor) else panic("no scale, run or drift that's divided by is 0")
}

fn narrowed(number: Integer) -> i128 {
  number.to_i128() else panic("`cell_at` keeps points within about 2^45 cells")
}

// Why a point has no cell, for claims.
internal spec fn Plane.refusal(self, point: Point) -> PointError? {
  _ = @cell_at(point) catch e { return e }
  none
}
