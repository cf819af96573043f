// Converting a shape's points from floats to q and r, with no rounding.
part of hexgrid

// Measures a shape's points in whole numbers, of which `scale` make one step in q or r.
type Ruler {
  // Every float that it measures is a whole multiple of 2^unit.
  unit: Int,
  origin_x: Integer,
  origin_y: Integer,
  // What q and r gain with each unit of x, and of y.
  per_x: (Integer, Integer),
  per_y: (Integer, Integer),
  scale: Integer,
}

// A point's q and r, times a Ruler's scale, and the last column that's not past it.
data ExactPoint { q: Integer, r: Integer, column: Int }

fn Ruler.new(plane: Plane, points: [Point]) -> Ruler {
  Plane { orientation, x_size, y_size, origin_at } = plane
  var unit = min(last_place(origin_at), last_place(Point(x_size, y_size)))
  for point in points { unit = min(unit, last_place(point)) }

  // `cell_at` multiplies x and y by 1 / root_3, by -1/3 and by 2/3. Those are all whole numbers if
  // 1 is written as 3 * root_3 * 2^52.
  whole_root_3 = in_units(root_3, -52)
  (zero, one) = (Integer.from_int(0), whole_root_3.mul_int(3))
  (minus_third, two_thirds) = (whole_root_3.neg(), whole_root_3.mul_int(2))
  over_root_3 = Integer.from_int(3 << 52)
  (per_x, per_y) = match orientation {
    :pointy_top => ((over_root_3, zero), (minus_third, two_thirds))
    :flat_top => ((two_thirds, minus_third), (zero, over_root_3))
  }

  // It also divides each axis by its size. Here that size goes into the scale, so each axis is
  // multiplied by the other's.
  (width, height) = (in_units(x_size, unit), in_units(y_size, unit))
  (x_factor, y_factor) = (height.abs().mul_int(width.sign()), width.abs().mul_int(height.sign()))
  Ruler {
    unit,
    origin_x: in_units(origin_at.x, unit),
    origin_y: in_units(origin_at.y, unit),
    per_x: (per_x.0.mul(x_factor), per_x.1.mul(x_factor)),
    per_y: (per_y.0.mul(y_factor), per_y.1.mul(y_factor)),
    scale: one.mul(width.mul(height).abs()),
  }
}

fn Ruler.locate(self, point: Point) -> ExactPoint {
  x = in_units(point.x, @unit).sub(@origin_x)
  y = in_units(point.y, @unit).sub(@origin_y)
  q = x.mul(@per_x.0).add(y.mul(@per_y.0))
  r = x.mul(@per_x.1).add(y.mul(@per_y.1))
  ExactPoint { q, r, column: Int(quotient(q, @scale)) }
}

// An exponent for which both coordinates are whole multiples of 2 to its power.
fn last_place(point: Point) -> Int { min(point.x.frexp().1, point.y.frexp().1) - 53 }

// `number / 2^unit`, for a unit that's no greater than the number's last place.
fn in_units(number: F64, unit: Int) -> Integer {
  (fraction, exponent) = number.frexp()
  digits = fraction.ldexp(53).to_int() else panic("`cell_at` refuses what isn't finite")
  Integer.from_int(digits).shl(exponent - 53 - unit)
}

// Rounds down.
fn quotient(dividend: Integer, divisor: Integer) -> i128 {
  narrowed(divided(dividend, divisor).quotient)
}

fn divided(dividend: Integer, divisor: Integer) -> big.Division {
  dividend.div_rem_floor(divisor)
    else panic("no scale, change in q or drift that's divided by is 0")
}

fn narrowed(number: Integer) -> i128 {
  number.to_i128() else panic("`cell_at` keeps points within about 2^45 cells")
}
