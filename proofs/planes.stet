// Why a point that's rounded within its rhombus is rounded just as well on the whole grid.
part of hexgrid

// Whole numbers this small are exact as floats, so moving by one adds no error.
proof fn offset_from_floor(x: F64, low: Int, step: Int) {
  require -(1 << 45) <= low <= 1 << 45 and x.abs() <= F64(1 << 45)
  require F64(low) == x.floor() and 0 <= step <= 1

  claim offset(x, low + step) == x - x.floor() - F64(step)

  if step == 0 {
    prove offset(x, low) == x - x.floor()
  } else {
    prove F64(low + 1) - F64(low) == 1.0
    prove F64(low + 1) - x.floor() == 1.0
  }
}

// Equal floats needn't be identical, since 0.0 == -0.0.
proof fn equal_offsets_agree(q: F64, r: F64, same_q: F64, same_r: F64) {
  require is_in_hexagon(q, r) and same_q == q and same_r == r
  require q.abs() <= 2.0 and r.abs() <= 2.0

  claim is_in_hexagon(same_q, same_r)
}
