// Straight lines. They use no floats, so they're exact at any length.
part of hexgrid

// The cells along the straight line from this one to `end`, including both. Where the line passes
// midway between two cells it takes the greater (by q, and then r), so it has the same cells from
// either end.
pub fn Cell.line_to(self, end: Cell) -> List<Cell> {
  claim result.size == steps_between(self, end) + 1
  claim every step, cell in result { cell == @toward(end, step) }

  List.filled_by(@distance_to(end) + 1, step => @toward(end, step))
}

// `line_to(end)[step]`, in constant time.
pub fn Cell.toward(self, end: Cell, step: Int) -> Cell {
  require 0 <= step <= @distance_to(end)

  spec total = steps_between(self, end)
  spec s_changes_most = end.q - @q + end.r - @r == total or @q - end.q + @r - end.r == total

  claim steps_between(self, result) == step and steps_between(result, end) == total - step
  claim total == 0 or is_rounded(result.q - @q, (end.q - @q) * step, total)
  claim s_changes_most or is_rounded(result.r - @r, (end.r - @r) * step, total)
  claim is_within_cell(
    (end.q - @q) * step - (result.q - @q) * total,
    (end.r - @r) * step - (result.r - @r) * total,
    total,
  )

  whole = @vector_to(end)
  length = whole.length()
  if length == 0 { return self }

  // The cube coordinate that changes most needs no rounding. If that's s, then q and r tie at the
  // same steps, and only q may round up.
  q = rounded_share(whole.q, step, length)
  r = if whole.s() == length {
    -step - q
  } else if whole.s() == -length {
    step - q
  } else {
    rounded_share(whole.r, step, length)
  }

  @plus(Vector(q, r))
}

// `change * step / length`, to the nearest integer. A half rounds up, whatever its sign.
fn rounded_share(change: Int, step: Int, length: Int) -> Int {
  require length > 0 and 0 <= step <= length and -length <= change <= length

  claim is_rounded(result, change * step, length)
  claim if change >= 0 {
    0 <= result <= step and 0 <= change - result <= length - step
  }

  claim if change <= 0 {
    0 <= -result <= step and 0 <= result - change <= length - step
  }

  claim if change == length { result == step } else if change == -length { result == -step }

  Int((i128(change) * step + length / 2).floor_div(length))
}

// Whether `value` is the integer nearest to a fraction, or the greater of two that tie.
internal spec fn is_rounded(value: Int, numerator: Int, denominator: Int) -> Bool {
  -denominator < 2 * (value * denominator - numerator) <= denominator
}

// Whether (q / scale, r / scale) from a cell's center is in that cell, or on its border.
spec fn is_within_cell(q: Int, r: Int, scale: Int) -> Bool {
  -scale <= 2 * q + r <= scale and -scale <= 2 * r + q <= scale and -scale <= q - r <= scale
}
