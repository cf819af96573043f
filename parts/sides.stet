// Cutting a shape's side into strokes.
//
// A side's exact ends may have thousands of bits. But one or two strokes can divide the centers
// just as it does, and their numbers fit an i128.
part of hexgrid

// Strokes that cut each column just where this side of a shape does, given the scale of its ends.
// The side has the columns after its lesser q, up to and including its greater, so that a loop
// crosses each an even number of times.
fn strokes_between(start: ExactPoint, end: ExactPoint, scale: Integer) -> List<Stroke> {
  if start.column == end.column { return [] }
  (low, high) = if start.column < end.column { (start, end) } else { (end, start) }
  (first_q, last_q) = (low.column + 1, high.column)
  (q_change, r_change) = (high.q.sub(low.q), high.r.sub(low.r))

  // The side crosses its first column where r is height / divisor.
  height = low.r.mul(q_change).add(scale.mul_int(first_q).sub(low.q).mul(r_change))
  divisor = scale.mul(q_change)
  if first_q == last_q {
    offset = quotient(height, divisor)
    return [Stroke { first_q, last_q, offset, numerator: 0, denominator: 1 }]
  }

  // Every center is on one of a family of parallel lines that have nearly the side's slope. On line
  // n, denominator * r - numerator * (q - first_q) is n. Measured in those lines, the side starts
  // at position / divisor, and gains drift / divisor in each column.
  Fraction { numerator, denominator } = close_fraction(r_change, q_change, last_q - first_q)
  position = height.mul_int(denominator)
  drift = r_change.mul_int(denominator).sub(q_change.mul_int(numerator)).mul(scale)

  // No center is between two lines, so the last line that's not past the side can stand for it.
  first_line = quotient(position, divisor)
  last_line = quotient(position.add(drift.mul_int(last_q - first_q)), divisor)
  offset = first_line - i128(numerator) * first_q
  stroke = Stroke { first_q, last_q, offset, numerator, denominator }
  if first_line == last_line { return [stroke] }

  // The side drifts by less than one line in all, so it crosses just this one. A column in which
  // it's exactly on that line goes with those in which it's past it.
  crossed_line = Integer.from_i128(max(first_line, last_line))
  drift_to_crossing = crossed_line.mul(divisor).sub(position)
  columns_before_crossing = if first_line < last_line {
    -quotient(drift_to_crossing.neg(), drift)
  } else {
    quotient(drift_to_crossing, drift) + 1
  }

  crossing_q = first_q + Int(columns_before_crossing)
  [
    Stroke { ..stroke, last_q: crossing_q - 1 },
    Stroke { ..stroke, first_q: crossing_q, offset: offset + last_line - first_line },
  ]
}

data Fraction { numerator: Int, denominator: Int }

// A fraction whose denominator is at most `limit`, and that's less than 1 / (its denominator *
// limit) from r_change / q_change. It's the last such convergent of the continued fraction.
fn close_fraction(r_change: Integer, q_change: Integer, limit: Int) -> Fraction {
  whole = divided(r_change, q_change)
  var best = Fraction { numerator: Int(narrowed(whole.quotient)), denominator: 1 }
  var earlier = Fraction { numerator: 1, denominator: 0 }
  var dividend = copy q_change, divisor = whole.remainder
  while dividend.div_rem_floor(divisor) is some(step) {
    term = step.quotient.to_int() else break
    if term > (limit - earlier.denominator) / best.denominator { break }
    next = Fraction {
      numerator: term * best.numerator + earlier.numerator,
      denominator: term * best.denominator + earlier.denominator,
    }

    earlier = replace(edit best, next)
    dividend = replace(edit divisor, step.remainder)
  }

  best
}
