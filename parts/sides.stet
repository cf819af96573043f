// Cutting a shape's side into strokes.
//
// A side's exact ends may have thousands of bits. One or two strokes pass the same centers on the
// same sides, and their numbers fit an i128.
part of hexgrid

// Strokes that cut each column just where this side of a shape does. The side has the columns after
// its lesser q, up to and including its greater, so that a loop crosses each an even number of
// times.
fn strokes_between(start: ExactPoint, end: ExactPoint, scale: Integer) -> List<Stroke> {
  if start.column == end.column { return [] }
  (low, high) = if start.column < end.column { (start, end) } else { (end, start) }
  (first, last) = (low.column + 1, high.column)
  (run, rise) = (high.q.sub(low.q), high.r.sub(low.r))

  // The side crosses its first column where r is height / divisor.
  height = low.r.mul(run).add(scale.mul_int(first).sub(low.q).mul(rise))
  divisor = scale.mul(run)
  if first == last {
    return [Stroke { first, last, offset: quotient(height, divisor), rise: 0, run: 1 }]
  }

  // The centers lie on parallel lines of this slope, which are numbered by their `level`. The side
  // drifts by less than the gap between two of them, so it crosses one at most.
  slope = close_fraction(rise, run, last - first)
  drift = rise.mul_int(slope.run).sub(run.mul_int(slope.rise)).mul(scale)
  level = height.mul_int(slope.run)
  first_level = quotient(level, divisor)
  last_level = quotient(level.add(drift.mul_int(last - first)), divisor)
  offset = first_level - i128(slope.rise) * first
  stroke = Stroke { first, last, offset, rise: slope.rise, run: slope.run }
  if first_level == last_level { return [stroke] }

  // A column in which the side is exactly on that line goes with those in which it's past it.
  gap = Integer.from_i128(max(first_level, last_level)).mul(divisor).sub(level)
  before = if first_level < last_level {
    -quotient(gap.neg(), drift)
  } else {
    quotient(gap, drift) + 1
  }

  [
    Stroke { ..stroke, last: first + Int(before) - 1 },
    Stroke { ..stroke, first: first + Int(before), offset: offset + last_level - first_level },
  ]
}

data Slope { rise: Int, run: Int }

// A fraction whose run is at most `limit`, and that's less than 1 / (its run * limit) from
// rise / run. It's the last convergent of the continued fraction to have so short a run.
fn close_fraction(rise: Integer, run: Integer, limit: Int) -> Slope {
  whole = divided(rise, run)
  var slope = Slope { rise: Int(narrowed(whole.quotient)), run: 1 }
  var earlier = Slope { rise: 1, run: 0 }
  var dividend = copy run, divisor = whole.remainder
  while dividend.div_rem_floor(divisor) is some(step) {
    term = step.quotient.to_int() else break
    if term > (limit - earlier.run) / slope.run { break }
    next = Slope { rise: term * slope.rise + earlier.rise, run: term * slope.run + earlier.run }
    earlier = replace(edit slope, next)
    dividend = replace(edit divisor, step.remainder)
  }

  slope
}
