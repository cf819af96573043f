// Filling in between the sides of a shape. A column is the cells that have one q.
//
// A sliver can cross trillions of columns and hold a handful of centers. So the columns are halved
// over and over, and two strokes are dropped from any stretch that has no center between them.
part of hexgrid

// In a stretch of up to this many columns, it's quicker to visit each than to look for slivers.
const few_columns = 16

// A straight line across the columns from `first_q` to `last_q`, on which r is
// (offset + numerator * q) / denominator. Points are within about 2^45 cells, so the numerator and
// the denominator are under 2^49, and a product of two such numbers fits an i128.
data Stroke { first_q: Int, last_q: Int, offset: i128, numerator: Int, denominator: Int }
  where first_q <= last_q and denominator > 0

// The cells that are past an odd number of the strokes. Each column has an even number of them.
fn enclosed_runs(take all: List<Stroke>) -> List<Run> {
  var runs = List<Run>(), stretches: List<List<Stroke>> = [all]
  while stretches.pop() is some(strokes) {
    first_q = strokes.map(stroke => stroke.first_q).min() else continue
    last_q = strokes.map(stroke => stroke.last_q).max() else continue
    if last_q - first_q < few_columns {
      for q in first_q..=last_q { fill_column(q, strokes, edit runs) }
      continue
    }

    whole = strokes.filter(stroke => stroke.first_q == first_q and stroke.last_q == last_q)
    partial = strokes.filter(stroke => stroke.first_q != first_q or stroke.last_q != last_q)
    kept = partial + without_slivers(whole)
    middle = (first_q + last_q).floor_div(2)
    stretches.push(kept.filter_map(stroke => stroke.within(middle + 1, last_q)))
    stretches.push(kept.filter_map(stroke => stroke.within(first_q, middle)))
  }

  runs
}

fn fill_column(q: Int, strokes: [Stroke], edit runs: List<Run>) {
  var cuts = List<Int>()
  for stroke in strokes {
    if stroke.first_q <= q <= stroke.last_q { cuts.push(stroke.cut(q)) }
  }

  cuts.sort()
  for at in 0..cuts.size by 2 {
    if cuts[at] < cuts[at + 1] {
      runs.push(Run { q, first_r: cuts[at] + 1, last_r: cuts[at + 1] })
    }
  }
}

// Drops pairs of strokes that cut every column alike, given strokes that have the same columns. If
// two don't cross, one's cuts are never past the other's, so they're alike if their totals are.
fn without_slivers(strokes: [Stroke]) -> List<Stroke> {
  var kept = List<(Cuts, Stroke)>()
  for (cuts, stroke) in strokes.map(stroke => (stroke.cuts(), stroke)).sorted_by(pair => pair.0) {
    if kept.last() is some((other_cuts, other))
        and other_cuts == cuts
        and not stroke.crosses(other) {
      kept.pop()
    } else {
      kept.push((cuts, stroke))
    }
  }

  kept.map(pair => pair.1)
}

// A stroke's cuts in its first and last columns, and the total of them all.
data Cuts { first_r: Int, last_r: Int, total: i128 }

Cuts is Ordered

fn Stroke.cuts(self) -> Cuts {
  total = floor_sum(@last_q - @first_q + 1, @height(@first_q), @numerator, @denominator)
  Cuts { first_r: @cut(@first_q), last_r: @cut(@last_q), total }
}

// The r of the last center in this column that's not past the stroke.
fn Stroke.cut(self, q: Int) -> Int { Int(@height(q).floor_div(@denominator)) }

// Its r in this column, times its denominator.
fn Stroke.height(self, q: Int) -> i128 { @offset + i128(@numerator) * q }

// Whether two strokes swap places, given that they have the same cuts in their first and last
// columns.
fn Stroke.crosses(self, other: Stroke) -> Bool {
  @side_of(other, @first_q) * @side_of(other, @last_q) < 0
}

// The sign of its r less the other's, in a column that they cut alike.
fn Stroke.side_of(self, other: Stroke, q: Int) -> i128 {
  past_cut = @height(q).floor_mod(@denominator)
  other_past_cut = other.height(q).floor_mod(other.denominator)
  (past_cut * other.denominator - other_past_cut * @denominator).sign()
}

// The part of it that's in these columns.
fn Stroke.within(self, first_q: Int, last_q: Int) -> Stroke? {
  if @last_q < first_q or last_q < @first_q { return none }
  Stroke { ..self, first_q: max(@first_q, first_q), last_q: min(@last_q, last_q) }
}

// The sum of (start + step * i) / divisor, each rounded down, for i in 0..count. That's a count of
// the grid points under a line, so each pass shears the axes and swaps them, as Euclid would.
fn floor_sum(take count: i128, take start: i128, take step: i128, take divisor: i128) -> i128 {
  var total: i128 = 0
  loop {
    decreases divisor

    total += count * start.floor_div(divisor) + count * (count - 1) / 2 * step.floor_div(divisor)
    step = step.floor_mod(divisor)
    top = start.floor_mod(divisor) + step * count
    if top < divisor { return total }
    count = top / divisor
    start = top % divisor
    swap(edit step, edit divisor)
  }
}
