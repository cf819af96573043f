// Filling in between the sides of a shape. A column is the cells that have one q.
part of hexgrid

// A straight line across the columns from `first` to `last`, on which r is
// (offset + rise * q) / run. Points are within about 2^45 cells, so `rise` and `run` are under
// 2^49.
data Stroke { first: Int, last: Int, offset: i128, rise: Int, run: Int }
  where first <= last and run > 0

// The r of the last center in this column that's not past the stroke.
fn Stroke.cut(self, q: Int) -> Int { Int((@offset + i128(@rise) * q).floor_div(@run)) }

// The cells that are past an odd number of the strokes. Each column has an even number of them.
fn enclosed_runs(strokes: [Stroke]) -> List<Run> {
  var cuts = List<Cell>()
  for stroke in strokes {
    for q in stroke.first..=stroke.last { cuts.push(Cell(q, stroke.cut(q))) }
  }

  cuts.sort()
  var runs = List<Run>()
  for at in 0..cuts.size by 2 {
    (before, last) = (cuts[at], cuts[at + 1])
    if before != last {
      runs.push(Run { q: last.q, first: before.r + 1, last: last.r })
    }
  }

  runs
}
