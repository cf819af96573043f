// Covering's private steps, on small whole numbers, where exact ties are common.
import random

test "a side's strokes cut each column where the side does" (seed: u64) {
  var rng = random.new(seed)
  for _ in 0..100 {
    scale = 1 + rng.below(7)
    [q0, r0, q1, r1] = List.filled_by(4, _ => rng.below(201) - 100) else panic("there are four")
    ruler = Ruler { ..Ruler(Plane(:flat_top, 1.0), []), scale: Integer.from_int(scale) }
    strokes = ruler.strokes_between(exact_point(q0, r0, scale), exact_point(q1, r1, scale))
    found = strokes.flat_map(stroke => {
      List.filled_by(stroke.last - stroke.first + 1, at => {
        Cell(stroke.first + at, stroke.cut(stroke.first + at))
      })
    })

    var expected = List<Cell>()
    for q in -100..=100 {
      if not (min(q0, q1) < q * scale <= max(q0, q1)) { continue }
      height = r0 * (q1 - q0) + (q * scale - q0) * (r1 - r0)
      expected.push(Cell(q, height.floor_div((q1 - q0) * scale)))
    }

    expect found == expected
  }
}

fn exact_point(q: Int, r: Int, scale: Int) -> ExactPoint {
  ExactPoint { q: Integer.from_int(q), r: Integer.from_int(r), column: q.floor_div(scale) }
}

test "a floor sum adds up its terms" (count: u8, start: i16, step: i16, less_one: u8) {
  divisor = Int(less_one) + 1
  terms = List.filled_by(count, at => (start + step * at).floor_div(divisor))
  expect floor_sum(count, start, step, divisor) == terms.sum()
}

// The strokes stay within a cell or so of one line, and many of them cross.
test "dropping slivers loses no cell and adds none" (seed: u64) {
  var rng = random.new(seed), strokes = List<Stroke>()
  (rise, spread) = (rng.below(20_000) - 10_000, 1 + rng.below(8))
  for _ in 0..1 + rng.below(4) {
    (first, last) = (-100 + 25 * rng.below(2), 100 - 25 * rng.below(2))
    for _ in 0..2 {
      offset = rng.below(40 * spread)
      strokes.push(Stroke { first, last, offset, rise: rise + rng.below(spread), run: 5_000 })
    }
  }

  var expected = List<Run>()
  for q in -100..=100 { fill_column(q, strokes, edit expected) }
  expect enclosed_runs(strokes) == expected
}

test "strokes that cross aren't dropped for having the same total" {
  shallow = Stroke { first: 0, last: 20, offset: 10, rise: 5, run: 11 }
  steep = Stroke { ..shallow, offset: 0, rise: 6 }
  expect shallow.cuts() == steep.cuts() and shallow.cut(1) != steep.cut(1)
  expect without_slivers([shallow, steep]).size == 2
}
