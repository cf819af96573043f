// Runs regions of a million cells, checks the answers, and prints how long each took.
import hexgrid { Cell, Plane, Point, Region, Vector, cell_count, origin }
import math { tau }
import random
import ../tests/loops { loop_sizes }

// Each job takes a few seconds at most. This leaves room for a slow or busy machine, and still
// catches a cost that grows with the square of the size, or with the empty space.
const time_limit = 60s
const plane: Plane = Plane(:pointy_top, 1.0)

fn check(job: Str, work: fn() -> Bool) {
  start = Clock.monotonic()
  is_right = work()
  taken = Clock.monotonic() - start
  Console.print("{job}: {taken}")
  if not is_right { panic("the answer is wrong") }
  if taken > time_limit { panic("that took too long") }
}

fn covered(shape: [List<Point>]) -> Region {
  plane.cover(shape) catch e { panic("the shape is in range, but {e}") }
}

fn covers_a_million(points: List<Point>) -> Bool { 950_000 < covered([points]).count() < 1_150_000 }

// 10,000 points at these two distances in turn. It's turned so that no spike runs along a row.
fn star(inner: F64, outer: F64) -> List<Point> {
  List.filled_by(10_000, at => {
    angle = 0.123 + tau * F64(at) / 10_000.0
    Point(angle.cos(), angle.sin()) * if at % 2 == 0 { outer } else { inner }
  })
}

fn main() {
  disc = Region(origin.disc(600))
  check("outline a disc", () => disc.count() == 1_081_801 and loop_sizes(disc) == [[7_206]])
  check("grow a disc", () => disc.grown(10) == Region(origin.disc(610)))
  check("shrink a disc", () => disc.shrunk(10) == Region(origin.disc(590)))
  check("turn a disc about a corner", () => {
    turned = disc.rotated_about_corner(2, origin.corner(:south_east)) catch _ { return false }
    turned == disc.plus(Vector(1, 0))
  })

  check("turn a disc about an edge", () => {
    turned = disc.rotated_about_edge(3, origin.edge(:south_east)) catch _ { return false }
    turned == disc.plus(Vector(0, 1))
  })

  for end in [Cell(999_999, 0), Cell(0, 999_999)] {
    line = Region(origin.line_to(end))
    check("outline a line", () => loop_sizes(line) == [[4_000_002]])
    check("grow a line", () => line.grown(10).count() == cell_count(10) + 21 * 999_999)
    check("shrink a line", () => line.shrunk(10).count() == 0)
  }

  dust = Region(disc.cells().map(cell => Cell(cell.q * 1_000_000_000_000, cell.r * 1_000_000)))
  check("outline scattered cells", () => loop_sizes(dust) == List.filled(dust.count(), [6]))

  var rng = random.new(1)
  scribble = List.filled_by(10_000, _ => Point(rng.float(), rng.float()) * 2_400.0)
  check("cover a circle", () => covers_a_million(star(910.0, 910.0)))
  check("cover a star", () => covers_a_million(star(280.0, 3_000.0)))
  check("cover a star of slivers", () => covers_a_million(star(8.3, 100_000.0)))
  check("cover a scribble", () => covers_a_million(scribble))
}
