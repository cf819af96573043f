// Shapes that tile an area share out its cells.
import hexgrid { Cell, Direction, Orientation, Plane, Point, origin }
import random
import ./covering_helpers { each_plane, expect_shared_out, screen }
import ./helpers { patch }

// Cuts a triangle in three at a point that's strictly inside, `depth` times over. All of the points
// are centers or midway between two, so that sides run through centers and meet at them.
fn split(corners: [Cell; 3], depth: Int, edit rng: random.Rng) -> List<[Cell; 3]> {
  [a, b, c] = corners
  inner = patch(origin, 16)
    .filter(cell => turn(a, b, cell) > 0 and turn(b, c, cell) > 0 and turn(c, a, cell) > 0)

  middle = rng.choice(inner) else return [corners]
  if depth == 0 { return [corners] }
  [[a, b, middle], [b, c, middle], [c, a, middle]].flat_map(
    part => split(part, depth - 1, edit rng)
  )
}

fn turn(a: Cell, b: Cell, c: Cell) -> Int { (b.q - a.q) * (c.r - a.r) - (b.r - a.r) * (c.q - a.q) }

test "triangles that tile an area share out its cells" (seed: u64, orientation: Orientation) {
  plane = Plane(orientation, 0.7, Point(0.1, -0.3))
  halves = Plane(orientation, 0.35, plane.origin_at)
  whole = [Cell(-16, -16), Cell(16, -16), Cell(-16, 16)]
  var rng = random.new(seed)
  tiles = split(whole, 3, edit rng).map(tile => tile.map(cell => halves.center(cell)))
  expect_shared_out(plane, whole.map(cell => halves.center(cell)), tiles)
}

test "districts share out their cells if each lists the corner that's along its side" {
  (a, b) = (screen.center(Cell(0, -5)), screen.center(Cell(0, 5)))
  (l, r) = (Point(-100.0, 0.0), Point(100.0, 0.0))
  m = screen.center(each(Cell(0, 3), Cell(0, -3)))
  expect_shared_out(screen, [a, r, b, l], [[a, m, b, l], [a, r, m], [m, r, b]])
}

// As floats, the three centers aren't quite in line.
test "districts may lose cells if one leaves out a corner that's along its side" {
  (a, m, b) = (screen.center(Cell(0, -5)), screen.center(Cell(0, 3)), screen.center(Cell(0, 5)))
  (l, r) = (Point(-100.0, 0.0), Point(100.0, 0.0))
  found =
    screen.cover([[a, b, l]]).union(screen.cover([[a, r, m]])).union(screen.cover([[m, r, b]]))
  expect screen.cover([[a, r, b, l]]).difference(found).cells()
    == [Cell(0, 1), Cell(0, 2), Cell(0, 3)]
}

test "tiles that list their shared corners share out any line of centers" (
  seed: u64,
  side: Direction,
) {
  plane = each_plane()
  var rng = random.new(seed)
  way = side.vector().plus(side.rotated(1).vector().scaled(rng.below(2)))
  steps = [-4] + [-3, -2, -1, 0, 1, 2, 3].filter(_ => rng.below(2) == 0) + [4]
  seam = steps.map(step => plane.center(origin.plus(way.scaled(step))))
  left = plane.center(origin.plus(way.rotated(-1).scaled(3)))
  right = plane.center(origin.plus(way.rotated(2).scaled(3)))
  fan = List.filled_by(seam.size - 1, at => [seam[at], right, seam[at + 1]].list())
  expect_shared_out(plane, [seam[0], right, seam[seam.size - 1], left], [seam + [left]] + fan)
}
