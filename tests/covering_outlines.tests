// Covering a region's outlines gives it back, as far as floats allow.
import hexgrid { Cell, Orientation, Plane, Point, Region, Vector, origin }
import random
import ./covering_helpers { Drawable, drawn, each_plane }
import ./helpers { part_of_a_disc }

test "covering a region's outlines gives it back" (seed: u64) {
  (plane, region) = (each_plane(), Region(part_of_a_disc(seed)))
  expect plane.cover(drawn(region, plane)) == region
}

test "outlines cover back however far from the origin they are" (
  seed: u64,
  q: Drawable,
  r: Drawable,
  orientation: Orientation,
) {
  near = Region(part_of_a_disc(seed))
  (plane, region) = (Plane(orientation, 0.7), near.union(near.plus(Vector(q, r))))
  expect plane.cover(drawn(region, plane)) == region
}

test "the outline of a cell at 2^45 is too far to cover, though its center rounds to it" {
  plane = Plane(:flat_top, 1.0)
  (last, inner) = (Cell(1 << 45, 0), Cell((1 << 45) - 1, 0))
  expect plane.cell_at(plane.center(last)) == last
  expect plane.cover([plane.outline(last).list()]) fails :too_far
  expect plane.cover([plane.outline(inner).list()]) == Region([inner])
}

// Floats are 256 apart there.
test "outlines cover back where the size is just twice the gap between floats" {
  plane = Plane(each(Orientation.all), 512.0, Point(1.8e18, 1.8e18))
  region = Region(origin.disc(5)).difference(Region(origin.ring(2)))
  expect region.count() == 79 and plane.cover(drawn(region, plane)) == region
}

test "where the size is under twice the gap between floats, an outline may cover other cells" {
  plane = Plane(:pointy_top, 140.0, Point(1.8e18, 0.0))
  expect plane.cover([plane.outline(origin).list()]) == Region([])
}

// An origin's coordinate, of any magnitude, and a size of two to three times the gap between floats
// there. The next power of two, where that gap doubles, is more than 2^45 cells away.
fn coarse_axis(edit rng: random.Rng) -> (F64, F64) {
  exponent = match rng.below(4) {
    0 => -1_024 + rng.below(8)
    1 => 1_024
    else => -1_074 + rng.below(2_099)
  }

  start = (0.5 + 0.4 * rng.float() * F64(rng.below(2))).ldexp(exponent)
  gap = start.nextafter(F64.infinity()) - start
  size = gap * (2.0 + rng.float() * F64(rng.below(2)))
  (start * F64(2 * rng.below(2) - 1), size * F64(2 * rng.below(2) - 1))
}

test "outlines cover back however coarse floats are, if the sizes allow for it" (
  seed: u64,
  q: Drawable,
  r: Drawable,
  orientation: Orientation,
) {
  var rng = random.new(seed)
  ((x, x_size), (y, y_size)) = (coarse_axis(edit rng), coarse_axis(edit rng))
  plane = Plane { orientation, x_size, y_size, origin_at: Point(x, y) }
  near = Region(part_of_a_disc(seed))
  region = near.union(near.plus(Vector(q, r)))
  expect plane.cover(drawn(region, plane)) == region
}
