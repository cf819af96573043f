// What covering's tests share.
import hexgrid { Orientation, Plane, Point, Region }

pub const screen: Plane = Plane(:pointy_top, 10.0)

pub fn box(left: F64, top: F64, right: F64, bottom: F64) -> List<Point> {
  [Point(left, top), Point(right, top), Point(right, bottom), Point(left, bottom)]
}

// A coordinate that leaves room for a small region's corners within the limit of `cell_at`.
pub type Drawable = Int where -(1 << 45) + 6 <= it <= (1 << 45) - 6

// Ordinary, stretched and reversed planes, and those at both ends of an F64's range.
pub fn each_plane() -> Plane {
  (x_size, y_size, x, y) = each(
    (10.0, 10.0, 0.0, 0.0),
    (0.7, -1.3, 0.1, -0.3),
    (-1e-200, -1e200, 3e-199, 1.0),
    (-1e-310, 1e-310, 0.0, 0.0),
    (1e306, 1e306, -1e308, 1e308),
  )

  Plane { orientation: each(Orientation.all), x_size, y_size, origin_at: Point(x, y) }
}

// Counts the sides that a ray from the point crosses, heading east.
pub fn is_inside(point: Point, shape: [List<Point>]) -> Bool {
  var crossings = 0
  for points in shape {
    for at, a in points {
      b = points[(at + 1) % points.size]
      if (a.y > point.y) == (b.y > point.y) { continue }
      if point.x < a.x + (point.y - a.y) / (b.y - a.y) * (b.x - a.x) { crossings += 1 }
    }
  }

  crossings % 2 == 1
}

// A region's outlines, as a shape.
pub fn drawn(region: Region, plane: Plane) -> List<List<Point>> {
  loops = region.outlines().flat_map(outline => outline.loops())
  loops.map(corners => corners.map(corner => plane.corner(corner)))
}

pub fn expect_shared_out(plane: Plane, whole: List<Point>, tiles: [List<Point>]) {
  shares = tiles.flat_map(tile => plane.cover([tile]).cells().list())
  expect shares.sorted() == plane.cover([whole]).cells()
}
