// From a shape to the cells whose centers are inside it.
//
// Rounding a point or a side could turn a sliver of a tiling inside out, and give a center to three
// tiles. So each of the three steps is exact:
// 1. ruler.stet converts the shape's points to whole numbers.
// 2. sides.stet replaces each side with strokes, whose numbers are small.
// 3. strokes.stet finds the runs of cells between the strokes.
part of hexgrid

// The cells whose centers the shape's loops enclose an odd number of times. Each loop closes from
// its last point to its first. Shapes that tile an area share out its cells, with none twice and
// none missed, so long as a corner that lies along another shape's side is listed by both. It fails
// as `cell_at` does, for the first point that has no cell.
pub fn Plane.cover(self, shape: [List<Point>]) -> Region fails PointError {
  spec all = shape.flatten()
  spec refusal = if all.first_where(point => @refusal(point) is not none) is some(bad) {
    @refusal(bad)
  } else {
    none
  }

  claim (fails :not_finite) == (refusal == :not_finite)
  claim (fails :too_far) == (refusal == :too_far)

  points = shape.flatten()
  for at, point in points {
    invariant every i in 0..at { @refusal(points[i]) is none }

    _ = @cell_at(point)
  }

  // With no points, the origin hasn't been checked, and may not be finite.
  if points.is_empty() { return Region([]) }

  ruler = Ruler(self, points)
  var strokes = List<Stroke>()
  for corners in shape {
    var previous = ruler.locate(corners.last() else continue)
    for corner in corners {
      next = ruler.locate(corner)
      strokes.extend(strokes_between(previous, next, ruler.scale))
      previous = next
    }
  }

  Region.of_runs(enclosed_runs(strokes))
}

// Why a point has no cell, for claims.
internal spec fn Plane.refusal(self, point: Point) -> PointError? {
  _ = @cell_at(point) catch e { return e }
  none
}
