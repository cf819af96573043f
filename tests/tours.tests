// Several calls in a row, as a user would make them.
import hexgrid { Cell, Cluster, Layout, Plane, Point, Region, RowColumn, Vector, origin }

test "one cell moves, turns, shares an edge, converts and divides" {
  // Cells move by vectors, and turn in sixths of a circle.
  camp = origin.plus(Vector(2, -1).scaled(2))
  expect camp == Cell(4, -2) and origin.distance_to(camp) == 4
  expect camp.rotated(1) == Cell(2, 2)
  expect camp.reflected(:through_corner(:north)) == Cell(-2, -2)
  expect camp.ring(2).size == 12 and origin.line_to(camp)[2] == Cell(2, -1)

  // A shared edge or corner is one value, so it can be the key of a road or a town.
  expect camp.edge(:east) == camp.neighbor(:east).edge(:west)
  expect camp.corner(:north) == camp.neighbor(:north_east).corner(:south_west)

  // Rows and columns are for map files, and points are for screens and plots.
  expect Layout.odd_rows.row_column(camp) == RowColumn { row: -2, column: 3 }
  screen = Plane(:pointy_top, size: 10.0)
  expect screen.cell_at(Point(50.0, -33.0)) == camp

  // Dividing by a radius of 1 groups the cells in sevens.
  (cluster, place) = camp.divide(1)
  expect cluster == Cluster(Cell(1, 0), radius: 1) and place == Vector(1, -1)
  expect cluster.cell(place) == camp
}

test "a covered park with a pond has outlines that cover it again" {
  // A square park with a pond in it. Each loop of points closes by itself.
  map = Plane(:pointy_top, size: 10.0)
  fence = [Point(-20.0, -20.0), Point(20.0, -20.0), Point(20.0, 20.0), Point(-20.0, 20.0)]
  pond = [Point(-5.0, -5.0), Point(5.0, -5.0), Point(0.0, 5.0)]
  park = map.cover([fence.list(), pond.list()])
  expect park == Region(origin.ring(1)) and park.grown(1).count() == 19

  // With a garden across the road, it has two pieces, and each has an outline.
  estate = park.union(Region([Cell(3, 0)]))
  outlines = estate.outlines()
  expect estate.pieces().size == 2 and outlines.size == 2
  expect outlines[0].outer.size == 18 and outlines[0].holes.size == 1

  // Draw each loop as a polygon. Together, they're a shape that covers the same cells.
  loops = outlines.flat_map(outline => outline.loops())
  polygons = loops.map(corners => corners.map(corner => map.corner(corner)))
  expect map.cover(polygons) == estate
}

test "a piece spins about its corner" {
  // These three cells meet at one corner, so two turns move each to the next one's place.
  middle = origin.corner(:south_east)
  piece = Region([origin, Cell(1, 0), Cell(0, 1)])
  expect origin.rotated_about_corner(2, middle) == Cell(1, 0)
  expect piece.rotated_about_corner(2, middle) == piece

  // One turn would leave them between cells.
  expect piece.rotated_about_corner(1, middle) fails :between_cells

  // A domino's halves trade places in three turns about the edge between them.
  expect origin.rotated_about_edge(3, origin.edge(:east)) == Cell(1, 0)
}
