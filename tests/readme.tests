// The example in README.md.
import hexgrid { Cell, Cluster, Layout, Plane, Point, RowColumn, Vector, origin }

test "a tour" {
  // Cells move by vectors, and turn in sixths of a circle.
  camp = origin.plus(Vector(2, -1).scaled(2))
  expect camp == Cell(4, -2) and origin.distance_to(camp) == 4
  expect camp.rotated(1) == Cell(2, 2)
  expect camp.reflected(:through_corner(:north)) == Cell(-2, -2)
  expect camp.ring(2).size == 12 and origin.line_to(camp)[2] == Cell(2, -1)

  // A shared edge or corner is one value, so it can be the key of a road or a town.
  expect camp.edge(:east) == camp.neighbor(:east).edge(:west)
  expect camp.corner(:north) == camp.neighbor(:north_east).corner(:south_west)

  // Rows and columns are for map files, and points are for screens and plots.
  expect Layout.odd_rows.row_column(camp) == RowColumn { row: -2, column: 3 }
  screen = Plane(:pointy_top, size: 10.0)
  expect screen.cell_at(Point(50.0, -33.0)) == camp

  // Dividing by a radius of 1 groups the cells in sevens.
  (cluster, place) = camp.divide(1)
  expect cluster == Cluster(Cell(1, 0), radius: 1) and place == Vector(1, -1)
  expect cluster.cell(place) == camp
}
