# hexgrid
Exact cells, edges, corners and regions of a hexagonal grid, for board games, coverage maps and density plots. It's a Stet package, and needs no permissions. Add it with `stet add PATH/TO/THIS/FOLDER local/hexgrid`.

```stet
import local/hexgrid { Cell, Cluster, Layout, Plane, Point, RowColumn, Vector, origin }

test "a tour" {
  // Cells move by vectors, and turn in sixths of a circle.
  camp = origin.plus(Vector(2, -1).scaled(2))
  expect camp == Cell(4, -2) and origin.distance_to(camp) == 4
  expect camp.rotated(1) == Cell(2, 2)
  expect camp.reflected(:through_corner(:north)) == Cell(-2, -2)
  expect camp.ring(2).size == 12 and origin.line_to(camp)[2] == Cell(2, -1)

  // A shared edge or corner is one value, so it can be the key of a road or a town.
  expect camp.edge(:east) == camp.neighbor(:east).edge(:west)
  expect camp.corner(:north) == camp.neighbor(:north_east).corner(:south_west)

  // Rows and columns are for map files, and points are for screens and plots.
  expect Layout.odd_rows.row_column(camp) == RowColumn { row: -2, column: 3 }
  screen = Plane(:pointy_top, size: 10.0)
  expect screen.cell_at(Point(50.0, -33.0)) == camp

  // Dividing by a radius of 1 groups the cells in sevens.
  (cluster, place) = camp.divide(1)
  expect cluster == Cluster(Cell(1, 0), radius: 1) and place == Vector(1, -1)
  expect cluster.cell(place) == camp
}
```
demo/main.stet is a whole program, which draws a coverage map: `stet run demo/main.stet > map.svg`.

## Coordinates
`Cell(q, r)` is in axial coordinates, and `s()` is the third cube coordinate. These are the origin's neighbors:

        north_west (0, -1)   (1, -1) north_east
          west (-1, 0)   (0, 0)   (1, 0) east
        south_west (-1, 1)   (0, 1) south_east

A `Direction` names a side, and a `Diagonal` names a corner (`:north`, `:north_east` and so on). Those names suit hexagons with pointed tops. For flat tops, `import local/hexgrid/flat`, and write `flat.north` or `flat.east_corner`. Those are other names for the same values, so `flat.north` is printed and saved as `north_west`.

## What's in it
| For | Use |
|-|-|
| Displacements | `Vector`: `plus`, `minus`, `scaled`, `opposite`, `length`, `direction`. `Direction.vector` is one step. |
| Positions | `Cell`: `plus`, `minus`, `vector_to`, `distance_to`, `neighbor`, `neighbors` |
| Symmetry | `rotated(turns)` and `reflected(mirror)`, on vectors, directions, diagonals, cells, edges and corners. The last three take an optional `center`. A turn is 60° clockwise. Cells and regions also have `rotated_about_corner(turns, corner)` and `rotated_about_edge(turns, edge)`. |
| Edges | `Cell`: `edge`, `edges`, `edge_with`. `Edge`: `cells`, `corners`, `plus` |
| Corners | `Cell`: `corner`, `corners`. `Corner`: `cells`, `edges`, `neighbors`, `plus` |
| Rings | `Cell.ring`, `Cell.disc` and `cell_count`. `Vector.spiral_index` and `Vector.from_spiral_index` number a disc's cells or a cluster's places from 0. |
| Lines | `Cell.line_to`, or `Cell.toward` for one of its cells |
| Clusters | `Cell.divide`. `Cluster`: `cell`, `center`, `cells`, `has`. Its `position` is a cell of a coarser grid, which has neighbors and can be divided again. |
| Regions | `Region`: `count`, `has`, `cells`, `union`, `intersection`, `difference`, `plus`, `minus`, `rotated`, `rotated_about_corner`, `rotated_about_edge`, `reflected`, `grown`, `shrunk`, `pieces`, `border`, `outlines`. `Outline`: `outer`, `holes`, `loops`. `Plane.cover` makes a region from a shape. |
| Rows and columns | `Layout` (`odd_rows`, `even_rows`, `odd_columns` or `even_columns`): `row_column`, `cell`, `rectangle` |
| Points | `Plane` (`:pointy_top` or `:flat_top`): `cell_at`, `center`, `corner`, `outline`. For a plot, set `x_size` and `y_size` separately. A negative `y_size` makes y grow upward. |

Cells, vectors, edges, corners, clusters and regions are plain data, which you can compare with `==`, use as keys and save inside your own records. Cells and vectors also sort.

Hexagons of one radius tile the grid in two ways, which mirror each other. Clusters use the one in which the cluster east of the origin's is centered on `Cell(2 * radius + 1, -radius)`.

## Rotating about a corner or an edge
A cell or a region can rotate about any corner, or the middle of any edge, whether or not it touches them.

```stet
import local/hexgrid { Cell, Region, origin }

test "a piece spins about its corner" {
  // These three cells meet at one corner, so two turns move each to the next one's place.
  middle = origin.corner(:south_east)
  piece = Region([origin, Cell(1, 0), Cell(0, 1)])
  expect origin.rotated_about_corner(2, middle) == Cell(1, 0)
  expect piece.rotated_about_corner(2, middle) == piece

  // One turn would leave them between cells.
  expect piece.rotated_about_corner(1, middle) fails :between_cells

  // A domino's halves trade places in three turns about the edge between them.
  expect origin.rotated_about_edge(3, origin.edge(:east)) == Cell(1, 0)
}
```

Cells only land on cells every 2 turns about a corner, and every 3 about an edge. Any other number of turns puts each center exactly on a border, and fails with `:between_cells`, a `TurnError`. The empty region stays empty by any number of turns.

## Regions
A region is a finite set of cells, made from any list or by covering a shape.

```stet
import local/hexgrid { Cell, Plane, Point, Region, origin }

test "from a shape to its outlines" {
  // A square park with a pond in it. Each loop of points closes by itself.
  map = Plane(:pointy_top, size: 10.0)
  fence = [Point(-20.0, -20.0), Point(20.0, -20.0), Point(20.0, 20.0), Point(-20.0, 20.0)]
  pond = [Point(-5.0, -5.0), Point(5.0, -5.0), Point(0.0, 5.0)]
  park = map.cover([fence.list(), pond.list()])
  expect park == Region(origin.ring(1)) and park.grown(1).count() == 19

  // With a garden across the road, it has two pieces, and each has an outline.
  estate = park.union(Region([Cell(3, 0)]))
  outlines = estate.outlines()
  expect estate.pieces().size == 2 and outlines.size == 2
  expect outlines[0].outer.size == 18 and outlines[0].holes.size == 1

  // Draw each loop as a polygon. Together, they're a shape that covers the same cells.
  loops = outlines.flat_map(outline => outline.loops())
  polygons = loops.map(corners => corners.map(corner => map.corner(corner)))
  expect map.cover(polygons) == estate
}
```

- `grown` gives every cell within a radius of one of the region's, and `shrunk` keeps the cells whose whole disc is in it.
- `pieces` are its largest parts that are connected through shared edges, in the order of their least cells. `border` has each edge with exactly one of its cells in the region.
- `outlines` has an `Outline` for each piece. Its `outer` loop of corners runs clockwise, and its `holes` counterclockwise, in the order of the least cells that they enclose. An island in a hole is a piece of its own. A loop starts at the least of the piece's cells that touch it, at the first of that cell's corners that's on the loop.
- `cover` gives the cells whose centers a shape's loops enclose an odd number of times. Loops may run either way, repeat their first point, and cross themselves or each other. A center within a float's rounding error of a side may go either way, but shapes that tile an area share out its cells, with none twice and none missed.
- Where one shape's corner lies along another's side, both must list that same point. Otherwise cells may be missed or counted twice, with no warning. So if two districts meet at m, along a third's side from a to b, give the third a, m and b.

A region takes 16 bytes a cell and a small fixed amount, however far apart its cells are, and however it was made or read. Here n is the number of cells, and the times are for a million, as a disc or as one thin line, in a `stet build`. test/million.stet measures the last three rows, and rotating about a corner or an edge.

| Call | Time grows as | About |
|-|-|-|
| `count`, `cells` | 1 | |
| `has` | log n | |
| `plus`, `minus` | n | |
| `Region(cells)`, `union`, `intersection`, `difference`, the three rotations, `reflected`, `pieces`, `border` | n log n | 0.5 s at most |
| `grown`, `shrunk` | n log n × log radius, where n is the larger region's | 1 s, by 10 |
| `outlines` | n log n | 1 s for the disc, and 3 s for the line |
| `cover` | the points, the cells and the places where sides cross, times logarithms | 0.01 to 0.3 s, for 10,000 points |

Sides that are much less than a cell apart cost `cover` more, though only by logarithms of their length. A million cells that lie in 5,000 slivers take 3 s if those are 10^5 cells long, and about a minute at 10^13.

## Limits
- A coordinate is any Int. As with an Int, arithmetic that overflows panics, and never wraps. That can happen on the way to an answer that would fit, so if cells come from outside, check that `q` and `r` are within ±2^60.
- Two answers outgrow an Int sooner: the `spiral_index` of a vector that's longer than `max_radius`, and the `center` of a cluster, which is about `2 * radius + 1` times as far out as its position. `Cluster.has` takes any cluster.
- A radius is from 0 to `max_radius` (1,753,413,055), beyond which an Int can't count a disc's cells. `Radius.of(n)` checks one.
- `ring`, `disc`, `line_to`, `rectangle` and `Cluster.cells` build lists, at 16 bytes a cell. Everything else but regions takes constant time. A valid radius or line can need more memory than you have (a disc of radius 10,000 is 4.8 GB), so set a limit of your own on those that come from outside. The same goes for `grown`. `outlines` needs about 100 bytes for each edge of the border.
- For `cover`, three points can enclose more cells than memory holds, so limit the bounding box of a shape that comes from outside. If the box around all of its points is w sizes wide and h sizes high, the shape covers at most (w + 1) × (h + 1) cells. Measure w by `x_size` and h by `y_size`, without their signs. Area is no limit: a sliver along a row of centers can cover millions of cells with less area than one.
- `cell_at` fails with `:not_finite` for a NaN or an infinity, and with `:too_far` for a point whose q or r is beyond ±2^45, where floats get too coarse. `cover` fails the same way, for the first such point of its shape.
- A region's outlines cover back to it wherever no corner is refused, and the plane's size on each axis is at least twice the gap between neighboring floats at those corners. Near 1.8e18, where floats are 256 apart, that's a size of 512. With smaller sizes, covering may give other cells, and doesn't fail for that.
- `center`, `corner` and `outline` are only as good as an F64, and give no warning where that falls short. If cells are smaller than the gap between floats where they lie, a center may fall in another cell, so subtract a start from large values such as timestamps in nanoseconds. A point beyond an F64's range is infinite.
- A radius out of range, a negative number of rows or columns, a place outside its cluster, a step off a line, a negative spiral index, or a cell size that's 0 or not finite is a caller's mistake. Each is checked at run time, and panics.

## What's proved
For every cell and radius:
- A cell is in exactly one cluster of that radius, and its cluster and place rebuild it. Dividing and rebuilding can't panic.
- `Cluster.has` is true just for the cells within the cluster's radius of its center, agrees with `divide`, and can't panic.

For calls that return:
- Adding, subtracting and scaling are exact.
- The distance between two cells is the fewest steps between them, and rotating or reflecting both doesn't change it.
- Cells, edges and corners turn clockwise, reflect in the mirror that's named, and move together. The center is the origin unless another is given. Vectors, directions and diagonals turn and reflect the same way.
- Rotating about a corner or an edge takes each cell to where its center lands, whichever cell you name the corner or edge from. A region rotates as its cells do.
- Those rotations fail just when a center would land between cells. That's when the turns aren't a multiple of 2 for a corner, or of 3 for an edge.
- Two edges, or two corners, are equal exactly when they're in the same place.
- An edge lists the two cells and two corners that it touches, and `edge_with` finds the edge between two neighbors, or none for any other two cells. A cell lists its neighbors, edges and corners clockwise, and a corner does the same with its cells, edges and neighbors.
- A ring has every cell at its distance, once, and no others. It starts in the east and walks clockwise.
- A disc, or a cluster's list of cells, has every cell within its radius, once, and no others. A cell's position in the list is the `spiral_index` of the vector to it from the center, and `from_spiral_index` is the exact reverse.
- Clusters of one radius touch just when their positions are neighbors.
- A line joins its ends in the fewest steps, with no gaps, and has the same cells from either end. If you mark equal steps along the straight line between its ends' centers, each mark is in that step's cell.
- Converting a cell to a row and column and back, or the other way around, changes nothing. Each layout shifts the rows or columns that its name says, and its rectangle has just the rows and columns asked for, in reading order.
- A region has just the cells that it's made from, and lists them in sorted order, once each. Regions with the same cells are equal. Union, intersection and difference are those of sets, and a region moves, rotates and reflects as its cells do.
- Growing gives just the cells within the radius of one of the region's. Shrinking keeps just those whose whole disc is in it.
- Each of a region's cells is in exactly one piece, and no other cell is in any. There's a walk between any two cells of a piece that never leaves it, and no two pieces touch. No piece is empty, and they're in the order of their least cells.
- The border has each edge with exactly one of its cells in the region, once, and no other.
- The outlines go along each edge of the border exactly once, and along no other edge. Each loop goes from corner to neighboring corner and back to its first, with none twice, and has the region on its right.
- `cover` fails just when `cell_at` would for one of the shape's points, and as it would for the first of those.

For any input:
- `edge_with`, `Vector.direction`, `Region.has` and `cell_at` never panic.
- `cell_at` fails with `:not_finite` just when the point or the plane's origin isn't finite.
- A point rounds to the cell that it's in, but only the last step of that is proved. `cell_at` first converts x and y to a fractional q and r. The last step refuses those just when one is beyond ±2^45, and otherwise gives the cell that they're in, to within a trillionth of a cell.

On cells and vectors whose coordinates are within ±2^60, and the edges and corners named after those cells, these are also proved never to overflow. Running out of memory isn't covered.
- `plus`, `minus`, `opposite`, `length`, `s`, and a `scaled` whose answer fits an Int.
- `distance_to`, `rotated`, `reflected`, and converting to a row and column and back.
- A cell's `rotated_about_corner` and `rotated_about_edge`, about any corner or edge of such a cell.
- `edge`, `corner`, and listing what a cell, an edge or a corner touches.
- `ring`, `disc`, `line_to`, `toward`, and a `rectangle` whose cells an Int can count.
- The `center` and `cells` of a cell's cluster, and the `spiral_index` of its place.

## What's only tested
- Converting between a point's x and y and its fractional q and r, in `cell_at`, `center`, `corner` and `outline`. So it's only tested that a point on a screen gets the cell that's drawn around it, or `:too_far`. The conversion's error grows with the distance from the origin, to about a hundredth of a cell at ±2^45.
- Planes and compass names match the picture.
- Which of two cells a line takes where it passes midway between them.
- The order in which cells and vectors sort.
- Which cells `cover` gives. So it's only tested that tiles share out their cells, that covering a region's outlines gives it back, and that a shape covers no more than its bounding box allows.
- That there's one outline for each piece, which outline each loop goes in, which loop is the outer one, the order of holes, and where a loop starts.
- That `Outline.loops` lists all of an outline's loops. The proofs are about `outer` and `holes`.
- That a region rotates and reflects about the origin when no center is given.
- That a saved region reads back.
- That a region keeps only its cells' memory. Each call that makes one is tested for spare room, and test/memory.stet measures a program that keeps many.
- That `cover`, and calls on regions within ±2^60, don't panic, and how long they take.

## What's checked at run time
The caller's mistakes under Limits panic, as do an overflow and building an edge or a corner under a second name. Reading a saved edge, corner or cluster that breaks its rule fails. It's tested, and not proved, that those checks are made.

The code and its claims are in parts/, where vocabulary.stet says where cells, edges and corners lie. The laws that compare calls are in laws/.
