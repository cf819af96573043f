# hexgrid
hexgrid is a Stet package that does the arithmetic of a hexagonal grid, for board games, coverage maps and density plots. It moves, rotates and measures cells exactly, gives one name to each edge and corner that they share, and groups them into clusters and regions. It needs no permissions.

## A first program
Start in an empty folder beside this one, which is called hexgrid here.

```sh
stet new . tool empty
stet add ../hexgrid local/hexgrid
```

The first command prints `Created an empty program in this folder.`, and the second ends with `add: passed.` Now replace src/main.stet with this:

```stet
import local/hexgrid { Cell, Layout, Plane, Point, Region, Vector, origin }

fn name(cell: Cell) -> Text { "({cell.q}, {cell.r})" }

fn main() {
  // Cells move by vectors, and turn clockwise in sixths of a circle.
  camp = origin.plus(Vector(2, -1).scaled(2))
  Console.print("The camp is at {name(camp)}, {origin.distance_to(camp)} steps away.")
  Console.print("The way there is {origin.line_to(camp).map(name).join(" ")}.")
  Console.print("One turn takes it to {name(camp.rotated(1))}.")

  // A shared edge or corner is one value, so it can be the key of a road or a town.
  roads = Set.of([camp.edge(:east), camp.neighbor(:east).edge(:west)])
  Console.print("It and its neighbor share {roads.size} road.")

  // Dividing by a radius of 1 groups the cells in sevens.
  (cluster, place) = camp.divide(1)
  Console.print("It's {place.length()} step from its cluster's center, {name(cluster.center())}.")

  // Rows and columns are for map files, and points are for screens and plots.
  at = Layout.odd_rows.row_column(camp)
  Console.print("It's in row {at.row} and column {at.column}.")
  screen = Plane(:pointy_top, size: 10.0)
  Console.print("A click at 50, -33 is on {name(screen.cell_at(Point(50.0, -33.0)))}.")

  // A region is a set of cells.
  wall = Region(camp.ring(1))
  Console.print("A wall around it has {wall.count()} cells and {wall.border().size} bare edges.")
}
```

Then `stet run` prints:

```text
The camp is at (4, -2), 4 steps away.
The way there is (0, 0) (1, 0) (2, -1) (3, -1) (4, -2).
One turn takes it to (2, 2).
It and its neighbor share 1 road.
It's 1 step from its cluster's center, (3, -1).
It's in row -2 and column 3.
A click at 50, -33 is on (4, -2).
A wall around it has 6 cells and 24 bare edges.
```

In that folder, `stet doc local/hexgrid` lists every call. For a larger example, run `stet run demo/main.stet > map.svg` in this one, which draws a coverage map.

## Using it
`Cell(q, r)` is in axial coordinates. These are the origin's neighbors:

        north_west (0, -1)   (1, -1) north_east
          west (-1, 0)   (0, 0)   (1, 0) east
        south_west (-1, 1)   (0, 1) south_east

Those names suit hexagons with pointed tops. For flat tops, import `local/hexgrid/flat`, and write `flat.north` or `flat.east_corner`. They're other names for the same values, so `flat.north` is printed and saved as `north_west`.

You can compare cells, vectors, edges, corners, clusters and regions with `==`, use them as keys, and save them in your own records.

**Rotating.** `rotated` and `reflected` work about the origin, unless you give another cell. A cell or a region can also rotate about any corner, or the middle of any edge, with `rotated_about_corner` and `rotated_about_edge`. Cells only land on cells every 2 turns about a corner, and every 3 about an edge, so other turns fail with `:between_cells`.

**Clusters.** The clusters of one radius form a coarser grid. So a cluster's `position` is a cell, which has neighbors and can be divided again.

**Points.** A `Plane` puts the grid on a screen. `cell_at` finds a point's cell, and `outline` gives the points to draw a cell by. For a plot, set `x_size` and `y_size` separately. A negative `y_size` makes y grow upward.

**Regions.** Regions combine as sets do, and can grow or shrink by a radius. `pieces` splits one into its connected parts, and `outlines` gives the loops of corners around each piece and its holes. `Plane.cover` goes the other way. It takes a shape, which is a list of loops of points, and gives the cells whose centers they enclose an odd number of times. The loops close by themselves, and may run either way or cross.

NOTES.md has the finer rules, such as the order of each list and how ties are broken.

## Limits
If you never use a `Plane`, you can skip the last two groups.

### Coordinates and mistakes
- A coordinate is any Int, and arithmetic that overflows panics, even on the way to an answer that would fit. So check that cells from outside have `q` and `r` within ±2^60.
- Two answers overflow sooner. One is the `spiral_index` of a vector that's longer than `max_radius`. The other is a cluster's `center`, which is about `2 * radius + 1` times as far out as its position.
- A radius is from 0 to `max_radius` (1,753,413,055), and `Radius.of(n)` checks one.
- A caller's mistake panics. That means a radius out of range, a negative spiral index or number of rows or columns, a place outside its cluster, a step off a line, a second name for an edge or a corner, or a cell size that's 0 or not finite. Reading a saved edge, corner or cluster that breaks its rule fails.

### Memory and time
- A list or a region takes 16 bytes a cell, however far apart the cells are, and a region keeps no more than that and a small fixed amount. A disc of radius 10,000 is 4.8 GB, so limit any radius, line or rectangle that comes from outside. `outlines` needs about 100 bytes for each edge of the border.
- A call that builds no list and uses no region takes constant time.
- For a region of n cells, `count` and `cells` take constant time, `has` takes log n, moving takes n, and the rest take n log n. Growing and shrinking take that for the larger region, times the radius's logarithm.
- With a million cells in a `stet build`, most calls take under 0.5 s. Growing or shrinking by 10 takes 1 s, and outlining takes 1 to 3 s.

### Points and floats
- `cell_at` fails with `:not_finite` for a NaN or an infinity, and with `:too_far` if the point's q or r is beyond ±2^45.
- A point within a float's rounding error of a border may get either cell. That error grows to about a hundredth of a cell at ±2^45.
- `center`, `corner` and `outline` give no warning where floats fall short, and a point beyond their range is infinite. If cells are smaller than the gap between floats, a center may fall in another cell. So subtract a start from large values, such as timestamps in nanoseconds.

### Covering shapes
- `cover` fails as `cell_at` would, for the first point that has no cell.
- Limit the bounding box of a shape from outside, since a sliver with almost no area can cover millions of cells. A box that's w times `x_size` wide and h times `y_size` high, ignoring signs, allows at most (w + 1) × (h + 1).
- The time grows with the points, the cells and the places where sides cross, times logarithms. A million cells from 10,000 points take up to 0.3 s. In 5,000 slivers they take 3 s if those are 10^5 cells long, and a minute at 10^13.
- A center within a rounding error of a side may go either way, but shapes that tile an area share out its cells. Where one's corner lies along another's side, both must list that point, or cells may silently be missed or counted twice.
- A region's outlines cover back to it if no corner is refused, and each size is at least twice the gap between floats at those corners. Near 1.8e18, that's a size of 512. With smaller sizes, covering may silently give other cells.

## What's proved
Each line ends with the functions whose claims prove it. A name with a dot is in parts/, and the others are in laws/, in the files that the topic gives. These hold for calls that return, and the last group says which calls can't panic.

**Cells** (cells.stet)
- Adding, subtracting and scaling are exact (`vector_arithmetic_is_exact`, `cell_arithmetic_is_exact`).
- A distance is the fewest steps between two cells (`Cell.distance_to`, `distance_is_the_fewest_steps`).

**Edges and corners** (borders.stet, cells.stet)
- Two edges, or two corners, are equal exactly when they're in the same place (`an_edge_has_one_name`, `a_corner_has_one_name`, `no_other_name_exists`).
- An edge lists the cells and corners that it touches, and is found from two cells just when they're neighbors (`Edge.cells`, `Edge.corners`, `Cell.edge_with`).
- A cell or a corner lists what it touches clockwise (`Cell.neighbors`, `Cell.edges`, `Cell.corners`, `Corner.cells`, `Corner.edges`, `Corner.neighbors`).

**Rotating and reflecting** (symmetry.stet, borders.stet, pivots.stet)
- Both keep distances (`rotation_keeps_distance`, `reflection_keeps_distance`, and both laws in pivots.stet).
- Cells, edges, corners, vectors, directions and diagonals all turn clockwise, and reflect in the mirror that's named (each type's `.rotated` and `.reflected`, `vectors_turn_as_cells_do`). Edges and corners move with their cells (`Edge.plus`, `Corner.plus`).
- The center is the origin unless you give another (`rotation_defaults_to_the_origin`, `a_mirror_defaults_to_the_origin`).
- Rotating about a corner or an edge takes a cell to where its center lands. It fails just when that's between cells, which is when the turns aren't a multiple of 2 for a corner, or of 3 for an edge (`Cell.rotated_about_corner`, `Cell.rotated_about_edge`).

**Rings and lines** (rings.stet, lines.stet)
- A ring has just the cells at its distance, once each, and walks clockwise from the east (`Cell.ring`, `a_ring_is_a_clockwise_walk_from_the_east`).
- A disc has just the cells within its radius, once each, in the order of their spiral indexes. An index gives its vector back (`Cell.disc`, `Vector.spiral_index`, `a_spiral_index_gives_the_vector_back`).
- A line joins its ends in the fewest steps, and each step's cell holds the matching point of the straight line (`Cell.line_to`, `Cell.toward`).
- It has no gaps, and has the same cells from either end (`a_line_has_no_gaps`, `a_line_is_the_same_from_either_end`).

**Clusters** (clusters.stet)
- A cell is in exactly one cluster of each radius, which is the one that dividing gives. Its cluster and place rebuild it (`just_one_cluster_has_a_cell`, `a_cluster_and_place_give_the_cell_back`).
- A cluster has just the cells within its radius of its center, and lists them as a disc does (`Cluster.has`, `Cluster.cells`).
- Clusters touch just when their positions are neighbors (`touching_clusters_are_neighbors`, `neighboring_clusters_touch`).

**Rows and columns** (layouts.stet)
- Converting either way and back changes nothing (`a_row_and_column_give_the_cell_back`, `every_row_and_column_has_its_own_cell`).
- Each layout shifts the rows or columns that its name says, and a rectangle has just those asked for, in reading order (`Layout.row_column`, `Layout.rectangle`).

**Regions** (regions.stet, margins.stet, pieces.stet, outlines.stet)
- A region lists just the cells that it's made from, sorted and once each, and regions with the same cells are equal (`Region.new`, `Region.cells`, `regions_with_the_same_cells_are_equal`).
- Regions combine as sets do, and move, rotate and reflect as their cells do (`Region.union` and the functions after it).
- Growing gives just the cells within the radius of the region, and shrinking keeps just those whose whole disc is in it (`Region.grown`, `Region.shrunk`).
- The pieces share out just the region's cells. Each is connected, none is empty, no two touch, and they're in the order of their least cells (`Region.pieces`).
- The border has just the edges with exactly one of their cells in the region, once each (`Region.border`).
- The outlines go along just those edges, once each. Each loop closes, has no corner twice, and has the region on its right (`Region.outlines`).

**Points** (planes.stet, covering.stet)
- Rounding fails with `:not_finite` just when the point or the plane's origin isn't finite (`Plane.cell_at`).
- Its last step refuses a fractional q and r just when one is beyond ±2^45. Otherwise it gives the cell that they're in, to within a trillionth of a cell (`nearest_cell`, in parts/planes.stet).
- Covering fails just when rounding one of the shape's points would, and as the first of those would (`Plane.cover`).

**Overflow** (overflow.stet, which leaves out running out of memory)
- Dividing a cell and rebuilding it never panics (`dividing_and_rebuilding_take_any_cell`).
- No input makes `edge_with`, `Vector.direction`, `Cluster.has`, `Region.has` or `cell_at` panic (`lookups_take_any_input`).
- The rest is for cells and vectors within ±2^60, and the edges and corners named after those cells. Their arithmetic never overflows, if a scaled vector's answer fits an Int (`arithmetic_never_overflows`).
- Their rotations and reflections never overflow (`rotations_and_reflections_never_overflow`, `turns_about_corners_and_edges_never_overflow`).
- Their neighbors, edges, corners, distances, lines, rings and discs never overflow (`neighbors_edges_and_corners_never_overflow`, `distances_and_lines_never_overflow`, `rings_and_discs_never_overflow`).
- Their rows and columns never overflow, and nor does a rectangle whose cells an Int can count (`rows_and_columns_never_overflow`).
- The center and cells of a cell's cluster, and its place's spiral index, never overflow (`clusters_never_overflow`).

## What's only tested
- Converting between x and y and a fractional q and r is only tested. So it isn't proved that a point gets the cell that's drawn around it, or that planes and compass names match the picture.
- Which cells `cover` gives is only tested, and so are its rules for tiles, outlines and bounding boxes.
- The order of a border's edges is only tested. So are the order in which cells and vectors sort, and which cell a line takes at a tie.
- Tests alone show that each piece has one outline, with the right outer loop and holes. That goes for the holes' order, where each loop starts, and `Outline.loops` too.
- Tests alone show that a region reads back once it's saved, keeps only its cells' memory, and rotates and reflects about the origin by default.
- It's only tested that `cover`, and calls on regions within ±2^60, don't panic. test/million.stet times the slowest of them.
- A caller's mistakes, overflows and saved values are checked at run time, and it's only tested that those checks are made.

## Working on it
The code and its claims are in parts/, and parts/vocabulary.stet explains the words that those share. Claims that compare several calls are in laws/, and lemmas are in proofs/. To check a change, run `stet prove --thorough`, and then `stet test --thorough --scripts`.
