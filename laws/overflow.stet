// A law, like most claims, is about calls that return. These functions show that the calls do, by
// making them under `claim never panics`. Running out of memory isn't covered.
part of proved

// The range in which README.md says that geometry never overflows.
spec fn is_in_safe_range(cell: Cell) -> Bool {
  -(1 << 60) <= cell.q <= 1 << 60 and -(1 << 60) <= cell.r <= 1 << 60
}

pub fn arithmetic_never_overflows(
  cell: Cell,
  edge: Edge,
  corner: Corner,
  a: Vector,
  b: Vector,
  factor: Int,
) {
  proved require is_in_safe_range(cell)
  proved require is_in_safe_range(edge.cell) and is_in_safe_range(corner.cell)
  proved require is_in_safe_range(Cell(a.q, a.r)) and is_in_safe_range(Cell(b.q, b.r))
  proved require Int.min_value() <= a.q * factor <= Int.max_value()
  proved require Int.min_value() <= a.r * factor <= Int.max_value()

  claim never panics

  _ = (a.plus(b), a.minus(b), a.scaled(factor), a.opposite(), a.length(), a.s())
  _ = (cell.plus(a), cell.minus(a), cell.s(), edge.plus(a), corner.plus(a))
}

pub fn distances_and_lines_never_overflow(from: Cell, to: Cell, step: Int) {
  proved require is_in_safe_range(from) and is_in_safe_range(to)
  proved require 0 <= step <= steps_between(from, to)

  claim never panics

  _ = from.distance_to(to)
  _ = from.toward(to, step)
  _ = from.line_to(to)
}

pub fn rotations_and_reflections_never_overflow(
  cell: Cell,
  vector: Vector,
  edge: Edge,
  corner: Corner,
  center: Cell,
  turns: Int,
  mirror: Mirror,
) {
  proved require is_in_safe_range(cell) and is_in_safe_range(Cell(vector.q, vector.r))
  proved require is_in_safe_range(edge.cell) and is_in_safe_range(corner.cell)
  proved require is_in_safe_range(center)

  claim never panics

  _ = (cell.rotated(turns, center), cell.reflected(mirror, center))
  _ = (vector.rotated(turns), vector.reflected(mirror))
  _ = (edge.rotated(turns, center), edge.reflected(mirror, center))
  _ = (corner.rotated(turns, center), corner.reflected(mirror, center))
}

// This takes any of `pivot`'s corners and edges, even those named after a cell just out of range.
pub fn turns_about_corners_and_edges_never_overflow(
  cell: Cell,
  pivot: Cell,
  tip: Diagonal,
  side: Direction,
  turns: Int,
) {
  proved require is_in_safe_range(cell) and is_in_safe_range(pivot)

  claim never panics

  _ = cell.rotated_about_corner(turns, pivot.corner(tip)) catch _ {}
  _ = cell.rotated_about_edge(turns, pivot.edge(side)) catch _ {}
}

pub fn neighbors_edges_and_corners_never_overflow(
  cell: Cell,
  other: Cell,
  side: Direction,
  tip: Diagonal,
  edge: Edge,
  corner: Corner,
) {
  proved require is_in_safe_range(cell) and is_in_safe_range(other)
  proved require is_in_safe_range(edge.cell) and is_in_safe_range(corner.cell)

  claim never panics

  _ = (cell.edge(side), cell.corner(tip))
  _ = (cell.neighbors(), cell.edges(), cell.corners(), cell.edge_with(other))
  _ = (edge.cells(), edge.corners())
  _ = (corner.cells(), corner.edges(), corner.neighbors())
}

pub fn rings_and_discs_never_overflow(center: Cell, radius: Radius, index: Int) {
  proved require is_in_safe_range(center) and index >= 0

  claim never panics

  _ = (center.ring(radius), center.disc(radius))
  _ = Vector.from_spiral_index(index)
}

pub fn rows_and_columns_never_overflow(layout: Layout, cell: Cell, rows: Size, columns: Size) {
  proved require is_in_safe_range(cell) and rows * columns <= Int.max_value()

  claim never panics

  at = layout.row_column(cell)
  _ = layout.cell(at.row, at.column)
  _ = layout.rectangle(rows, columns)
}

pub fn clusters_never_overflow(cell: Cell, radius: Radius) {
  proved require is_in_safe_range(cell)

  claim never panics

  (cluster, place) = cell.divide(radius)
  _ = (cluster.center(), cluster.cells(), place.spiral_index())
}

// The rest hold for every input, even at the ends of Int's range.

pub fn dividing_and_rebuilding_take_any_cell(cell: Cell, radius: Radius) {
  claim never panics

  (cluster, place) = cell.divide(radius)
  _ = cluster.cell(place)
}

// A caller checks outside input with these, so each has to answer whatever it's given. A function's
// own `claim never panics` wouldn't stop a `require` from being added to it.
pub fn lookups_take_any_input(
  cluster: Cluster,
  region: Region,
  cell: Cell,
  other: Cell,
  vector: Vector,
  plane: Plane,
  point: Point,
) {
  claim never panics

  _ = cluster.has(cell)
  _ = region.has(cell)
  _ = cell.edge_with(other)
  _ = vector.direction()
  _ = plane.cell_at(point) catch _ {}
}
