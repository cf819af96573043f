// Laws that compare several calls. This file is only here for its proofs, and can't be imported.
import ./hexgrid {
  Cell, Cluster, Corner, Diagonal, Direction, Edge, Layout, Mirror, Plane, Point, Radius, Region,
  RowColumn, Vector, cells_inside, corner_position, edge_position, is_rounded, origin, steps,
  steps_between,
}

part laws/overflow

// A claim's own arithmetic is exact, so these rule out wrapping and clamping.
pub proof fn vector_arithmetic_is_exact(a: Vector, b: Vector, factor: Int) {
  claim a.plus(b).q == a.q + b.q and a.plus(b).r == a.r + b.r
  claim a.minus(b).q == a.q - b.q and a.minus(b).r == a.r - b.r
  claim a.scaled(factor).q == a.q * factor and a.scaled(factor).r == a.r * factor
  claim a.opposite().q == -a.q and a.opposite().r == -a.r
  claim a.q + a.r + a.s() == 0
}

pub proof fn cell_arithmetic_is_exact(cell: Cell, move: Vector, way: Direction) {
  claim cell.plus(move).q == cell.q + move.q and cell.plus(move).r == cell.r + move.r
  claim cell.minus(move).q == cell.q - move.q and cell.minus(move).r == cell.r - move.r
  claim cell.neighbor(way) == cell.plus(way.vector())
  claim cell.q + cell.r + cell.s() == 0
}

// Together, these say that a distance is the length of the shortest walk.
pub proof fn distance_is_the_fewest_steps(from: Cell, to: Cell) {
  spec distance = steps_between(from, to)

  claim distance >= 0 and (distance == 0) == (from == to)
  claim every way in Direction.all { steps_after(from, way, to) >= distance - 1 }
  claim from == to or any way in Direction.all { steps_after(from, way, to) == distance - 1 }
}

// The distance that's left after one step.
spec fn steps_after(from: Cell, way: Direction, to: Cell) -> Int {
  steps(to.q - from.q - way.vector().q, to.r - from.r - way.vector().r)
}

pub proof fn rotation_keeps_distance(a: Cell, b: Cell, turns: Int, center: Cell) {
  claim a.rotated(turns, center).distance_to(b.rotated(turns, center)) == a.distance_to(b)
}

pub proof fn rotation_about_a_corner_keeps_distance(a: Cell, b: Cell, turns: Int, corner: Corner) {
  require turns.floor_mod(2) == 0

  claim a.rotated_about_corner(turns, corner).distance_to(b.rotated_about_corner(turns, corner))
    == a.distance_to(b)
}

pub proof fn rotation_about_an_edge_keeps_distance(a: Cell, b: Cell, turns: Int, edge: Edge) {
  require turns.floor_mod(3) == 0

  claim a.rotated_about_edge(turns, edge).distance_to(b.rotated_about_edge(turns, edge))
    == a.distance_to(b)
}

pub proof fn reflection_keeps_distance(a: Cell, b: Cell, mirror: Mirror, center: Cell) {
  claim a.reflected(mirror, center).distance_to(b.reflected(mirror, center)) == a.distance_to(b)
}

pub proof fn reflection_undoes_itself(cell: Cell, mirror: Mirror, center: Cell) {
  claim cell.reflected(mirror, center).reflected(mirror, center) == cell
}

// A Direction's claims are in terms of these two calls, whose own claims only keep the length.
pub proof fn vectors_turn_as_cells_do(vector: Vector, turns: Int, mirror: Mirror) {
  claim origin.plus(vector.rotated(turns)) == origin.plus(vector).rotated(turns)
  claim origin.plus(vector.reflected(mirror)) == origin.plus(vector).reflected(mirror)
}

pub proof fn opposites_point_opposite_ways(cell: Cell, side: Direction, tip: Diagonal) {
  claim cell.spot().is_midway(edge_position(cell, side), edge_position(cell, side.opposite()))
  claim cell.spot().is_midway(corner_position(cell, tip), corner_position(cell, tip.opposite()))
}

pub proof fn rotation_defaults_to_the_origin(cell: Cell, edge: Edge, corner: Corner, turns: Int) {
  claim cell.rotated(turns) == cell.rotated(turns, Cell(0, 0))
  claim edge.rotated(turns) == edge.rotated(turns, Cell(0, 0))
  claim corner.rotated(turns) == corner.rotated(turns, Cell(0, 0))
}

pub proof fn a_mirror_defaults_to_the_origin(
  cell: Cell,
  edge: Edge,
  corner: Corner,
  mirror: Mirror,
) {
  claim cell.reflected(mirror) == cell.reflected(mirror, Cell(0, 0))
  claim edge.reflected(mirror) == edge.reflected(mirror, Cell(0, 0))
  claim corner.reflected(mirror) == corner.reflected(mirror, Cell(0, 0))
}

pub proof fn an_edge_has_one_name(a: Cell, a_side: Direction, b: Cell, b_side: Direction) {
  spec is_shared = edge_position(a, a_side) == edge_position(b, b_side)

  claim (a.edge(a_side) == b.edge(b_side)) == is_shared
}

pub proof fn a_corner_has_one_name(a: Cell, a_tip: Diagonal, b: Cell, b_tip: Diagonal) {
  spec is_shared = corner_position(a, a_tip) == corner_position(b, b_tip)

  claim (a.corner(a_tip) == b.corner(b_tip)) == is_shared
}

// Nor can a second name be built by hand, or read from a file.
pub proof fn no_other_name_exists(a: Edge, b: Edge, c: Corner, d: Corner) {
  claim if edge_position(a.cell, a.side) == edge_position(b.cell, b.side) { a == b }
  claim if corner_position(c.cell, c.tip) == corner_position(d.cell, d.tip) { c == d }
}

pub proof fn neighbors_agree_on_their_edge(a: Cell, b: Cell) {
  claim a.edge_with(b) == b.edge_with(a)
}

pub proof fn a_ring_is_a_clockwise_walk_from_the_east(center: Cell, radius: Radius, index: Int) {
  require 0 <= index < 6 * radius

  spec ring = center.ring(radius)
  spec next = if index + 1 < 6 * radius { index + 1 } else { 0 }

  claim ring[0].q == center.q + radius and ring[0].r == center.r
  claim ring[1].r == center.r + 1
  claim steps_between(ring[index], ring[next]) == 1
}

pub proof fn a_spiral_index_gives_the_vector_back(vector: Vector, index: Int) {
  require index == vector.spiral_index()

  claim Vector.from_spiral_index(index) == vector

  found = Vector.from_spiral_index(index)
  inner_rings_come_first(steps(found.q, found.r), steps(vector.q, vector.r))
  inner_rings_come_first(steps(vector.q, vector.r), steps(found.q, found.r))
}

proof fn inner_rings_come_first(inner: Int, outer: Int) {
  claim if 0 <= inner < outer {
    cells_inside(inner) + max(6 * inner, 1) <= cells_inside(outer)
  }
}

pub proof fn a_line_has_no_gaps(from: Cell, to: Cell, step: Int) {
  require 0 <= step < from.distance_to(to)

  claim steps_between(from.toward(to, step), from.toward(to, step + 1)) == 1

  // Without these steps, the proof takes a long search.
  (here, next) = (from.toward(to, step), from.toward(to, step + 1))
  length = from.distance_to(to)
  rounding_moves_by_one(here.q - from.q, next.q - from.q, to.q - from.q, step, length)
  if from.vector_to(to).s().abs() != length {
    rounding_moves_by_one(here.r - from.r, next.r - from.r, to.r - from.r, step, length)
  }
}

// In one step a coordinate moves by at most 1, and never backward.
proof fn rounding_moves_by_one(here: Int, next: Int, change: Int, step: Int, length: Int) {
  require -length <= change <= length
  require is_rounded(here, change * step, length) and is_rounded(next, change * (step + 1), length)

  claim if change >= 0 { 0 <= next - here <= 1 }
  claim if change <= 0 { 0 <= here - next <= 1 }
  claim if change == length { next == here + 1 } else if change == -length { next == here - 1 }
}

pub proof fn a_line_is_the_same_from_either_end(from: Cell, to: Cell, done: Int, left: Int) {
  require done >= 0 and left >= 0 and done + left == from.distance_to(to)
  require done + left == to.distance_to(from)

  claim from.toward(to, done) == to.toward(from, left)

  forward = from.toward(to, done)
  back = to.toward(from, left)
  length = done + left
  if length > 0 {
    roundings_agree(forward.q - from.q, back.q - to.q, to.q - from.q, done, length)
    if from.vector_to(to).s().abs() != length {
      roundings_agree(forward.r - from.r, back.r - to.r, to.r - from.r, done, length)
    }
  }
}

// One coordinate is rounded to the same value, whichever end it's measured from.
proof fn roundings_agree(forward: Int, back: Int, change: Int, step: Int, length: Int) {
  require is_rounded(forward, change * step, length)
  require is_rounded(back, -change * (length - step), length)

  claim forward == change + back
}

pub proof fn every_row_and_column_has_its_own_cell(layout: Layout, row: Int, column: Int) {
  claim layout.row_column(layout.cell(row, column)) == RowColumn { row, column }
}

pub proof fn a_row_and_column_give_the_cell_back(layout: Layout, cell: Cell) {
  spec at = layout.row_column(cell)

  claim layout.cell(at.row, at.column) == cell
}

pub proof fn just_one_cluster_has_a_cell(cell: Cell, radius: Radius, position: Cell) {
  spec home = cell.divide(radius).0

  claim home.has(cell)
  claim Cluster(position, radius).has(cell) == (position == home.position)
}

pub proof fn a_cluster_and_place_give_the_cell_back(cell: Cell, radius: Radius) {
  spec found = cell.divide(radius)

  claim found.0.cell(found.1) == cell
}

pub proof fn regions_with_the_same_cells_are_equal(a: Region, b: Region) {
  require every cell: Cell { a.has(cell) == b.has(cell) }

  claim a == b

  same_members_sorted(a.cells(), b.cells(), (first, second) => first < second)
}
