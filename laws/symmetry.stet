// Laws of rotation and reflection.
part of proved

pub proof fn rotation_keeps_distance(a: Cell, b: Cell, turns: Int, center: Cell) {
  claim a.rotated(turns, center).distance_to(b.rotated(turns, center)) == a.distance_to(b)
}

pub proof fn reflection_keeps_distance(a: Cell, b: Cell, mirror: Mirror, center: Cell) {
  claim a.reflected(mirror, center).distance_to(b.reflected(mirror, center)) == a.distance_to(b)
}

pub proof fn reflection_undoes_itself(cell: Cell, mirror: Mirror, center: Cell) {
  claim cell.reflected(mirror, center).reflected(mirror, center) == cell
}

// A Direction's claims are in terms of these two calls, whose own claims only keep the length.
pub proof fn vectors_turn_as_cells_do(vector: Vector, turns: Int, mirror: Mirror) {
  claim origin.plus(vector.rotated(turns)) == origin.plus(vector).rotated(turns)
  claim origin.plus(vector.reflected(mirror)) == origin.plus(vector).reflected(mirror)
}

pub proof fn opposites_point_opposite_ways(cell: Cell, side: Direction, tip: Diagonal) {
  claim cell.spot().is_midway(edge_position(cell, side), edge_position(cell, side.opposite()))
  claim cell.spot().is_midway(corner_position(cell, tip), corner_position(cell, tip.opposite()))
}

pub proof fn rotation_defaults_to_the_origin(cell: Cell, edge: Edge, corner: Corner, turns: Int) {
  claim cell.rotated(turns) == cell.rotated(turns, Cell(0, 0))
  claim edge.rotated(turns) == edge.rotated(turns, Cell(0, 0))
  claim corner.rotated(turns) == corner.rotated(turns, Cell(0, 0))
}

pub proof fn a_mirror_defaults_to_the_origin(
  cell: Cell,
  edge: Edge,
  corner: Corner,
  mirror: Mirror,
) {
  claim cell.reflected(mirror) == cell.reflected(mirror, Cell(0, 0))
  claim edge.reflected(mirror) == edge.reflected(mirror, Cell(0, 0))
  claim corner.reflected(mirror) == corner.reflected(mirror, Cell(0, 0))
}
