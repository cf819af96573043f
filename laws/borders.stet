// Laws of the edges and corners that cells share.
part of proved

pub proof fn an_edge_has_one_name(a: Cell, a_side: Direction, b: Cell, b_side: Direction) {
  spec is_shared = edge_position(a, a_side) == edge_position(b, b_side)

  claim (a.edge(a_side) == b.edge(b_side)) == is_shared
}

pub proof fn a_corner_has_one_name(a: Cell, a_tip: Diagonal, b: Cell, b_tip: Diagonal) {
  spec is_shared = corner_position(a, a_tip) == corner_position(b, b_tip)

  claim (a.corner(a_tip) == b.corner(b_tip)) == is_shared
}

// Nor can a second name be built by hand, or read from a file.
pub proof fn no_other_name_exists(a: Edge, b: Edge, c: Corner, d: Corner) {
  claim if edge_position(a.cell, a.side) == edge_position(b.cell, b.side) { a == b }
  claim if corner_position(c.cell, c.tip) == corner_position(d.cell, d.tip) { c == d }
}

pub proof fn neighbors_agree_on_their_edge(a: Cell, b: Cell) {
  claim a.edge_with(b) == b.edge_with(a)
}
