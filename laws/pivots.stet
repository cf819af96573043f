// Laws of rotation about a corner or an edge.
part of proved

pub proof fn rotation_about_a_corner_keeps_distance(a: Cell, b: Cell, turns: Int, corner: Corner) {
  require turns.floor_mod(2) == 0

  claim a.rotated_about_corner(turns, corner).distance_to(b.rotated_about_corner(turns, corner))
    == a.distance_to(b)
}

pub proof fn rotation_about_an_edge_keeps_distance(a: Cell, b: Cell, turns: Int, edge: Edge) {
  require turns.floor_mod(3) == 0

  claim a.rotated_about_edge(turns, edge).distance_to(b.rotated_about_edge(turns, edge))
    == a.distance_to(b)
}
