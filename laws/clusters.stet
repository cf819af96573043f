// Laws of clusters. Unlike the other laws, these are part of hexgrid, so an importer's proofs can
// cite them.
part of hexgrid

pub proof fn just_one_cluster_has_a_cell(cell: Cell, radius: Radius, position: Cell) {
  spec home = cell.divide(radius).0

  claim home.has(cell)
  claim Cluster(position, radius).has(cell) == (position == home.position)
}

pub proof fn a_cluster_and_place_give_the_cell_back(cell: Cell, radius: Radius) {
  spec found = cell.divide(radius)

  claim found.0.cell(found.1) == cell
}

// A cell has no cluster and place but the ones that `divide` gives it.
pub proof fn clusters_never_overlap(cell: Cell, cluster: Cluster, place: Vector) {
  require is_placed(cell, cluster, place)

  claim cell.divide(cluster.radius) == (cluster, place)

  found = cell.divide(cluster.radius).0.position
  centers_are_far_apart(found.q - cluster.position.q, found.r - cluster.position.r, cluster.radius)
}

proof fn centers_are_far_apart(i: Int, j: Int, radius: Int) {
  require radius >= 0

  claim (i == 0 and j == 0) or steps(center_q(i, j, radius), center_r(i, j, radius)) > 2 * radius
}

// With the next law, this says that clusters touch just when their positions are neighbors.
pub proof fn touching_clusters_are_neighbors(a: Cell, b: Cell, radius: Radius) {
  require steps_between(a, b) == 1

  spec from = a.divide(radius).0.position
  spec to = b.divide(radius).0.position

  claim steps_between(from, to) <= 1

  only_neighbors_are_in_reach(to.q - from.q, to.r - from.r, radius)
}

// One step past the rim in any direction is in the cluster whose position is that way.
pub proof fn neighboring_clusters_touch(cluster: Cluster, way: Direction) {
  spec rim = cluster.cell(way.vector().scaled(cluster.radius))
  spec next = Cluster(cluster.position.neighbor(way), cluster.radius)

  claim cluster.has(rim) and next.has(rim.neighbor(way))
}

proof fn only_neighbors_are_in_reach(i: Int, j: Int, radius: Int) {
  require radius >= 0

  claim steps(i, j) <= 1 or steps(center_q(i, j, radius), center_r(i, j, radius)) > 2 * radius + 1
}
