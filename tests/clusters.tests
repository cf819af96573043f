import hexgrid { Cell, Cluster, Direction, Radius, Vector, max_radius, origin }

expect Cell(4, -1).divide(1) == (Cluster(Cell(1, 0), 1), Vector(1, 0))
expect Cell(-7, 3).divide(0) == (Cluster(Cell(-7, 3), 0), Vector(0, 0))
expect Cluster(Cell(1, 0), 2).center() == Cell(5, -2)
expect Cluster(Cell(0, 1), 2).center() == Cell(2, 3)

test "each cell is listed by just one cluster, which is the one that dividing gives" {
  radius = each(0..=4)
  var owners = Map<Cell, Cluster>()
  for position in origin.disc(4) {
    cluster = Cluster(position, radius)
    for index, cell in cluster.cells() {
      expect not owners.has(cell)
      owners[cell] = cluster
      expect cell.divide(radius) == (cluster, Vector.from_spiral_index(index))
      expect cluster.has(cell) and not Cluster(position.neighbor(:east), radius).has(cell)
    }
  }

  expect origin.disc(4 * radius + 4).all(cell => owners.has(cell))
}

test "a cluster's position can be divided again, and the cell rebuilt from both places" {
  (cluster, place) = Cell(10, -3).divide(1)
  expect cluster == Cluster(Cell(3, 0), 1) and place == Vector(1, 0)
  (outer, outer_place) = cluster.position.divide(1)
  expect outer == Cluster(Cell(1, 0), 1) and outer_place == Vector(0, 1)
  expect Cluster(outer.cell(outer_place), 1).cell(place) == Cell(10, -3)
}

test "a large cluster lists all of its cells" {
  cluster = Cluster(Cell(-3, 5), 150)
  cells = cluster.cells()
  expect cells.size == 67_951 and Set.of(cells).size == cells.size
  expect cells.all(cell => cluster.has(cell))
}

test "clusters touch just when their positions are neighbors" {
  cluster = Cluster(Cell(-3, 5), each(0..=4))
  nearby = cluster.center().ring(cluster.radius + 1)
  touching = nearby.map(cell => cell.divide(cluster.radius).0.position)
  expect Set.of(touching) == Set.of(cluster.position.neighbors())
}

fn expect_ends_at_its_rim(cluster: Cluster) {
  expect cluster.has(cluster.center())
  for way in Direction.all {
    rim = cluster.center().plus(way.vector().scaled(cluster.radius))
    next = Cluster(cluster.position.neighbor(way), cluster.radius)
    expect cluster.has(rim) and not next.has(rim)
    expect next.has(rim.neighbor(way)) and not cluster.has(rim.neighbor(way))
  }
}

test "any cluster ends at its rim, where the next begins" (q: i16, r: i16, radius: Radius) {
  expect_ends_at_its_rim(Cluster(Cell(q, r), radius))
}

test "the largest clusters end at their rims" {
  expect_ends_at_its_rim(Cluster(each(origin, Cell(-3, 5)), each(101, 1_000_000, max_radius)))
}

fn expect_rebuilt(cell: Cell, radius: Radius) {
  (cluster, place) = cell.divide(radius)
  expect cluster.cell(place) == cell
  expect cluster.has(cell)
}

test "any cell is rebuilt from its cluster and place" (cell: Cell, radius: Radius) {
  expect_rebuilt(cell, radius)
}

test "the farthest cells are rebuilt from their clusters and places" {
  ends = [Int.min_value(), 0, Int.max_value()]
  expect_rebuilt(Cell(each(ends), each(ends)), each(0, 1, 2, max_radius))
}
