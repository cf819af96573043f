// Division of the grid into clusters, which are discs of one radius that fit together exactly.
part of hexgrid

// The clusters of one radius form a coarser hexagonal grid, and `position` is a cell of that one.
// So neighboring positions are clusters that touch, and a position can be divided in its turn.
pub data Cluster { position: Cell, radius: Radius }

pub fn Cluster.new(position: Cell, radius: Radius) -> Cluster { Cluster { position, radius } }

// The cluster that this cell is in, and its place there, as a displacement from the center.
pub fn Cell.divide(self, radius: Radius) -> (Cluster, Vector) {
  claim never panics
  claim result.0.radius == radius and is_placed(self, result.0, result.1)

  // Three families of parallel lines through the clusters' centers cut the grid into stripes, and
  // together into triangles. The six triangles around a center hold just its cluster's cells. The
  // center of cluster (i, j) is on lines 2i + j, j - i and -i - 2j, so the differences of a cell's
  // stripes are within 1 of 3i and 3j.
  s = -i128(@q) - @r
  first = stripe(@q, @r, radius)
  second = stripe(@r, s, radius)
  third = stripe(s, @q, radius)
  i = (first - second + 1).floor_div(3)
  j = (second - third + 1).floor_div(3)
  proof stripes_find_the_cluster(@q, @r, radius, first, second, third, i, j)

  cluster = Cluster(Cell(Int(i), Int(j)), radius)
  (q, r) = cluster.wide_center()
  (cluster, Vector(Int(@q - q), Int(@r - r)))
}

// Which stripe of one family a cell is in, given two of its cube coordinates in cyclic order.
fn stripe(along: i128, next: i128, radius: Radius) -> i128 {
  require -(1 << 64) <= along <= 1 << 64 and -(1 << 64) <= next <= 1 << 64

  claim is_in_stripe(along, next, radius, result)

  (along * (3 * radius + 2) + next).floor_div(cell_count(radius))
}

// The cell at a place in this cluster. It's the reverse of `Cell.divide`.
pub fn Cluster.cell(self, place: Vector) -> Cell {
  require place.length() <= @radius

  claim is_placed(result, self, place)

  (q, r) = @wide_center()
  Cell(Int(q + place.q), Int(r + place.r))
}

pub fn Cluster.center(self) -> Cell {
  claim steps_from_center(self, result) == 0

  @cell(Vector(0, 0))
}

// Its cells, in the order of their places' `spiral_index`.
pub fn Cluster.cells(self) -> List<Cell> {
  spec center = @center()

  claim result.size == cell_count(@radius)
  claim every cell: Cell {
    result.has(cell) == (steps_from_center(self, cell) <= @radius)
  }

  claim every index, cell in result {
    spiral_position(cell.q - center.q, cell.r - center.r) == index
  }

  @center().disc(@radius)
}

// Whether the cell is within this cluster's radius of its center.
pub fn Cluster.has(self, cell: Cell) -> Bool {
  claim never panics
  claim result == (steps_from_center(self, cell) <= @radius)

  cell.divide(@radius).0 == self
}

// A cell at the end of Int's range may be in a cluster whose center is beyond it.
fn Cluster.wide_center(self) -> (i128, i128) {
  claim result.0 == center_q(@position.q, @position.r, @radius)
  claim result.1 == center_r(@position.q, @position.r, @radius)

  (i, j) = (i128(@position.q), i128(@position.r))
  (i * (2 * @radius + 1) + j * @radius, j * (@radius + 1) - i * @radius)
}

// The public functions' claims are written in these definitions and those of vocabulary.stet. The
// ones that only helpers and proof steps use are in proofs/clusters.stet.

// Whether a cell is within a cluster's radius of its center, and `place` leads there from it.
pub spec fn is_placed(cell: Cell, cluster: Cluster, place: Vector) -> Bool {
  Cluster { position, radius } = cluster
  steps(place.q, place.r) <= radius
    and cell.q == center_q(position.q, position.r, radius) + place.q
    and cell.r == center_r(position.q, position.r, radius) + place.r
}

pub spec fn steps_from_center(cluster: Cluster, cell: Cell) -> Int {
  Cluster { position, radius } = cluster
  steps(
    cell.q - center_q(position.q, position.r, radius),
    cell.r - center_r(position.q, position.r, radius),
  )
}

// The center of cluster (i, j).
spec fn center_q(i: Int, j: Int, radius: Int) -> Int { i + radius * (2 * i + j) }
spec fn center_r(i: Int, j: Int, radius: Int) -> Int { j + radius * (j - i) }
