import hexgrid { Cell, Region, Vector, max_radius, origin }
import ./helpers { Coordinate, cells_of_bits }

test "a ring grows into a disc, which shrinks to a smaller one" {
  ring = Region(origin.ring(1))
  expect ring.grown(1) == Region(origin.disc(2))
  expect ring.grown(1).shrunk(1) == Region(origin.disc(1))
  expect ring.shrunk(1) == Region([])
}

test "shrinking cuts a bridge between two discs, and growing doesn't bring it back" {
  (far, bridge) = (Cell(6, 0), Cell(3, 0))
  region = Region(origin.disc(2) + far.disc(2) + [bridge])
  expect region.count() == 39 and region.pieces() == [region]
  expect region.shrunk(1).pieces() == [Region(origin.disc(1)), Region(far.disc(1))]
  expect region.shrunk(1).grown(1) == region.difference(Region([bridge]))
}

expect Region([origin, Cell(1_000_000_000_000_000, -1_000_000_000_000_000)]).grown(1).count() == 14
expect Region([]).grown(max_radius) == Region([])
expect Region(origin.disc(3)).shrunk(max_radius) == Region([])

test "growing or shrinking by radius 0 changes nothing" (cells: List<Cell>) {
  region = Region(cells)
  expect region.grown(0) == region and region.shrunk(0) == region
}

test "a cell grows into its disc, and shrinks back" {
  radius = each(0..=17)
  disc = Region(origin.disc(radius))
  expect Region([origin]).grown(radius) == disc
  expect disc.shrunk(radius) == Region([origin]) and disc.shrunk(radius + 1) == Region([])
}

type SmallRadius = Int where 0 <= it <= 6

test "growing adds each cell's disc" (
  bits: u64,
  radius: SmallRadius,
  q: Coordinate,
  r: Coordinate,
) {
  cells = cells_of_bits(bits).map(cell => Cell(3 * cell.q, 3 * cell.r).plus(Vector(q, r)))
  expect Region(cells).grown(radius) == Region(cells.flat_map(cell => cell.disc(radius)))
}

test "shrinking keeps the cells whose discs fit" (bits: u64, radius: SmallRadius, far: Coordinate) {
  gaps = cells_of_bits(bits).map(cell => Cell(5 * cell.q, 5 * cell.r))
  cells = Set.of(origin.disc(12)).difference(Set.of(gaps))
  kept = cells.filter(cell => cell.disc(radius).all(near => cells.has(near)))
  expect Region(cells.keys()).shrunk(radius) == Region(kept.keys())
  move = Vector(far, -far)
  expect Region(cells.keys()).plus(move).shrunk(radius) == Region(kept.keys()).plus(move)
}
