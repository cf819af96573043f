import hexgrid { Cell, Region, Vector, origin }
import ./helpers { Coordinate, part_of_a_disc, plain_pieces }

expect Region([]).pieces().is_empty()

// These two are as near as cells can be without sharing an edge.
expect Region([Cell(1, 1), origin]).pieces() == [Region([origin]), Region([Cell(1, 1)])]

test "a ring inside another is a piece of its own, and comes second" {
  (inner, outer) = (Region(origin.ring(1)), Region(origin.ring(3)))
  expect inner.union(outer).pieces() == [outer, inner]
}

test "a piece may have holes" {
  region = Region(origin.disc(2)).difference(Region([Cell(1, 0), Cell(-1, 0)]))
  expect region.count() == 17 and region.pieces() == [region]
}

test "pieces match a plain model" (seed: u64, q: Coordinate, r: Coordinate) {
  cells = part_of_a_disc(seed).map(cell => cell.plus(Vector(q, r)))
  expect Region(cells).pieces().map(piece => piece.cells().list()) == plain_pieces(cells)
}
