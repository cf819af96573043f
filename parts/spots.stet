// Where cells, edges and corners lie, for claims. It doesn't depend on which cell names an edge or
// a corner, and no code that runs uses it.
part of hexgrid

// Axial coordinates in sixths of a step, in which the center of a cell, the middle of an edge and a
// corner are all whole numbers.
internal spec data Spot { q: Int, r: Int }

// The gap between the ends of an edge, and between a cell's center and its corners.
const side_length = 4

internal spec fn edge_position(cell: Cell, side: Direction) -> Spot {
  Spot { q: 6 * cell.q + 3 * side.vector().q, r: 6 * cell.r + 3 * side.vector().r }
}

internal spec fn corner_position(cell: Cell, tip: Diagonal) -> Spot {
  (q, r) = match tip {
    :south_east => (2, 2)
    :south => (-2, 4)
    :south_west => (-4, 2)
    :north_west => (-2, -2)
    :north => (2, -4)
    :north_east => (4, -2)
  }

  Spot { q: 6 * cell.q + q, r: 6 * cell.r + r }
}

internal spec fn Cell.spot(self) -> Spot { Spot { q: 6 * @q, r: 6 * @r } }
internal spec fn Edge.spot(self) -> Spot { edge_position(@cell, @side) }
internal spec fn Corner.spot(self) -> Spot { corner_position(@cell, @tip) }

internal spec fn Spot.gap(self, other: Spot) -> Int { steps(other.q - @q, other.r - @r) }

internal spec fn Spot.is_midway(self, a: Spot, b: Spot) -> Bool {
  a.q + b.q == 2 * @q and a.r + b.r == 2 * @r
}

// Whether three spots stand evenly around this one, `gap` away from it and in clockwise order.
internal spec fn Spot.is_circled(self, first: Spot, second: Spot, third: Spot, gap: Int) -> Bool {
  @gap(first) == gap
    and second == first.turned(self).turned(self)
    and third == second.turned(self).turned(self)
}

// Turns 60 degrees clockwise, which takes (1, 0) to (0, 1), and (0, 1) to (-1, 1).
internal spec fn Spot.turned(self, center: Spot) -> Spot {
  (q, r) = (@q - center.q, @r - center.r)
  Spot { q: center.q - r, r: center.r + q + r }
}
