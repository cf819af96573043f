// The words that the claims of several topics share. No code that runs uses them.
//
// There are three ways to say that a cell is among some cells. Use the first that fits.
// - `cells.has(cell)`, for a Cell that's in hand.
// - `is_among(site, cells)`, for a cell that's some steps from another. It may be beyond Int's
//   range, where no Cell can stand for it.
// - `has_center(cells, spot)`, for a cell that's found from an edge or a corner. The spot may also
//   be between cells.
part of hexgrid

// A displacement's length. Each step changes two of the three cube coordinates by 1.
pub spec fn steps(q: Int, r: Int) -> Int { (max(q, -q) + max(r, -r) + max(q + r, -q - r)) / 2 }

// The distance between two cells.
pub spec fn steps_between(from: Cell, to: Cell) -> Int { steps(to.q - from.q, to.r - from.r) }

// A cell's coordinates, with no limit on their size.
pub spec data Site { q: Int, r: Int }

pub spec fn Cell.site(self) -> Site { Site { q: @q, r: @r } }

pub spec fn is_among(site: Site, cells: [Cell]) -> Bool {
  any cell in cells { cell.q == site.q and cell.r == site.r }
}

// The site that's `count` steps this way.
spec fn Site.stepped(self, count: Int, way: Direction) -> Site {
  match way {
    :east => Site { q: @q + count, r: @r }
    :south_east => Site { q: @q, r: @r + count }
    :south_west => Site { q: @q - count, r: @r + count }
    :west => Site { q: @q - count, r: @r }
    :north_west => Site { q: @q, r: @r - count }
    :north_east => Site { q: @q + count, r: @r - count }
  }
}

// Axial coordinates in sixths of a step, in which the center of a cell, the middle of an edge and a
// corner are all whole numbers. A spot doesn't depend on which cell names an edge or a corner.
internal spec data Spot { q: Int, r: Int }

// The gap between the ends of an edge, and between a cell's center and its corners.
const side_length = 4

internal spec fn edge_position(cell: Cell, side: Direction) -> Spot {
  Spot { q: 6 * cell.q + 3 * side.vector().q, r: 6 * cell.r + 3 * side.vector().r }
}

internal spec fn corner_position(cell: Cell, tip: Diagonal) -> Spot {
  (q, r) = match tip {
    :south_east => (2, 2)
    :south => (-2, 4)
    :south_west => (-4, 2)
    :north_west => (-2, -2)
    :north => (2, -4)
    :north_east => (4, -2)
  }

  Spot { q: 6 * cell.q + q, r: 6 * cell.r + r }
}

internal spec fn Cell.spot(self) -> Spot { Spot { q: 6 * @q, r: 6 * @r } }
internal spec fn Edge.spot(self) -> Spot { edge_position(@cell, @side) }
internal spec fn Corner.spot(self) -> Spot { corner_position(@cell, @tip) }

// Whether this is the center of a cell.
internal spec fn Spot.is_center(self) -> Bool { @q % 6 == 0 and @r % 6 == 0 }

internal spec fn has_center(cells: [Cell], spot: Spot) -> Bool {
  opaque
  any cell in cells { cell.spot() == spot }
}

internal spec fn Spot.gap(self, other: Spot) -> Int { steps(other.q - @q, other.r - @r) }

internal spec fn Spot.is_midway(self, a: Spot, b: Spot) -> Bool {
  a.q + b.q == 2 * @q and a.r + b.r == 2 * @r
}

// Whether three spots stand evenly around this one, `gap` away from it and in clockwise order.
internal spec fn Spot.is_circled(self, first: Spot, second: Spot, third: Spot, gap: Int) -> Bool {
  @gap(first) == gap
    and second == first.turned(self).turned(self)
    and third == second.turned(self).turned(self)
}

// Turns 60 degrees clockwise, which takes (1, 0) to (0, 1), and (0, 1) to (-1, 1).
internal spec fn Spot.turned(self, center: Spot) -> Spot {
  (q, r) = (@q - center.q, @r - center.r)
  Spot { q: center.q - r, r: center.r + q + r }
}

internal spec fn Spot.rotated(self, turns: Int, center: Spot) -> Spot {
  match turns.floor_mod(6) {
    0 => self
    1 => @turned(center)
    2 => @turned(center).turned(center)
    3 => @across(center)
    4 => @across(center).turned(center)
    else => @across(center).turned(center).turned(center)
  }
}

// The spot that's as far from `center` on its other side.
spec fn Spot.across(self, center: Spot) -> Spot {
  Spot { q: 2 * center.q - @q, r: 2 * center.r - @r }
}

// Whether a mirror through `center` crosses the line between two spots in its middle, and at a
// right angle.
internal spec fn Spot.is_image_of(self, other: Spot, mirror: Mirror, center: Spot) -> Bool {
  axis = match mirror {
    :through_edge(side) => edge_position(origin, side)
    :through_corner(tip) => corner_position(origin, tip)
  }

  (@q + other.q - 2 * center.q) * axis.r == (@r + other.r - 2 * center.r) * axis.q
    and (@q - other.q) * (2 * axis.q + axis.r) + (@r - other.r) * (2 * axis.r + axis.q) == 0
}

internal spec fn Spot.plus(self, vector: Vector) -> Spot {
  Spot { q: @q + 6 * vector.q, r: @r + 6 * vector.r }
}
