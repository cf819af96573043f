// Rotations about a corner, or about the middle of an edge.
//
// Each is a rotation about the cell that the corner or edge is named after, and then the one step
// that this cell takes. No coordinate is scaled up, so it works as far out as `Cell.rotated`.
part of hexgrid

// Why a rotation has no answer. The grid only fits back onto itself every 2 turns about a corner,
// and every 3 about an edge. Other turns put each center exactly on a border.
pub type TurnError = between_cells

TurnError is Shown {
  fn text(self) -> LogLine {
    "cells only land on cells every 2 turns about a corner, and every 3 about an edge"
  }
}

// Rotates clockwise around `corner`, by 60 degrees for each turn. It fails if `turns` is odd.
pub fn Cell.rotated_about_corner(self, turns: Int, corner: Corner) -> Cell fails TurnError {
  spec landing = @spot().rotated(turns, corner.spot())

  claim fails == (turns.floor_mod(2) != 0)
  claim if succeeds { result.spot() == landing } else { not landing.is_center() }

  (before, after) = corner.tip.sides()
  step = match turns.floor_mod(6) {
    0 => Vector(0, 0)
    2 => before.vector()
    4 => after.vector()
    else => fail :between_cells
  }

  @rotated(turns, corner.cell).plus(step)
}

// Rotates clockwise around the middle of `edge`, by 60 degrees for each turn. It fails unless
// `turns` is a multiple of 3.
pub fn Cell.rotated_about_edge(self, turns: Int, edge: Edge) -> Cell fails TurnError {
  spec landing = @spot().rotated(turns, edge.spot())

  claim fails == (turns.floor_mod(3) != 0)
  claim if succeeds { result.spot() == landing } else { not landing.is_center() }

  step = match turns.floor_mod(6) {
    0 => Vector(0, 0)
    3 => edge.side.vector()
    else => fail :between_cells
  }

  @rotated(turns, edge.cell).plus(step)
}
