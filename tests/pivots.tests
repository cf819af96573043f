import hexgrid { Cell, Direction, Plane, Point, Region, TurnError, origin }
import math { tau }
import ./helpers { Coordinate, cells_of_bits }

test "three cells trade places about their corner" {
  corner = origin.corner(:south_east)
  expect origin.rotated_about_corner(2, corner) == Cell(1, 0)
  expect Cell(1, 0).rotated_about_corner(2, corner) == Cell(0, 1)
  expect Cell(0, 1).rotated_about_corner(2, corner) == origin
}

test "six turns are the same as none, and negative turns go counterclockwise" {
  (cell, corner) = (Cell(3, -1), origin.corner(:south_east))
  expect cell.rotated_about_corner(each(2, 8, Int.max_value() - 5), corner) == Cell(-1, 3)
  expect cell.rotated_about_corner(each(4, -2, Int.min_value()), corner) == Cell(-1, -1)
  expect cell.rotated_about_corner(each(0, 6), corner) == cell
}

test "a corner turns cells the same way by either name" {
  corner = each(origin.corner(:north), Cell(1, -1).corner(:south_west))
  expect origin.rotated_about_corner(2, corner) == Cell(0, -1)
  expect Cell(0, -1).rotated_about_corner(2, corner) == Cell(1, -1)
}

test "three turns about an edge take a cell to the other side" {
  edge = each(origin.edge(:east), Cell(1, 0).edge(:west))
  expect origin.rotated_about_edge(3, edge) == Cell(1, 0)
  expect Cell(1, 0).rotated_about_edge(3, edge) == origin
  expect Cell(2, 1).rotated_about_edge(3, edge) == Cell(-1, -1)
  expect Cell(2, 1).rotated_about_edge(-3, origin.edge(:south_east)) == Cell(-2, 0)
}

test "turning about a far-off corner or edge is exact" {
  n = 100_000_000_000_000_000
  expect origin.rotated_about_corner(2, Cell(n, -n).corner(:south_east)) == Cell(n + 1, -2 * n)
  expect origin.rotated_about_edge(3, Cell(n, -n).edge(:east)) == Cell(2 * n + 1, -2 * n)
}

test "turns that land between cells fail, even where the others would overflow" {
  cell = each(origin, Cell(3, -1), Cell(Int.max_value(), Int.min_value()))
  for turns in [1, 3, 5, -1, 7, Int.max_value()] {
    expect cell.rotated_about_corner(turns, origin.corner(:south_east)) fails :between_cells
  }

  for turns in [1, 2, 4, 5, -1, -2, Int.min_value(), Int.max_value()] {
    expect cell.rotated_about_edge(turns, origin.edge(:west)) fails :between_cells
  }
}

test "the error for landing between cells says which turns work" {
  expect "{TurnError.between_cells}"
    == "cells only land on cells every 2 turns about a corner, and every 3 about an edge"
}

const far = 1 << 60

test "turning about a corner or an edge and back works at the ends of the range" {
  cell = Cell(each(-far, far), each(-far, far))
  pivot = Cell(each(-far, far), each(-far, far))
  for corner in pivot.corners() {
    once = cell.rotated_about_corner(2, corner)
    expect once.rotated_about_corner(-2, corner) == cell
  }

  for edge in pivot.edges() {
    expect cell.rotated_about_edge(3, edge).rotated_about_edge(-3, edge) == cell
  }
}

const plane: Plane = Plane(:pointy_top, 1.0)

// Turns a cell's center as a picture would, and gives the cell whose center is there, if any.
fn landing(cell: Cell, turns: Int, pivot: Point) -> Cell? {
  (arm, angle) = (plane.center(cell) - pivot, tau * F64(turns) / 6.0)
  point = pivot
    + Point(arm.x * angle.cos() - arm.y * angle.sin(), arm.x * angle.sin() + arm.y * angle.cos())

  found = plane.cell_at(point) catch e { panic("the point is near the origin, but {e}") }
  miss = plane.center(found) - point
  if miss.x.abs() + miss.y.abs() < 0.001 { found } else { none }
}

test "a cell goes where its center lands in the picture" (q: i8, r: i8, pivot_q: i8, pivot_r: i8) {
  (cell, pivot) = (Cell(q, r), Cell(pivot_q, pivot_r))
  for turns in -7..=7 {
    for corner in pivot.corners() {
      match landing(cell, turns, plane.corner(corner)) {
        some(expected) => expect cell.rotated_about_corner(turns, corner) == expected
        none => expect cell.rotated_about_corner(turns, corner) fails :between_cells
      }
    }

    for side in Direction.all {
      middle = (plane.center(pivot) + plane.center(pivot.neighbor(side))) * 0.5
      match landing(cell, turns, middle) {
        some(expected) => expect cell.rotated_about_edge(turns, pivot.edge(side)) == expected
        none => expect cell.rotated_about_edge(turns, pivot.edge(side)) fails :between_cells
      }
    }
  }
}

test "the region of a corner's three cells is unchanged by two turns about it" {
  piece = Region([origin, Cell(1, 0), Cell(0, 1)])
  expect piece.rotated_about_corner(2, origin.corner(:south_east)) == piece
}

test "a row of three turns about a corner or an edge" {
  row = Region([origin, Cell(1, 0), Cell(2, 0)])
  expect row.rotated_about_corner(2, origin.corner(:south_east))
    == Region([Cell(-1, 2), Cell(0, 1), Cell(1, 0)])
  expect row.rotated_about_edge(3, origin.edge(:east)) == Region([Cell(-1, 0), origin, Cell(1, 0)])
}

test "a region's turns fail if its cells would land between cells" {
  region = Region(origin.disc(each(0, 2)))
  corner = each(origin.corner(:north), origin.corner(:south_east))
  expect region.rotated_about_corner(each(-1, 1, 3), corner) fails :between_cells
  expect region.rotated_about_edge(each(-1, 1, 2, 4), origin.edge(:east)) fails :between_cells
}

test "the empty region stays empty by any turns" (cell: Cell, any_turns: Int) {
  (turns, corner) = each((any_turns, cell.corner(:south)), (1, origin.corner(:south_east)))
  expect Region([]).rotated_about_corner(turns, corner) == Region([])
  expect Region([]).rotated_about_edge(turns, cell.edge(:east)) == Region([])
}

test "a region turns about a corner or an edge as its cells do" (
  bits: u64,
  q: Coordinate,
  r: Coordinate,
  times: i32,
) {
  cells = cells_of_bits(bits)
  (corner_turns, edge_turns) = (2 * Int(times), 3 * Int(times))
  for corner in Cell(q, r).corners() {
    expect Region(cells).rotated_about_corner(corner_turns, corner)
      == Region(cells.map(cell => cell.rotated_about_corner(corner_turns, corner)))
  }

  for edge in Cell(q, r).edges() {
    expect Region(cells).rotated_about_edge(edge_turns, edge)
      == Region(cells.map(cell => cell.rotated_about_edge(edge_turns, edge)))
  }
}
