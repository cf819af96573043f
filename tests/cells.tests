import hexgrid { Cell, Vector, origin }
import ./helpers { Coordinate, expect_panic, patch }

expect Vector(1, 2).plus(Vector(3, -7)) == Vector(4, -5)
expect Vector(1, 2).minus(Vector(3, -7)) == Vector(-2, 9)
expect Vector(1, -2).scaled(-3) == Vector(-3, 6)
expect Vector(1, -2).opposite() == Vector(-1, 2)
expect Vector(1, 2).s() == -3 and Cell(4, -1).s() == -3
expect Vector(1, -1).direction() == :north_east
expect Vector(1, 1).direction() is none and Vector(0, 0).direction() is none
expect origin.distance_to(Cell(Int.max_value(), -5)) == Int.max_value()

test "neighbors run clockwise from the east" {
  expected = [Cell(3, 5), Cell(2, 6), Cell(1, 6), Cell(1, 5), Cell(2, 4), Cell(3, 4)]
  expect Cell(2, 5).neighbors() == expected
}

test "cells and vectors sort by q, and then by r" (a: Cell, b: Cell) {
  is_before = (a.q, a.r) < (b.q, b.r)
  expect (a < b) == is_before and (Vector(a.q, a.r) < Vector(b.q, b.r)) == is_before
}

test "moving a cell by a vector can be undone" (
  q: Coordinate,
  r: Coordinate,
  dq: Coordinate,
  dr: Coordinate,
) {
  moved = Cell(q, r).plus(Vector(dq, dr))
  expect moved.minus(Vector(dq, dr)) == Cell(q, r)
  expect Cell(q, r).vector_to(moved) == Vector(dq, dr)
}

test "distance is what a breadth-first search finds" {
  start = Cell(3, -8)
  var found = Map.of_pairs([(start, 0)])
  for distance in 1..=10 {
    for cell in found.keys() {
      for next in cell.neighbors() {
        if not found.has(next) { found[next] = distance }
      }
    }
  }

  for cell in patch(start, 5) { expect found.get(cell) == start.distance_to(cell) }
}

test "an overflow panics, and doesn't wrap" {
  last = Cell(Int.max_value(), 0)
  expect_panic(() => last.neighbor(:east))
  expect_panic(() => last.distance_to(Cell(-1, 0)))
}
