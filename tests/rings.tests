import hexgrid { Cell, Vector, cell_count, max_radius, origin }
import ./helpers { patch }

expect [0, 1, 2, 3].map(radius => cell_count(radius)) == [1, 7, 19, 37]
expect Cell(2, 5).ring(0) == [Cell(2, 5)]
expect Cell(2, 5).ring(1) == Cell(2, 5).neighbors()
expect origin.ring(2)[..4] == [Cell(2, 0), Cell(1, 1), Cell(0, 2), Cell(-1, 2)]

// One more ring would be too many cells to count.
expect Int.max_value() - cell_count(max_radius) < 6 * (max_radius + 1)

const center: Cell = Cell(-3, 11)

test "rings and discs have just the cells that a search finds" {
  radius = each(0..8)
  nearby = patch(center, 9)
  expect center.ring(radius).sorted() == nearby.filter(cell => cell.distance_to(center) == radius)
  expect center.disc(radius).sorted() == nearby.filter(cell => cell.distance_to(center) <= radius)
}

test "a ring is a closed walk" {
  ring = center.ring(each(1..8))
  for index, cell in ring { expect cell.distance_to(ring[(index + 1) % ring.size]) == 1 }
}

test "a spiral index is a position in a disc" {
  disc = center.disc(300)
  expect disc.size == 270_901 and disc.last() == center.plus(Vector(300, -1))
  for index, cell in disc {
    expect center.vector_to(cell).spiral_index() == index
    expect center.plus(Vector.from_spiral_index(index)) == cell
  }
}

type Index = Int where it >= 0

test "any spiral index comes back" (index: Index) {
  expect Vector.from_spiral_index(index).spiral_index() == index
}

test "the spiral goes on to the last Int" {
  expect Vector.from_spiral_index(cell_count(max_radius) - 1) == Vector(max_radius, -1)
  expect Vector.from_spiral_index(cell_count(max_radius)) == Vector(max_radius + 1, 0)
  expect Vector.from_spiral_index(Int.max_value()).spiral_index() == Int.max_value()
}
