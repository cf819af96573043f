import hexgrid { Cell, Diagonal, Direction, Vector }
import ./helpers { Coordinate }

expect Direction.east.rotated(1) == :south_east and Direction.east.rotated(-1) == :north_east
expect Direction.north_east.rotated(Int.max_value()) == :east
expect Direction.east.rotated(Int.min_value()) == :north_west
expect Direction.south_west.opposite() == :north_east
expect Direction.east.reflected(:through_corner(:north)) == :west
expect Diagonal.north.rotated(1) == :north_east and Diagonal.north.opposite() == :south
expect Diagonal.north.reflected(:through_edge(:east)) == :south

expect Vector(2, 1).rotated(1) == Vector(-1, 3)
expect Cell(2, 1).rotated(-1) == Cell(3, -2)
expect Cell(7, 5).rotated(1, center: Cell(5, 5)) == Cell(5, 7)
expect Cell(0, 2).reflected(:through_edge(:east)) == Cell(2, -2)
expect Cell(7, 5).reflected(:through_corner(:north), center: Cell(5, 5)) == Cell(3, 5)

test "two rotations are the same as one by the sum of their turns" (
  q: Coordinate,
  r: Coordinate,
  first: i32,
  second: i32,
) {
  expect Vector(q, r).rotated(first).rotated(second) == Vector(q, r).rotated(Int(first) + second)
}

test "a mirror keeps what's on it, and swaps its two sides" {
  turns = each(0..6)
  direction = each(Direction.all)
  expect direction.rotated(turns).reflected(:through_edge(direction)) == direction.rotated(-turns)

  diagonal = Diagonal.all[Int(direction)]
  expect diagonal.rotated(turns).reflected(:through_corner(diagonal)) == diagonal.rotated(-turns)
}
