import hexgrid { Cell, origin }
import ./helpers { Coordinate, patch }

expect origin.line_to(origin) == [origin]
expect origin.line_to(Cell(3, -1)) == [origin, Cell(1, 0), Cell(2, -1), Cell(3, -1)]

// These run along an edge, one for each way that an edge can lie.
expect origin.line_to(Cell(1, 1))[1] == Cell(1, 0)
expect origin.line_to(Cell(2, -1))[1] == Cell(1, 0)
expect origin.line_to(Cell(-1, 2))[1] == Cell(0, 1)

test "a rotated line may differ from the line to its rotated end, where two cells tie" {
  line = origin.line_to(Cell(1, 1))
  expect line == [origin, Cell(1, 0), Cell(1, 1)]
  expect line.map(cell => cell.rotated(3)) == [origin, Cell(-1, 0), Cell(-1, -1)]
  expect origin.line_to(Cell(-1, -1)) == [origin, Cell(0, -1), Cell(-1, -1)]
}

// Searches for the cell whose center is nearest to a point on the line, and the greater on a tie.
fn nearest_cell(from: Cell, to: Cell, step: Int) -> Cell? {
  length = from.distance_to(to)
  if length == 0 { return from }
  patch(from, 7).min_by(cell => {
    q = (cell.q - from.q) * length - (to.q - from.q) * step
    r = (cell.r - from.r) * length - (to.r - from.r) * step
    (q * q + q * r + r * r, -cell.q, -cell.r)
  })
}

test "a line takes the nearest cell at each step" {
  from = Cell(2, -3)
  for to in patch(from, 6) {
    for step, cell in from.line_to(to) { expect nearest_cell(from, to, step) == cell }
    expect from.line_to(to) == to.line_to(from).reversed()
  }
}

test "a line of any length has the same middle from both ends" (q: Coordinate, r: Coordinate) {
  (from, to) = (Cell(-r, q), Cell(q, r))
  length = from.distance_to(to)
  expect from.toward(to, length / 2) == to.toward(from, length - length / 2)
}

test "a line too long for floats changes row exactly halfway" {
  half = 1 << 61
  end = Cell(2 * half, -1)
  expect origin.toward(end, half) == Cell(half, 0)
  expect origin.toward(end, half + 1) == Cell(half + 1, -1)
}
