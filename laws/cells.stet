// Laws of arithmetic and distance.
part of proved

// A claim's own arithmetic is exact, so these rule out wrapping and clamping.
pub proof fn vector_arithmetic_is_exact(a: Vector, b: Vector, factor: Int) {
  claim a.plus(b).q == a.q + b.q and a.plus(b).r == a.r + b.r
  claim a.minus(b).q == a.q - b.q and a.minus(b).r == a.r - b.r
  claim a.scaled(factor).q == a.q * factor and a.scaled(factor).r == a.r * factor
  claim a.opposite().q == -a.q and a.opposite().r == -a.r
  claim a.q + a.r + a.s() == 0
}

pub proof fn cell_arithmetic_is_exact(cell: Cell, move: Vector, way: Direction) {
  claim cell.plus(move).q == cell.q + move.q and cell.plus(move).r == cell.r + move.r
  claim cell.minus(move).q == cell.q - move.q and cell.minus(move).r == cell.r - move.r
  claim cell.neighbor(way) == cell.plus(way.vector())
  claim cell.q + cell.r + cell.s() == 0
}

// Together, these say that a distance is the length of the shortest walk.
pub proof fn distance_is_the_fewest_steps(from: Cell, to: Cell) {
  spec distance = steps_between(from, to)

  claim distance >= 0 and (distance == 0) == (from == to)
  claim every way in Direction.all { steps_after(from, way, to) >= distance - 1 }
  claim from == to or any way in Direction.all { steps_after(from, way, to) == distance - 1 }
}

// The distance that's left after one step.
spec fn steps_after(from: Cell, way: Direction, to: Cell) -> Int {
  steps(to.q - from.q - way.vector().q, to.r - from.r - way.vector().r)
}
