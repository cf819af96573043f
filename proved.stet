// Laws that compare several calls. This file is only here for its proofs, and can't be imported.
import ./hexgrid { Cell, Direction, Mirror, steps, steps_between }

// Together, these say that a distance is the length of the shortest walk.
pub proof fn distance_is_the_fewest_steps(from: Cell, to: Cell) {
  spec distance = steps_between(from, to)

  claim distance >= 0 and (distance == 0) == (from == to)
  claim every way in Direction.all { steps_after(from, way, to) >= distance - 1 }
  claim from == to or any way in Direction.all { steps_after(from, way, to) == distance - 1 }
}

// The distance that's left after one step.
spec fn steps_after(from: Cell, way: Direction, to: Cell) -> Int {
  steps(to.q - from.q - way.vector().q, to.r - from.r - way.vector().r)
}

pub proof fn rotation_keeps_distance(a: Cell, b: Cell, turns: Int, center: Cell) {
  claim a.rotated(turns, center).distance_to(b.rotated(turns, center)) == a.distance_to(b)
}

pub proof fn reflection_keeps_distance(a: Cell, b: Cell, mirror: Mirror, center: Cell) {
  claim a.reflected(mirror, center).distance_to(b.reflected(mirror, center)) == a.distance_to(b)
}

pub proof fn reflection_undoes_itself(cell: Cell, mirror: Mirror, center: Cell) {
  claim cell.reflected(mirror, center).reflected(mirror, center) == cell
}
