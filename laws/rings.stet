// Laws of rings and spirals.
part of proved

pub proof fn a_ring_is_a_clockwise_walk_from_the_east(center: Cell, radius: Radius, index: Int) {
  require 0 <= index < 6 * radius

  spec ring = center.ring(radius)
  spec next = if index + 1 < 6 * radius { index + 1 } else { 0 }

  claim ring[0].q == center.q + radius and ring[0].r == center.r
  claim ring[1].r == center.r + 1
  claim steps_between(ring[index], ring[next]) == 1
}

pub proof fn a_spiral_index_gives_the_vector_back(vector: Vector, index: Int) {
  require index == vector.spiral_index()

  claim Vector.from_spiral_index(index) == vector

  found = Vector.from_spiral_index(index)
  inner_rings_come_first(steps(found.q, found.r), steps(vector.q, vector.r))
  inner_rings_come_first(steps(vector.q, vector.r), steps(found.q, found.r))
}

proof fn inner_rings_come_first(inner: Int, outer: Int) {
  claim if 0 <= inner < outer {
    cells_inside(inner) + max(6 * inner, 1) <= cells_inside(outer)
  }
}
