// Rings around a cell, and the discs that they fill.
part of hexgrid

// The largest radius whose disc's cells an Int can count.
pub const max_radius = 1_753_413_055

// The number of steps from the center of a ring, a disc or a cluster to its rim.
pub type Radius = Int where 0 <= it <= max_radius

// The number of cells in a disc or a cluster: 1, 7, 19, 37 and so on.
pub fn cell_count(radius: Radius) -> Int {
  claim never panics
  claim result == cells_inside(radius + 1)

  3 * radius * (radius + 1) + 1
}

// The cells exactly `radius` steps away, clockwise from the east. At radius 0, that's this cell.
pub fn Cell.ring(self, radius: Radius) -> List<Cell> {
  claim result.size == max(6 * radius, 1)
  claim every cell in result { steps_between(self, cell) == radius }
  claim every cell: Cell {
    if steps_between(self, cell) == radius { result.has(cell) }
  }

  claim every i in 0..result.size {
    every j in 0..i { result[i] != result[j] }
  }

  claim every index, cell in result { steps_around(cell.q - @q, cell.r - @r) == index }

  if radius == 0 { return [self] }
  cells = List.filled_by(6 * radius, index => @plus(ring_vector(radius, index)))

  // No cell is missing, because `ring_index` says where to find it.
  prove every cell: Cell {
    if steps_between(self, cell) == radius {
      cells.get(ring_index(radius, @vector_to(cell))) == cell
    }
  }

  cells
}

// The cells at most `radius` steps away, as a spiral: this cell, and then each ring in turn.
pub fn Cell.disc(self, radius: Radius) -> List<Cell> {
  claim result.size == cell_count(radius)
  claim every cell in result { steps_between(self, cell) <= radius }
  claim every cell: Cell {
    if steps_between(self, cell) <= radius { result.has(cell) }
  }

  claim every i in 0..result.size {
    every j in 0..i { result[i] != result[j] }
  }

  claim every index, cell in result { spiral_position(cell.q - @q, cell.r - @r) == index }

  var cells = List<Cell>()
  cells.reserve(cell_count(radius))
  for distance in 0..radius + 1 {
    invariant cells.size == cells_inside(distance)
    invariant every cell in cells { steps_between(self, cell) < distance }

    cells.append(@ring(distance))
  }

  cells
}

// Where `center.plus(self)` comes in `center.disc(radius)`, for any radius that reaches it. So a
// List of `cell_count(radius)` items can hold one for each cell of a board or place in a cluster.
pub fn Vector.spiral_index(self) -> Int {
  claim result == spiral_position(@q, @r)

  radius = @length()
  if radius == 0 { 0 } else { cell_count(radius - 1) + ring_index(radius, self) }
}

// The reverse of `spiral_index`. Counting up from 0 searches outward, without building a list.
pub fn Vector.from_spiral_index(index: Int) -> Vector {
  require index >= 0

  claim never panics
  claim spiral_position(result.q, result.r) == index

  if index == 0 { return Vector(0, 0) }

  // Ring n has the indexes for which n * (n - 1) <= third < n * (n + 1).
  third = (index - 1) / 3
  root = third.isqrt()
  radius = if third < root * (root + 1) { root } else { root + 1 }
  ring_vector(radius, index - cell_count(radius - 1))
}

// The displacement from a ring's center to the cell that's `index` steps around it. There's a
// case for each of the ring's six sides.
fn ring_vector(radius: Int, index: Int) -> Vector {
  require 0 <= index < 6 * radius

  claim steps(result.q, result.r) == radius
  claim steps_around(result.q, result.r) == index

  if index < radius { return Vector(radius - index, index) }
  if index < 2 * radius { return Vector(radius - index, radius) }
  if index < 3 * radius { return Vector(-radius, 3 * radius - index) }
  if index < 4 * radius { return Vector(index - 4 * radius, 3 * radius - index) }
  if index < 5 * radius { return Vector(index - 4 * radius, -radius) }
  Vector(radius, index - 6 * radius)
}

// The reverse of `ring_vector`.
fn ring_index(radius: Int, vector: Vector) -> Int {
  Vector { q, r } = vector
  if q == -radius { return 3 * radius - r }
  if r >= 0 { return radius - q }
  if q == radius { 6 * radius + r } else { 4 * radius + q }
}

// The claims above are written in these definitions and those of vocabulary.stet.

// How many cells come before a displacement in the spiral.
pub spec fn spiral_position(q: Int, r: Int) -> Int {
  cells_inside(steps(q, r)) + steps_around(q, r)
}

// How many cells a ring encloses, not counting its own.
pub spec fn cells_inside(radius: Int) -> Int {
  if radius == 0 { 0 } else { 1 + 3 * radius * (radius - 1) }
}

// How many steps clockwise from the east a displacement is, along its ring.
pub spec fn steps_around(q: Int, r: Int) -> Int {
  radius = steps(q, r)
  s = -q - r
  if s == -radius { return r }
  if r == radius { return radius - q }
  if q == -radius { return 2 * radius + s }
  if s == radius { return 3 * radius - r }
  if r == -radius { 4 * radius + q } else { 5 * radius - s }
}
