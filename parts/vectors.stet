// Displacements, and the ways to a cell's sides and corners.
part of hexgrid

// The way from a cell to a neighbor, which is also the side that they share. They run clockwise.
pub type Direction = east | south_east | south_west | west | north_west | north_east

// The way from a cell's center to one of its corners. They run clockwise, and each is 30 degrees
// past the Direction that has the same position.
pub type Diagonal = south_east | south | south_west | north_west | north | north_east

// A displacement from one cell to another.
pub data Vector { q: Int, r: Int }

Vector is Ordered

pub fn Vector.new(q: Int, r: Int) -> Vector { Vector { q, r } }

// One step in this direction.
pub fn Direction.vector(self) -> Vector {
  claim steps(result.q, result.r) == 1

  match self {
    :east => Vector(1, 0)
    :south_east => Vector(0, 1)
    :south_west => Vector(-1, 1)
    :west => Vector(-1, 0)
    :north_west => Vector(0, -1)
    :north_east => Vector(1, -1)
  }
}

// The direction in which this is a single step, if there is one.
pub fn Vector.direction(self) -> Direction? {
  claim every direction: Direction { (result == direction) == (direction.vector() == self) }
  claim (result is not none) == (steps(@q, @r) == 1)

  Direction.all.first_where(direction => direction.vector() == self)
}

// The third cube coordinate, which makes q + r + s zero.
pub fn Vector.s(self) -> Int { -@q - @r }

pub fn Vector.plus(self, other: Vector) -> Vector { Vector(@q + other.q, @r + other.r) }
pub fn Vector.minus(self, other: Vector) -> Vector { Vector(@q - other.q, @r - other.r) }
pub fn Vector.scaled(self, factor: Int) -> Vector { Vector(@q * factor, @r * factor) }
pub fn Vector.opposite(self) -> Vector { Vector(-@q, -@r) }

// The fewest steps that add up to this displacement.
pub fn Vector.length(self) -> Int {
  claim result == steps(@q, @r)

  max(max(@q.abs(), @r.abs()), @s().abs())
}
