// Rotations and reflections. A turn is 60 degrees clockwise, or counterclockwise if negative.
part of hexgrid

// A line through a cell's center, and through the middle of one of its edges or one of its corners.
// Opposite ways give the same line, so there are six.
pub type Mirror = through_edge(Direction) | through_corner(Diagonal)

// Reflecting is the same as swapping north with south, and then rotating by this many turns.
fn Mirror.turns(self) -> Int {
  match self {
    :through_edge(direction) => 2 * Int(direction)
    :through_corner(diagonal) => 2 * Int(diagonal) + 1
  }
}

pub fn Direction.rotated(self, turns: Int) -> Direction {
  claim result.vector() == @vector().rotated(turns)

  Direction.all[(Int(self) + turns.floor_mod(6)) % 6]
}

pub fn Direction.reflected(self, mirror: Mirror) -> Direction {
  claim result.vector() == @vector().reflected(mirror)

  Direction.east.rotated(mirror.turns() - Int(self))
}

pub fn Direction.opposite(self) -> Direction { @rotated(3) }

pub fn Diagonal.rotated(self, turns: Int) -> Diagonal {
  spec before = corner_position(origin, self)

  claim corner_position(origin, result) == before.rotated(turns, origin.spot())

  Diagonal.all[(Int(self) + turns.floor_mod(6)) % 6]
}

pub fn Diagonal.reflected(self, mirror: Mirror) -> Diagonal {
  spec before = corner_position(origin, self)

  claim corner_position(origin, result).is_image_of(before, mirror, origin.spot())

  Diagonal.north_east.rotated(mirror.turns() - Int(self))
}

pub fn Diagonal.opposite(self) -> Diagonal { @rotated(3) }

// Rotates clockwise by 60 degrees for each turn.
pub fn Vector.rotated(self, turns: Int) -> Vector {
  claim steps(result.q, result.r) == steps(@q, @r)

  match turns.floor_mod(6) {
    0 => self
    1 => Vector(-@r, @q + @r)
    2 => Vector(@s(), @q)
    3 => @opposite()
    4 => Vector(@r, @s())
    else => Vector(@q + @r, -@q)
  }
}

pub fn Vector.reflected(self, mirror: Mirror) -> Vector {
  claim steps(result.q, result.r) == steps(@q, @r)

  Vector(@q + @r, -@r).rotated(mirror.turns())
}

// Rotates clockwise around `center`, by 60 degrees for each turn.
pub fn Cell.rotated(self, turns: Int, center: Cell = origin) -> Cell {
  claim result.spot() == @spot().rotated(turns, center.spot())

  center.plus(center.vector_to(self).rotated(turns))
}

// Reflects in a mirror that passes through `center`.
pub fn Cell.reflected(self, mirror: Mirror, center: Cell = origin) -> Cell {
  claim result.spot().is_image_of(@spot(), mirror, center.spot())

  center.plus(center.vector_to(self).reflected(mirror))
}
