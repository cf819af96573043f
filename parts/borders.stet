// The edges and corners that cells share. Each is named after just one of its cells, and its type
// allows no other name, so `==` and a Map's keys agree with the geometry.
part of hexgrid

// The border between two cells. Get one from `Cell.edge` or `Cell.edge_with`.
pub data Edge { cell: Cell, side: Direction } where side is :east | :south_east | :south_west

// The point where three cells meet. Get one from `Cell.corner`.
pub data Corner { cell: Cell, tip: Diagonal } where tip is :north | :south

pub fn Cell.edge(self, side: Direction) -> Edge {
  claim result.spot() == edge_position(self, side)

  match side {
    :east | :south_east | :south_west => Edge { cell: self, side }
    :west | :north_west | :north_east => Edge { cell: @neighbor(side), side: side.opposite() }
  }
}

pub fn Cell.corner(self, tip: Diagonal) -> Corner {
  claim result.spot() == corner_position(self, tip)

  match tip {
    :north | :south => Corner { cell: self, tip }
    :south_east => Corner { cell: @neighbor(:south_east), tip: :north }
    :south_west => Corner { cell: @neighbor(:south_west), tip: :north }
    :north_west => Corner { cell: @neighbor(:north_west), tip: :south }
    :north_east => Corner { cell: @neighbor(:north_east), tip: :south }
  }
}

// The six edges, clockwise from the east.
pub fn Cell.edges(self) -> [Edge; 6] {
  claim every index, edge in result { edge == @edge(Direction.east.rotated(index)) }

  map_six(Direction.all, side => @edge(side))
}

// The six corners, clockwise from the southeast.
pub fn Cell.corners(self) -> [Corner; 6] {
  claim every index, corner in result { corner == @corner(Diagonal.south_east.rotated(index)) }

  map_six(Diagonal.all, tip => @corner(tip))
}

// The edge that two cells share, or none if they aren't neighbors.
pub fn Cell.edge_with(self, other: Cell) -> Edge? {
  claim (result is not none) == (steps_between(self, other) == 1)
  claim if result is some(edge) { edge.spot().is_midway(@spot(), other.spot()) }

  // Cells that are too far apart to subtract aren't neighbors.
  step = Vector(try other.q.checked_sub(@q), try other.r.checked_sub(@r))
  @edge(try step.direction())
}

// The cells on its two sides, starting with the one that it's named after.
pub fn Edge.cells(self) -> [Cell; 2] {
  claim result[0] == @cell and steps_between(result[0], result[1]) == 1
  claim @spot().is_midway(result[0].spot(), result[1].spot())

  [@cell, @cell.neighbor(@side)]
}

// The corners at its two ends, in clockwise order around the first of its cells.
pub fn Edge.corners(self) -> [Corner; 2] {
  claim result[1].spot() == result[0].spot().turned(@cell.spot())
  claim result[0].spot().gap(result[1].spot()) == side_length
  claim @spot().is_midway(result[0].spot(), result[1].spot())

  end = Diagonal.all[Int(@side)]
  [@cell.corner(end.rotated(-1)), @cell.corner(end)]
}

pub fn Edge.plus(self, vector: Vector) -> Edge {
  claim result.spot() == @spot().plus(vector)

  @cell.plus(vector).edge(@side)
}

pub fn Edge.rotated(self, turns: Int, center: Cell = origin) -> Edge {
  claim result.spot() == @spot().rotated(turns, center.spot())

  @cell.rotated(turns, center).edge(@side.rotated(turns))
}

pub fn Edge.reflected(self, mirror: Mirror, center: Cell = origin) -> Edge {
  claim result.spot().is_image_of(@spot(), mirror, center.spot())

  @cell.reflected(mirror, center).edge(@side.reflected(mirror))
}

// The two sides of a cell that meet at this corner, in clockwise order.
fn Diagonal.sides(self) -> (Direction, Direction) {
  before = Direction.all[Int(self)]
  (before, before.rotated(1))
}

// The three cells that meet here, in clockwise order.
pub fn Corner.cells(self) -> [Cell; 3] {
  claim @spot().is_circled(result[0].spot(), result[1].spot(), result[2].spot(), side_length)

  (before, after) = @tip.sides()
  [@cell, @cell.neighbor(before), @cell.neighbor(after)]
}

// The three edges that meet here, in clockwise order.
pub fn Corner.edges(self) -> [Edge; 3] {
  claim @spot().is_circled(result[0].spot(), result[1].spot(), result[2].spot(), side_length / 2)

  (before, after) = @tip.sides()
  [@cell.edge(before), @cell.neighbor(before).edge(before.rotated(2)), @cell.edge(after)]
}

// The corner at the far end of each of `edges`, in the same order.
pub fn Corner.neighbors(self) -> [Corner; 3] {
  claim every index, edge in @edges() { edge.spot().is_midway(@spot(), result[index].spot()) }

  [first, second, third] = @edges()
  [first.other_end(self), second.other_end(self), third.other_end(self)]
}

fn Edge.other_end(self, corner: Corner) -> Corner {
  [start, end] = @corners()
  if start == corner { end } else { start }
}

pub fn Corner.plus(self, vector: Vector) -> Corner {
  claim result.spot() == @spot().plus(vector)

  @cell.plus(vector).corner(@tip)
}

pub fn Corner.rotated(self, turns: Int, center: Cell = origin) -> Corner {
  claim result.spot() == @spot().rotated(turns, center.spot())

  @cell.rotated(turns, center).corner(@tip.rotated(turns))
}

pub fn Corner.reflected(self, mirror: Mirror, center: Cell = origin) -> Corner {
  claim result.spot().is_image_of(@spot(), mirror, center.spot())

  @cell.reflected(mirror, center).corner(@tip.reflected(mirror))
}
