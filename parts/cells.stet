// Positions on the grid.
part of hexgrid

// One hexagon. Two cells can't be added: move one by a Vector, or find the Vector between them.
pub data Cell { q: Int, r: Int }

Cell is Ordered

pub const origin: Cell = Cell { q: 0, r: 0 }

pub fn Cell.new(q: Int, r: Int) -> Cell { Cell { q, r } }

// The third cube coordinate, which makes q + r + s zero.
pub fn Cell.s(self) -> Int { -@q - @r }

pub fn Cell.plus(self, vector: Vector) -> Cell { Cell(@q + vector.q, @r + vector.r) }
pub fn Cell.minus(self, vector: Vector) -> Cell { Cell(@q - vector.q, @r - vector.r) }

// The displacement that takes this cell to the other.
pub fn Cell.vector_to(self, other: Cell) -> Vector {
  claim @plus(result) == other

  Vector(other.q - @q, other.r - @r)
}

// The fewest steps from this cell to the other.
pub fn Cell.distance_to(self, other: Cell) -> Int {
  claim result == steps_between(self, other)

  @vector_to(other).length()
}

pub fn Cell.neighbor(self, direction: Direction) -> Cell { @plus(direction.vector()) }

// The six cells that touch this one, clockwise from the east.
pub fn Cell.neighbors(self) -> [Cell; 6] {
  claim every index, cell in result { cell == @neighbor(Direction.east.rotated(index)) }

  map_six(Direction.all, direction => @neighbor(direction))
}

// Like `map`, but makes an array, so that a search doesn't allocate at each cell.
fn map_six<From, To: Plain>(items: [From; 6], f: fn(From) -> To) -> [To; 6] {
  [f(items[0]), f(items[1]), f(items[2]), f(items[3]), f(items[4]), f(items[5])]
}
