// Finite sets of cells.
part of hexgrid

// A finite set of cells, possibly empty. It has only one form, so `==` compares its cells.
// Only `Region.of_ascending` builds one from its field, so its list never has spare room.
pub type Region { members: List<Cell> }
  claim is_ascending(@members)

pub Region is Equal

// It's saved as the list of its cells.
pub Region is StandIn {
  is_lossless = true

  fn stand_in(self) -> List<Cell> { copy @members }
  fn from_stand_in(take cells: List<Cell>) -> Region? { Region(cells) }
}

// The region of these cells. Their order and repeats don't matter.
pub fn Region.new(take cells: List<Cell>) -> Region {
  claim every cell: Cell { result.cells().has(cell) == (old cells).has(cell) }

  Region.of_ascending(ascending(cells))
}

// The region of cells that are already in order. Dropping their list's spare room copies it, even
// if it has none. So a caller that knows the list's capacity passes it, and a full list is kept.
fn Region.of_ascending(take cells: List<Cell>, capacity: Int? = none) -> Region {
  proved require is_ascending(cells)

  claim result.members == old cells

  if capacity != cells.size { cells.shrink_to_fit() }
  Region { members: cells }
}

// Sorts the cells and drops their repeats.
fn ascending(take cells: List<Cell>) -> List<Cell> {
  claim is_ascending(result)
  claim every cell: Cell { result.has(cell) == (old cells).has(cell) }

  cells.sort()
  cells.dedup()
  cells
}

// Its cells, once each, sorted by q and then by r.
pub fn Region.cells(self) -> [Cell] {
  claim is_ascending(result)

  @members
}

pub fn Region.count(self) -> Int {
  claim result == @cells().size

  @members.size
}

pub fn Region.has(self, cell: Cell) -> Bool {
  claim result == @cells().has(cell)

  @members.get(@members.partition_point(member => member < cell)) == cell
}

pub fn Region.union(self, other: Region) -> Region {
  claim every cell: Cell { result.has(cell) == (@has(cell) or other.has(cell)) }

  Region(@members + other.members)
}

pub fn Region.intersection(self, other: Region) -> Region {
  claim every cell: Cell { result.has(cell) == (@has(cell) and other.has(cell)) }

  Region.of_ascending(@members.filter(cell => other.has(cell)))
}

// The cells of this region that the other doesn't have.
pub fn Region.difference(self, other: Region) -> Region {
  claim every cell: Cell { result.has(cell) == (@has(cell) and not other.has(cell)) }

  Region.of_ascending(@members.filter(cell => not other.has(cell)))
}

pub fn Region.plus(self, vector: Vector) -> Region {
  claim result.cells() == @cells().map(cell => cell.plus(vector))

  Region.of_ascending(@members.map(cell => cell.plus(vector)), capacity: @count())
}

pub fn Region.minus(self, vector: Vector) -> Region {
  claim result.cells() == @cells().map(cell => cell.minus(vector))

  Region.of_ascending(@members.map(cell => cell.minus(vector)), capacity: @count())
}

// Rotates clockwise around `center`, by 60 degrees for each turn.
pub fn Region.rotated(self, turns: Int, center: Cell = origin) -> Region {
  claim result == Region(@cells().map(cell => cell.rotated(turns, center)))

  Region(@members.map(cell => cell.rotated(turns, center)))
}

// Rotates clockwise around `corner`. It fails if `turns` is odd, unless the region is empty.
pub fn Region.rotated_about_corner(self, turns: Int, corner: Corner) -> Region fails TurnError {
  claim fails == (@count() > 0 and turns.floor_mod(2) != 0)
  claim if succeeds {
    result == Region(@cells().map(cell => cell.rotated_about_corner(turns, corner)))
  }

  Region(@members.map(cell => cell.rotated_about_corner(turns, corner)))
}

// Rotates clockwise around the middle of `edge`. It fails if `turns` isn't a multiple of 3, unless
// the region is empty.
pub fn Region.rotated_about_edge(self, turns: Int, edge: Edge) -> Region fails TurnError {
  claim fails == (@count() > 0 and turns.floor_mod(3) != 0)
  claim if succeeds {
    result == Region(@cells().map(cell => cell.rotated_about_edge(turns, edge)))
  }

  Region(@members.map(cell => cell.rotated_about_edge(turns, edge)))
}

// Reflects in a mirror that passes through `center`.
pub fn Region.reflected(self, mirror: Mirror, center: Cell = origin) -> Region {
  claim result == Region(@cells().map(cell => cell.reflected(mirror, center)))

  Region(@members.map(cell => cell.reflected(mirror, center)))
}

// Whether cells are in sorted order, with no repeats.
pub spec fn is_ascending(cells: [Cell]) -> Bool {
  every i in 0..cells.size {
    every j in 0..i { cells[j] < cells[i] }
  }
}
