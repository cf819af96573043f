import bytes
import hexgrid { Cell, Region, Vector, origin }
import json
import ./helpers { Coordinate, SavedRealm, cells_of_bits, mirrors, patch }

test "the order and repeats of a region's cells don't matter" {
  region = Region([Cell(1, 0), origin, Cell(1, 0), Cell(0, 1)])
  expect region.count() == 3 and region.cells() == [origin, Cell(0, 1), Cell(1, 0)]
  expect region == Region([Cell(0, 1), Cell(1, 0), origin])
  expect region != Region([Cell(0, 1), Cell(1, 0)])
  expect Set.of([region, Region(region.cells().reversed())]).size == 1
}

expect Region([]).count() == 0 and not Region([]).has(origin)

test "a region has just the cells that it's made from" (cells: List<Cell>, other: Cell) {
  region = Region(cells)
  expect region.cells() == Set.of(cells).keys().sorted()
  expect cells.all(cell => region.has(cell)) and region.has(other) == cells.has(other)
}

test "regions combine as sets do" (left: u64, right: u64) {
  (a, b) = (Region(cells_of_bits(left)), Region(cells_of_bits(right)))
  expect a.union(b) == Region(cells_of_bits(left | right))
  expect a.intersection(b) == Region(cells_of_bits(left & right))
  expect a.difference(b) == Region(cells_of_bits(left & ~right))
  expect patch(origin, 5).filter(cell => a.has(cell)) == a.cells()
}

test "a region moves as its cells do" (bits: u64, q: Coordinate, r: Coordinate, turns: Int) {
  cells = cells_of_bits(bits)
  (region, center, move) = (Region(cells), Cell(q, r), Vector(q, r))
  expect region.plus(move) == Region(cells.map(cell => cell.plus(move)))
  expect region.minus(move) == Region(cells.map(cell => cell.minus(move)))
  expect region.rotated(turns) == Region(cells.map(cell => cell.rotated(turns)))
  expect region.rotated(turns, center) == Region(cells.map(cell => cell.rotated(turns, center)))
  for mirror in mirrors() {
    expect region.reflected(mirror) == Region(cells.map(cell => cell.reflected(mirror)))
    expect region.reflected(mirror, center)
      == Region(cells.map(cell => cell.reflected(mirror, center)))
  }
}

test "a saved region reads back" (cells: List<Cell>) {
  realm = SavedRealm { land: Region(cells) }
  expect json.try_decode<SavedRealm>(json.encode(realm)) == realm
  expect bytes.try_decode<SavedRealm>(bytes.encode(realm)) == realm
  expect json.encode(realm) == json.encode(SavedRealm { land: Region(cells.reversed() + cells) })
}

test "a saved region's order and repeats don't matter" {
  realm = json.decode<SavedRealm>(`{"land":[{"q":1,"r":0},{"q":0,"r":2},{"q":1,"r":0}]}`)
  expect realm.land == Region([Cell(0, 2), Cell(1, 0)])
  expect json.encode(realm) == `{"land":[{"q":0,"r":2},{"q":1,"r":0}]}`
}
