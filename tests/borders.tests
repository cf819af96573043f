import hexgrid { Cell, Corner, Diagonal, Direction, Edge, Vector, origin }
import json { Json }
import ./helpers { Coordinate, mirrors }

expect origin.edge(:east) == Cell(1, 0).edge(:west)
expect origin.corner(:north) == Cell(1, -1).corner(:south_west)
expect origin.corner(:north).cells() == [origin, Cell(0, -1), Cell(1, -1)]
expect origin.edge(:east).corners() == [origin.corner(:north_east), origin.corner(:south_east)]
expect origin.edge_with(origin) is none and origin.edge_with(Cell(1, 1)) is none
expect Cell(-5, 0).edge_with(Cell(Int.max_value(), 0)) is none

test "a cell and its neighbors have 30 edges and 24 corners" {
  var edges = Set<Edge>(), corners = Set<Corner>()
  for cell in origin.neighbors() {
    edges.extend(cell.edges())
    corners.extend(cell.corners())
  }

  expect edges.size == 30 and corners.size == 24
}

test "a cell's edges run clockwise from the east" (q: Coordinate, r: Coordinate) {
  cell = Cell(q, r)
  sides = [Direction.east, :south_east, :south_west, :west, :north_west, :north_east]
  expect cell.edges() == sides.map(side => cell.edge(side))
}

test "a corner's cells and edges run clockwise" {
  (tip, second, third) =
    each((Diagonal.north, Cell(0, -1), Cell(1, -1)), (Diagonal.south, Cell(0, 1), Cell(-1, 1)))

  expect origin.corner(tip).cells() == [origin, second, third]
  edges = [try origin.edge_with(second), try second.edge_with(third), try third.edge_with(origin)]
  expect origin.corner(tip).edges() == edges
}

test "an edge agrees with what it touches" (q: Coordinate, r: Coordinate, side: Direction) {
  cell = Cell(q, r)
  edge = cell.edge(side)
  expect Set.of(edge.cells()) == Set.of([cell, cell.neighbor(side)])
  expect cell.edge_with(cell.neighbor(side)) == edge
  expect edge.corners()[0] != edge.corners()[1]
  for corner in edge.corners() {
    expect corner.edges().has(edge)
    expect edge.cells().all(touching => touching.corners().has(corner))
  }
}

test "a corner agrees with what it touches" (q: Coordinate, r: Coordinate, tip: Diagonal) {
  corner = Cell(q, r).corner(tip)
  expect corner.cells().has(Cell(q, r))
  expect Set.of(corner.cells()).size == 3 and Set.of(corner.edges()).size == 3
  expect corner.cells().all(cell => cell.corners().has(corner))
  for index, edge in corner.edges() {
    expect Set.of(edge.corners()) == Set.of([corner, corner.neighbors()[index]])
  }
}

const sample: Cell = Cell(4, -7)
const pivot: Cell = Cell(-2, 3)

fn are_moved(before: [Cell], after: [Cell], move: fn(Cell) -> Cell) -> Bool {
  before.map(move).sorted() == after.sorted()
}

test "an edge moves with its cells" {
  edge = each(sample.edges())
  expect are_moved(edge.cells(), edge.plus(Vector(5, 2)).cells(), cell => cell.plus(Vector(5, 2)))
  for turns in -6..=6 {
    rotated = edge.rotated(turns, pivot)
    expect are_moved(edge.cells(), rotated.cells(), cell => cell.rotated(turns, pivot))
  }

  for mirror in mirrors() {
    reflected = edge.reflected(mirror, pivot)
    expect are_moved(edge.cells(), reflected.cells(), cell => cell.reflected(mirror, pivot))
  }
}

test "a corner moves with its cells" {
  corner = each(sample.corners())
  moved = corner.plus(Vector(5, 2))
  expect are_moved(corner.cells(), moved.cells(), cell => cell.plus(Vector(5, 2)))
  for turns in -6..=6 {
    rotated = corner.rotated(turns, pivot)
    expect are_moved(corner.cells(), rotated.cells(), cell => cell.rotated(turns, pivot))
  }

  for mirror in mirrors() {
    reflected = corner.reflected(mirror, pivot)
    expect are_moved(corner.cells(), reflected.cells(), cell => cell.reflected(mirror, pivot))
  }
}

test "edges and corners turn and reflect around the origin by default" {
  (side, tip) = (each(Direction.all), each(Diagonal.all))
  for turns in -6..=6 {
    expect origin.edge(side).rotated(turns) == origin.edge(side.rotated(turns))
    expect origin.corner(tip).rotated(turns) == origin.corner(tip.rotated(turns))
  }

  for mirror in mirrors() {
    expect origin.edge(side).reflected(mirror) == origin.edge(side.reflected(mirror))
    expect origin.corner(tip).reflected(mirror) == origin.corner(tip.reflected(mirror))
  }
}

data SavedGame { road: Edge, town: Corner }

SavedGame is Json

test "a saved edge or corner reads back, but not under a second name" {
  game = SavedGame { road: sample.edge(:west), town: sample.corner(:south_east) }
  text = json.encode(game)
  expect json.try_decode<SavedGame>(text) == game
  expect json.try_decode<SavedGame>(text.replace("east", "west")) is none
  expect json.try_decode<SavedGame>(text.replace("north", "north_east")) is none
}
