import hexgrid { Cell, Corner, Diagonal, Direction, Edge, Outline, Plane, Region, Vector, origin }
import ./helpers { Coordinate, part_of_a_disc, plain_pieces }
import ./loops { loop_sizes }

expect Region([]).border().is_empty() and Region([]).outlines().is_empty()
expect Region([origin]).border() == origin.edges()

test "a border goes through the cells in order, and clockwise from the east around each" {
  first = [Direction.south_east, :south_west, :west, :north_west, :north_east]
  second = [Direction.east, :south_east, :south_west, :north_west, :north_east]
  expect Region([Cell(1, 0), origin]).border()
    == first.map(side => origin.edge(side)) + second.map(side => Cell(1, 0).edge(side))
}

test "any border lists each cell's bare edges in turn" (seed: u64) {
  cells = part_of_a_disc(seed).sorted()
  bare = cells.flat_map(cell => {
    Direction.all.filter(side => not cells.has(cell.neighbor(side))).map(side => cell.edge(side))
  })

  expect Region(cells).border() == bare
}

test "a single cell's loop is its list of corners" (q: Coordinate, r: Coordinate) {
  cell = Cell(q, r)
  expect Region([cell]).outlines() == [Outline { outer: cell.corners().list(), holes: [] }]
}

test "a loop starts at the first corner that's on it" {
  region = Region([Cell(1, 0), origin, Cell(1, 0), Cell(0, 1)])
  expect region.border().size == 12
  [outline] = region.outlines() else panic("there's one piece")
  expect outline.holes.is_empty() and outline.outer.size == 12
  expect outline.outer[..5] == origin.corners()[1..]
  expect outline.outer[5] == Cell(1, 0).corner(:north)
}

test "an island in a hole has its own outline" {
  region = Region(origin.ring(1)).union(Region(origin.ring(3)))
  expect region.border().size == 96
  expect loop_sizes(region) == [[42, 30], [18, 6]]
  tips = [Diagonal.south_west, :south, :south_east, :north_east, :north, :north_west]
  expect region.outlines()[1].holes == [tips.map(tip => origin.corner(tip))]
}

test "two holes become one when the cell between them goes" {
  disc = Region(origin.disc(2))
  region = disc.difference(Region([Cell(1, 0), Cell(-1, 0)]))
  expect loop_sizes(region) == [[30, 6, 6]]
  expect Set.of(region.outlines()[0].holes[0]) == Set.of(Cell(-1, 0).corners())

  slotted = region.difference(Region([origin]))
  expect loop_sizes(slotted) == [[30, 14]]
  expect disc.difference(slotted.rotated(1)).cells() == [Cell(0, -1), origin, Cell(0, 1)]
}

expect loop_sizes(Region([origin, Cell(1_000_000_000_000_000, -1_000_000_000_000_000)]))
  == [[6], [6]]

// The edges that a loop goes along. Each corner has to be a neighbor of the next.
fn edges_along(corners: [Corner]) -> List<Edge> {
  List.filled_by(corners.size, at => {
    way = corners[at].neighbors().find(corners[(at + 1) % corners.size])
    corners[at].edges()[way else panic("the loop has a gap")]
  })
}

// It's positive if the loop runs clockwise.
fn signed_area(corners: [Corner]) -> F64 {
  points = corners.map(corner => Plane(:pointy_top, 1.0).corner(corner))
  var area = 0.0
  for at, point in points {
    next = points[(at + 1) % points.size]
    area += (point.x * next.y - next.x * point.y) / 2.0
  }

  area
}

// The edges that have exactly one of their cells in the list.
fn plain_border(cells: [Cell]) -> Set<Edge> {
  Set.of(cells.flat_map(cell => cell.edges().list()))
    .filter(edge => edge.cells().count(cell => cells.has(cell)) == 1)
}

test "the border and the outlines have each border edge once" (seed: u64, far: Coordinate) {
  cells = part_of_a_disc(seed).map(cell => cell.plus(Vector(far, -far)))
  (region, expected) = (Region(cells), plain_border(cells))
  along = region.outlines().flat_map(outline => outline.loops()).flat_map(line => edges_along(line))
  for edges in [region.border(), along] {
    expect edges.size == expected.size and Set.of(edges) == expected
  }
}

test "each loop goes around the right cells, the right way, from the right corner" (seed: u64) {
  cells = part_of_a_disc(seed)
  (outlines, pieces) = (Region(cells).outlines(), plain_pieces(cells))
  expect outlines.size == pieces.size
  for index, piece in pieces {
    // The first gap is the outside, since it has the disc's least cell. The rest are the holes.
    gaps = plain_pieces(origin.disc(6).filter(cell => not piece.has(cell)))
    loops = outlines[index].loops()
    expect loops.size == gaps.size
    for at, corners in loops {
      expect Set.of(edges_along(corners))
        == plain_border(piece).filter(edge => edge.cells().any(cell => gaps[at].has(cell)))

      expect Set.of(corners).size == corners.size
      expect (signed_area(corners) > 0.0) == (at == 0)
      expect corners[0]
        == piece.flat_map(cell => cell.corners().list()).first_where(tip => corners.has(tip))
    }
  }
}
