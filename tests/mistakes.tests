// The mistakes that README.md says are checked at run time, each just past its limit.
import hexgrid {
  Cell, CellSize, Cluster, Corner, Diagonal, Direction, Edge, Layout, Plane, Radius, Region, Vector,
  max_radius, origin,
}
import json { Json }
import ./helpers { expect_panic }

test "a cell size is finite, and isn't 0" {
  size = each(0.0, -0.0, F64.nan(), F64.infinity(), -F64.infinity())
  expect CellSize.of(size) is none
  expect_panic(() => Plane(:pointy_top, size))
  expect_panic(() => Plane { orientation: :flat_top, x_size: size, y_size: 1.0 })
  expect_panic(() => Plane { orientation: :flat_top, x_size: 1.0, y_size: size })
}

test "the smallest and largest cell sizes are allowed" {
  size = each(F64.from_bits(1), F64.max_value()) * each(1.0, -1.0)
  expect CellSize.of(size) == size
}

expect Radius.of(0) == 0 and Radius.of(1_753_413_055) == 1_753_413_055

test "a radius is from 0 to max_radius" {
  radius = each(-1, max_radius + 1)
  expect Radius.of(radius) is none
  expect_panic(() => origin.divide(radius))
  expect_panic(() => Cluster { position: origin, radius })
}

data SavedMast { cluster: Cluster }

SavedMast is Json

test "a saved cluster reads back, but not with a radius out of range" {
  mast = SavedMast { cluster: Cluster(Cell(1, -2), 7) }
  text = json.encode(mast)
  expect json.try_decode<SavedMast>(text) == mast
  expect json.try_decode<SavedMast>(text.replace("7", each("-1", "1753413056"))) is none
}

test "a place outside its cluster panics" {
  cluster = Cluster(Cell(1, -2), each(0, 3, max_radius))
  place = each(Direction.all).vector().scaled(cluster.radius + 1)
  expect_panic(() => cluster.cell(place))
}

test "a rectangle of negative rows or columns panics" {
  (rows, columns) = each((-1, 0), (0, -1), (-1, -1))
  expect_panic(() => Layout.odd_rows.rectangle(rows, columns))
}

test "a step off its line panics" {
  end = each(origin, Cell(3, -1))
  step = each(-1, origin.distance_to(end) + 1)
  expect_panic(() => origin.toward(end, step))
}

test "a negative spiral index panics" {
  index = each(-1, Int.min_value())
  expect_panic(() => Vector.from_spiral_index(index))
}

test "a second name for an edge or a corner can't be built" {
  side = each(Direction.west, Direction.north_west, Direction.north_east)
  expect_panic(() => Edge { cell: origin, side })
  for tip in [Diagonal.south_east, :south_west, :north_west, :north_east] {
    expect_panic(() => Corner { cell: origin, tip })
  }
}

test "an answer beyond Int's range panics, and doesn't wrap or clamp" {
  (least, most) = (Int.min_value(), Int.max_value())
  last = Cell(most, most)
  expect_panic(() => Vector(most, 0).plus(Vector(1, 0)))
  expect_panic(() => Vector(0, least).minus(Vector(0, 1)))
  expect_panic(() => Vector(0, most).scaled(2))
  expect_panic(() => Vector(least, 0).opposite())
  expect_panic(() => Vector(max_radius + 1, -1).spiral_index())
  expect_panic(() => last.s())
  expect_panic(() => last.minus(Vector(-1, 0)))
  expect_panic(() => last.rotated(1))
  expect_panic(() => last.edges())
  expect_panic(() => last.corners())
  expect_panic(() => last.disc(1))
  expect_panic(() => Layout.odd_rows.row_column(last))
  expect_panic(() => Cluster(last, 1).center())
}

test "the last step of a turn about a corner or an edge panics if it leaves Int's range" {
  last = Cell(Int.max_value(), 0)
  (corner, edge) = (last.corner(:north), last.edge(:east))
  expect last.rotated_about_corner(2, corner) == Cell(Int.max_value(), -1)
  expect last.rotated_about_edge(6, edge) == last
  expect_panic(() => last.rotated_about_corner(4, corner) catch _ { origin })
  expect_panic(() => last.rotated_about_edge(3, edge) catch _ { origin })
}

test "a region may have the last cell, but panics if it moves or grows past it" {
  last = Cell(Int.max_value(), 0)
  region = Region([last])
  expect region.has(last) and region.cells() == [last]
  expect_panic(() => region.plus(Vector(1, 0)))
  expect_panic(() => region.grown(1))
}
