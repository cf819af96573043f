import bytes { Bytes }
import hexgrid { Cell, Diagonal, Direction, Mirror, Region, origin }
import json { Json }
import random
import sim
import tasks

// The range in which README.md says that geometry never overflows.
pub type Coordinate = Int where -(1 << 60) <= it <= 1 << 60

pub data SavedRealm is Json, Bytes { land: Region }

pub fn expect_panic<T: Owned>(call: fn() -> T) {
  sim.allow_panics(1)
  expect tasks.isolated(() => { _ = call() }) fails tasks.StopReport { reason: :panic, .. }
}

// Every cell whose q and r are within `reach` of the center's.
pub fn patch(center: Cell, reach: Int) -> List<Cell> {
  var cells = List<Cell>()
  for q in -reach..=reach {
    for r in -reach..=reach { cells.push(Cell(center.q + q, center.r + r)) }
  }

  cells
}

pub fn mirrors() -> List<Mirror> {
  Direction.all.map(side => Mirror.through_edge(side))
    + Diagonal.all.map(tip => Mirror.through_corner(tip))
}

// Some of the 64 cells whose q and r are from -4 to 3, one for each bit, so that `|` and `&` act
// as union and intersection.
pub fn cells_of_bits(bits: u64) -> List<Cell> {
  var cells = List<Cell>()
  for bit in 0..64 {
    if (bits >> bit) & 1 == 1 { cells.push(Cell(bit % 8 - 4, bit / 8 - 4)) }
  }

  cells
}

// Cells of a disc, from a few to nearly all, so that there are many pieces or many holes.
pub fn part_of_a_disc(seed: u64) -> List<Cell> {
  var rng = random.new(seed)
  tenths = 2 + rng.below(8)
  origin.disc(5).filter(_ => rng.below(10) < tenths)
}

// Up to 200 cells near the origin. They may be all repeats, or scattered, or fill an area.
pub fn cells_with_repeats(edit rng: random.Rng) -> List<Cell> {
  var cells = List<Cell>()
  width = 1 + rng.below(12)
  for _ in 0..rng.below(200) { cells.push(Cell(rng.below(width), rng.below(width))) }
  cells
}

// Joins groups that touch, a cell at a time. The groups, and the cells of each, are sorted.
pub fn plain_pieces(cells: [Cell]) -> List<List<Cell>> {
  var groups = List<List<Cell>>()
  for cell in cells {
    touched = groups.filter(group => group.any(other => cell.distance_to(other) == 1))
    groups.retain(group => not touched.has(group))
    groups.push((touched.flatten() + [cell]).sorted())
  }

  groups.sorted()
}
