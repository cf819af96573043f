import hexgrid { Cell, Diagonal, Direction, Mirror }

// The range in which README.md says that geometry never overflows.
pub type Coordinate = Int where -(1 << 60) <= it <= 1 << 60

// Every cell whose q and r are within `reach` of the center's.
pub fn patch(center: Cell, reach: Int) -> List<Cell> {
  var cells = List<Cell>()
  for q in -reach..=reach {
    for r in -reach..=reach { cells.push(Cell(center.q + q, center.r + r)) }
  }

  cells
}

pub fn mirrors() -> List<Mirror> {
  Direction.all.map(side => Mirror.through_edge(side))
    + Diagonal.all.map(tip => Mirror.through_corner(tip))
}

// Some of the 64 cells whose q and r are from -4 to 3, one for each bit.
pub fn scatter(bits: u64) -> List<Cell> {
  var cells = List<Cell>()
  for bit in 0..64 {
    if (bits >> bit) & 1 == 1 { cells.push(Cell(bit % 8 - 4, bit / 8 - 4)) }
  }

  cells
}
