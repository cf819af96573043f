import hexgrid { Cell, Diagonal, Direction, Mirror }

// The range in which README.md says that geometry never overflows.
pub type Coordinate = Int where -(1 << 60) <= it <= 1 << 60

// Every cell whose q and r are within `reach` of the center's.
pub fn patch(center: Cell, reach: Int) -> List<Cell> {
  var cells = List<Cell>()
  for q in -reach..=reach {
    for r in -reach..=reach { cells.push(Cell(center.q + q, center.r + r)) }
  }

  cells
}

pub fn mirrors() -> List<Mirror> {
  Direction.all.map(side => Mirror.through_edge(side))
    + Diagonal.all.map(tip => Mirror.through_corner(tip))
}
