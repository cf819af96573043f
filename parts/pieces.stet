// The parts of a region that hang together.
part of hexgrid

// Its largest parts that are connected through shared edges, in the order of their least cells.
pub fn Region.pieces(self) -> List<Region> {
  var pieces = List<Region>(), unseen = Set.of(@members)
  for cell in @members {
    if unseen.has(cell) { pieces.push(Region(flood(cell, edit unseen))) }
  }

  pieces
}

// Removes and returns the cells that a walk from `start` can reach without leaving `unseen`.
fn flood(start: Cell, edit unseen: Set<Cell>) -> List<Cell> {
  var found: List<Cell> = [start], done = 0
  unseen.swap_remove(start)
  while done < found.size {
    decreases unseen.size + found.size - done

    for cell in found[done].neighbors() {
      if unseen.swap_remove(cell) { found.push(cell) }
    }

    done += 1
  }

  found
}
