// The parts of a region that hang together.
part of hexgrid

// Its largest parts that are connected through shared edges, in the order of their least cells.
pub fn Region.pieces(self) -> List<Region> {
  claim every cell: Cell {
    result.count(piece => piece.cells().has(cell)) == if @cells().has(cell) { 1 } else { 0 }
  }

  claim every piece in result { piece.cells().size > 0 and is_connected(piece.cells()) }
  claim every i in 0..result.size {
    every j in 0..i {
      are_apart(result[j].cells(), result[i].cells())
        and result[j].cells()[0] < result[i].cells()[0]
    }
  }

  var pieces = List<Region>(), unseen = Set.of(@members)
  for at, start in @members {
    invariant every cell: Cell {
      pieces.count(piece => piece.cells().has(cell))
        == if @members.has(cell) and not unseen.has(cell) { 1 } else { 0 }
    }

    invariant every cell: Cell {
      if unseen.has(cell) { @members[at..].has(cell) }
    }

    invariant every piece in pieces { is_apart_from(piece.members, unseen) }
    invariant every piece in pieces {
      every i in at..@members.size { piece.members[0] < @members[i] }
    }

    if not unseen.has(start) { continue }
    spec unseen_before = unseen
    found = flood(start, edit unseen)
    spec in_order = found
    piece = Region(found)
    proof spreading_connects(in_order, piece.members)
    prove piece.members.has(start)
    prove piece.members[0] == start
    prove is_apart_from(piece.members, unseen)
    prove every other in pieces { are_apart(other.members, piece.members) } by {
      apart_from_a_subset(other.members, piece.members, unseen_before)
    }

    pieces.push(piece)
  }

  pieces
}

// Removes and returns the cells that a walk from `start` can reach without leaving `unseen`.
fn flood(start: Cell, edit unseen: Set<Cell>) -> List<Cell> {
  proved require unseen.has(start)

  claim result.has(start) and is_spreading(result) and is_apart_from(result, unseen)
  claim every cell in result { (old unseen).has(cell) }
  claim every cell: Cell {
    unseen.has(cell) == ((old unseen).has(cell) and not result.has(cell))
  }

  var found: List<Cell> = [start], done = 0
  unseen.swap_remove(start)
  while done < found.size {
    invariant 0 <= done <= found.size and found.size > 0 and found[0] == start
    invariant is_spreading(found) and is_apart_from(found[..done], unseen)
    invariant every cell in found { (old unseen).has(cell) }
    invariant every cell: Cell {
      unseen.has(cell) == ((old unseen).has(cell) and not found.has(cell))
    }

    decreases unseen.size + found.size - done

    spec left = unseen.size + found.size
    here = found[done]
    for at, side in Direction.all {
      invariant done < found.size and found[0] == start and found[done] == here
      invariant unseen.size + found.size == left
      invariant is_spreading(found) and is_apart_from(found[..done], unseen)
      invariant every cell in found { (old unseen).has(cell) }
      invariant every cell: Cell {
        unseen.has(cell) == ((old unseen).has(cell) and not found.has(cell))
      }

      invariant every cell: Cell {
        if unseen.has(cell) {
          every i in 0..at { cell.site() != here.site().stepped(1, Direction.all[i]) }
        }
      }

      cell = here.neighbor(side)
      if unseen.swap_remove(cell) {
        proof spreads_further(found, done, cell)
        found.push(cell)
      }
    }

    prove every cell: Cell {
      if unseen.has(cell) { steps_between(here, cell) > 1 }
    }

    done += 1
  }

  found
}

// The public functions' claims are written in these definitions and those of vocabulary.stet. The
// ones that only helpers and proof steps use are in proofs/pieces.stet.

pub spec data Walk { cells: List<Cell> }

// Whether a walk goes from one cell to the other a step at a time, without leaving `cells`.
pub spec fn is_walk(walk: [Cell], from: Cell, to: Cell, cells: [Cell]) -> Bool {
  walk.size > 0
    and walk[0] == from
    and walk[walk.size - 1] == to
    and (every cell in walk { cells.has(cell) })
    and every i in 1..walk.size { steps_between(walk[i - 1], walk[i]) == 1 }
}

pub spec fn is_connected(cells: [Cell]) -> Bool {
  opaque
  every from in cells {
    every to in cells {
      any walk: Walk { is_walk(walk.cells, from, to, cells) }
    }
  }
}

// Whether no cell of one list is, or touches, a cell of the other.
pub spec fn are_apart(these: [Cell], those: [Cell]) -> Bool {
  every this in these {
    every that in those { steps_between(this, that) > 1 }
  }
}
