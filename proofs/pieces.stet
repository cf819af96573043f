// Why a flood's cells are connected.
part of hexgrid

spec fn is_apart_from(cells: [Cell], others: Set<Cell>) -> Bool {
  every cell in cells {
    every other: Cell {
      if others.has(other) { steps_between(cell, other) > 1 }
    }
  }
}

proof fn apart_from_a_subset(cells: [Cell], subset: [Cell], others: Set<Cell>) {
  require is_apart_from(cells, others) and every cell in subset { others.has(cell) }

  claim are_apart(cells, subset)
}

// Whether each cell but the first touches an earlier one.
spec fn is_spreading(cells: [Cell]) -> Bool {
  every i in 1..cells.size { touches_earlier(cells, i) }
}

spec fn touches_earlier(cells: [Cell], i: Int) -> Bool {
  0 <= i < cells.size and any j in 0..i { steps_between(cells[j], cells[i]) == 1 }
}

proof fn spreads_further(cells: [Cell], at: Int, next: Cell) {
  require is_spreading(cells) and 0 <= at < cells.size and steps_between(cells[at], next) == 1

  claim is_spreading(cells + [next])
}

spec fn earlier_neighbor(cells: [Cell], i: Int) -> Int {
  require touches_earlier(cells, i)

  claim 0 <= result < i and steps_between(cells[result], cells[i]) == 1

  cells[..i].find_where(cell => steps_between(cell, cells[i]) == 1) else 0
}

// Steps back from whichever end came later, until the two meet.
spec fn walk_between(cells: [Cell], i: Int, j: Int) -> [Cell] {
  require is_spreading(cells) and 0 <= i < cells.size and 0 <= j < cells.size

  claim is_walk(result, cells[i], cells[j], cells)

  decreases i + j

  if i == j { return [cells[i]] }
  if i > j {
    return [cells[i]] + walk_between(cells, earlier_neighbor(cells, i), j)
  }

  walk_between(cells, i, earlier_neighbor(cells, j)) + [cells[j]]
}

proof fn spreading_connects(found: [Cell], cells: [Cell]) {
  require is_spreading(found) and every cell: Cell { cells.has(cell) == found.has(cell) }

  claim is_connected(cells)

  prove every from in cells {
    every to in cells {
      any walk: Walk { is_walk(walk.cells, from, to, cells) }
    }
  } by {
    prove found.has(from) and found.has(to)
    witness = Walk { cells: walk_between(found, found.find(from) else 0, found.find(to) else 0) }
    prove is_walk(witness.cells, from, to, cells)
    walk_exists(witness, from, to, cells)
  }
}

proof fn walk_exists(witness: Walk, from: Cell, to: Cell, cells: [Cell]) {
  require is_walk(witness.cells, from, to, cells)

  claim any walk: Walk { is_walk(walk.cells, from, to, cells) }
}
