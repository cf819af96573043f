// Why a border falls into loops that use each of its edges once.
part of hexgrid

proof fn center_is_the_cell(cells: [Cell], cell: Cell) {
  claim has_center(cells, cell.spot()) == cells.has(cell)
}

// The border, a cell at a time.

spec fn is_beside(edge: Edge, cells: [Cell]) -> Bool {
  has_center(cells, edge.cell.spot()) or has_center(cells, edge.cell.spot().across(edge.spot()))
}

// The position of an edge among the cell's sides, or 6 if it's not one of them.
spec fn side_index(cell: Cell, edge: Edge) -> Int {
  if edge.cell == cell { return Int(edge.side) }
  if edge.cell.spot().across(edge.spot()) == cell.spot() { Int(edge.side) + 3 } else { 6 }
}

spec fn is_bare_side(cells: [Cell], cell: Cell, edge: Edge) -> Bool {
  side_index(cell, edge) < 6 and not has_center(cells, cell.spot().across(edge.spot()))
}

proof fn one_more_cell(cells: [Cell], at: Int, edge: Edge) {
  require is_ascending(cells) and 0 <= at < cells.size

  spec was_listed = is_border(cells, edge) and is_beside(edge, cells[..at])
  spec is_added = is_bare_side(cells, cells[at], edge)

  claim (is_border(cells, edge) and is_beside(edge, cells[..at + 1])) == (was_listed or is_added)
  claim not (was_listed and is_added)
}

// The steps along it.

spec fn steps_along(onward: Map<Corner, Corner>, edge: Edge) -> Int {
  onward.entry_list().count(step => is_step_along(step.key, step.value, edge))
}

spec fn are_steps_around(cells: [Cell], onward: Map<Corner, Corner>) -> Bool {
  every from: Corner {
    if onward.get(from) is some(to) { is_step_around(cells, from, to) }
  }
}

// Whether every step has one after it, and no two end at the same corner.
spec fn is_cyclic(onward: Map<Corner, Corner>) -> Bool {
  (every from: Corner {
    if onward.get(from) is some(to) { onward.has(to) }
  })
    and every a: Corner {
      every b: Corner {
        if onward.has(a) and onward.get(a) == onward.get(b) { a == b }
      }
    }
}

// Two steps around the same cells that share a start, an end or an edge are the same step.
proof fn steps_never_fork(cells: [Cell], a: Corner, b: Corner, c: Corner, d: Corner) {
  require is_step_around(cells, a, b) and is_step_around(cells, c, d)

  claim (a == c) == (b == d)
}

proof fn step_is_new(
  cells: [Cell],
  onward: Map<Corner, Corner>,
  from: Corner,
  to: Corner,
  edge: Edge,
) {
  require are_steps_around(cells, onward) and steps_along(onward, edge) == 0
  require is_step_around(cells, from, to) and is_step_along(from, to, edge)

  claim not onward.has(from)

  if onward.get(from) is some(other) { steps_never_fork(cells, from, to, from, other) }
}

spec fn lists_the_border(cells: [Cell], edges: [Edge], onward: Map<Corner, Corner>) -> Bool {
  are_steps_around(cells, onward)
    and names_bare_sides(edges, cells, cells)
    and every edge in edges { steps_along(onward, edge) > 0 }
}

proof fn border_is_cyclic(cells: [Cell], edges: [Edge], onward: Map<Corner, Corner>) {
  require lists_the_border(cells, edges, onward)

  claim is_cyclic(onward)

  prove every from: Corner {
    if onward.get(from) is some(to) { onward.has(to) }
  } by {
    to = onward.get(from) else from

    // The border goes on around the cell that's straight ahead, or else the one on its right.
    (right, ahead) = (to.spot().turned(from.spot()), from.spot().across(to.spot()))
    center = if has_center(cells, ahead) { ahead } else { right }
    prove every cell in cells {
      if cell.spot() == center { onward.has(to) }
    } by {
      goes_on_around(cells, edges, onward, cell, to)
    }
  }

  prove every a: Corner {
    every b: Corner {
      if onward.has(a) and onward.get(a) == onward.get(b) { a == b }
    }
  } by {
    if onward.get(a) is some(to) and onward.get(b) == to { steps_never_fork(cells, a, to, b, to) }
  }
}

// The position of a corner among those of a cell that it touches.
spec fn tip_index(cell: Cell, corner: Corner) -> Int {
  claim 0 <= result < 6
  claim if corner.spot().gap(cell.spot()) == side_length {
    corner.spot() == corner_position(cell, Diagonal.all[result])
  }

  Diagonal.all.find_where(tip => corner_position(cell, tip) == corner.spot()) else 0
}

proof fn goes_on_around(
  cells: [Cell],
  edges: [Edge],
  onward: Map<Corner, Corner>,
  cell: Cell,
  corner: Corner,
) {
  require lists_the_border(cells, edges, onward) and cells.has(cell)
  require corner.spot().gap(cell.spot()) == side_length
  require not has_center(cells, corner.spot().turned(corner.spot().turned(cell.spot())))

  claim onward.has(corner)

  side = Direction.all[next_index(tip_index(cell, corner), 6)]
  prove edge_position(cell, side).is_midway(corner.spot(), corner.spot().turned(cell.spot()))
  prove every edge in edges {
    if edge.spot() == edge_position(cell, side) { onward.has(corner) }
  } by {
    prove every step in onward.entry_list() {
      if is_step_along(step.key, step.value, edge) { step.key == corner }
    } by {
      starts_at(cells, cell, corner, step.key, step.value, edge)
    }
  }
}

proof fn starts_at(
  cells: [Cell],
  cell: Cell,
  corner: Corner,
  from: Corner,
  to: Corner,
  edge: Edge,
) {
  require has_center(cells, cell.spot()) and corner.spot().gap(cell.spot()) == side_length
  require edge.spot().is_midway(corner.spot(), corner.spot().turned(cell.spot()))
  require is_step_around(cells, from, to) and is_step_along(from, to, edge)

  claim from == corner
}

// The loops that use them up.

spec fn is_part_of(rest: Map<Corner, Corner>, all: Map<Corner, Corner>) -> Bool {
  every from: Corner {
    if rest.has(from) { rest.get(from) == all.get(from) }
  }
}

spec fn follows(corners: [Corner], onward: Map<Corner, Corner>) -> Bool {
  corners.size > 0 and every i in 0..corners.size {
    onward.get(corners[i]) == corners[next_index(i, corners.size)]
      and every j in 0..i { corners[j] != corners[i] }
  }
}

spec fn are_taken(
  loops: [List<Corner>],
  all: Map<Corner, Corner>,
  rest: Map<Corner, Corner>,
) -> Bool {
  is_cyclic(rest)
    and is_part_of(rest, all)
    and (every corners in loops { follows(corners, all) })
    and every edge: Edge {
      loops.sum(corners => times_along(corners, edge)) + steps_along(rest, edge)
        == steps_along(all, edge)
    }
}

spec fn is_clear_of(onward: Map<Corner, Corner>, cells: [Cell]) -> Bool {
  every cell in cells {
    every corner: Corner {
      if corner.spot().gap(cell.spot()) == side_length { not onward.has(corner) }
    }
  }
}

// No two steps end at the same corner, so a path can only meet itself at its start.
proof fn path_closes(
  all: Map<Corner, Corner>,
  rest: Map<Corner, Corner>,
  corners: [Corner],
  end: Corner,
) {
  require is_cyclic(all) and is_part_of(rest, all) and corners.has(end)
  require every from: Corner { rest.has(from) == (all.has(from) and not corners.has(from)) }
  require every i in 0..corners.size { all.get(corners[i]) == (corners + [end])[i + 1] }
  require every i in 0..corners.size {
    every j in 0..i { corners[j] != corners[i] }
  }

  claim follows(corners, all) and is_cyclic(rest)

  at = corners.find(end) else 0
  if at > 0 {
    prove all.get(corners[at - 1]) == all.get(corners[corners.size - 1])
  }

  prove every from: Corner {
    if rest.get(from) is some(to) { not corners.has(to) }
  } by {
    // The one step that ends at a corner of the loop starts at the loop's corner before it.
    if rest.get(from) is some(to) and corners.find(to) is some(i) {
      prove all.get(corners[if i > 0 { i - 1 } else { corners.size - 1 }]) == to
    }
  }
}

proof fn steps_count_by_corner(corners: [Corner], onward: Map<Corner, Corner>, edge: Edge) {
  require follows(corners, onward)

  claim times_along(corners, edge)
    == corners.count(from => is_step_along(from, onward.get(from) else from, edge))
}

proof fn no_step_is_left(cells: [Cell], onward: Map<Corner, Corner>) {
  require are_steps_around(cells, onward) and is_clear_of(onward, cells)

  claim onward.size == 0

  // A step that was left would start at a corner of the cell on its right.
  if onward.size > 0 {
    step = onward.entry_list()[0]
    prove onward.get(step.key) == step.value
    right = step.value.spot().turned(step.key.spot())
    prove has_center(cells, right) and step.key.spot().gap(right) == side_length
  }
}
