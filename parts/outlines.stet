// The lines around a region.
part of hexgrid

// The line around one piece of a region. Each loop lists corners, none twice, and closes from its
// last to its first. The piece is on its right, so `outer` runs clockwise and a hole the other way.
pub data Outline { outer: List<Corner>, holes: List<List<Corner>> }

// The outer loop, and then the holes.
pub fn Outline.loops(self) -> List<List<Corner>> { [@outer] + @holes }

// Each edge that has exactly one of its cells in the region, once.
pub fn Region.border(self) -> List<Edge> {
  claim every edge: Edge {
    result.count_of(edge) == if is_border(@cells(), edge) { 1 } else { 0 }
  }

  claim names_bare_sides(result, @cells(), @cells())

  var edges = List<Edge>()
  for at, cell in @members {
    invariant every edge: Edge {
      edges.count_of(edge)
        == if is_border(@members, edge) and is_beside(edge, @members[..at]) { 1 } else { 0 }
    }

    invariant names_bare_sides(edges, @members[..at], @members)

    @add_bare_sides(cell, edit edges)
    prove every edge: Edge {
      edges.count_of(edge)
        == if is_border(@members, edge) and is_beside(edge, @members[..at + 1]) { 1 } else { 0 }
    } by {
      one_more_cell(@members, at, edge)
    }
  }

  edges
}

// Adds the cell's edges that have none of the region's cells beyond them.
fn Region.add_bare_sides(self, cell: Cell, edit edges: List<Edge>) {
  claim every edge: Edge {
    edges.count_of(edge)
      == (old edges).count_of(edge) + if is_bare_side(@members, cell, edge) { 1 } else { 0 }
  }

  claim (old edges).is_prefix_of(edges) and names_bare_sides(edges, [cell], @members)

  for at, side in Direction.all {
    invariant every edge: Edge {
      edges.count_of(edge)
        == (old edges).count_of(edge)
          + if is_bare_side(@members, cell, edge) and side_index(cell, edge) < at { 1 } else { 0 }
    }

    invariant every way: Direction {
      if Int(way) < at and is_bare(@members, cell, way) {
        any edge in edges { edge.spot() == edge_position(cell, way) }
      }
    }

    proof center_is_the_cell(@members, cell.neighbor(side))
    if not @has(cell.neighbor(side)) { edges.push(cell.edge(side)) }
  }
}

// An outline for each of `pieces`, in the same order. Holes are in the order of the least cells
// that they enclose. A loop starts at the least of the piece's cells that touch it, at the first of
// that cell's corners that's on the loop.
pub fn Region.outlines(self) -> List<Outline> {
  claim every edge: Edge {
    result.sum(outline => outline.times_along(edge))
      == if is_border(@cells(), edge) { 1 } else { 0 }
  }

  claim every outline in result {
    is_loop_around(@cells(), outline.outer)
      and every hole in outline.holes { is_loop_around(@cells(), hole) }
  }

  var outlines = List<Outline>(), onward = @border_steps()
  pieces = @pieces()
  for index, piece in pieces {
    invariant is_cyclic(onward) and are_steps_around(@members, onward)
    invariant every edge: Edge {
      outlines.sum(outline => outline.times_along(edge)) + steps_along(onward, edge)
        == if is_border(@members, edge) { 1 } else { 0 }
    }

    invariant every i in 0..index { is_clear_of(onward, pieces[i].members) }

    // The first cell to touch a hole is just west of the least that it encloses, so the holes are
    // found in order. But the first of them may be found before the outer loop.
    loops = loops_touching(piece.members, edit onward)
    prove every corners in loops { is_loop_around(@members, corners) }
    outlines.push(outline_of(loops, piece.members[0].corner(:south)))
  }

  prove every cell in @members {
    any piece in pieces { piece.members.has(cell) }
  }

  proof no_step_is_left(@members, onward)
  outlines
}

// `outside` is a corner of the outer loop.
fn outline_of(take loops: List<List<Corner>>, outside: Corner) -> Outline {
  claim every edge: Edge {
    result.times_along(edge) == (old loops).sum(corners => times_along(corners, edge))
  }

  claim (old loops).has(result.outer) and every hole in result.holes { (old loops).has(hole) }

  at = loops.find_where(corners => corners.has(outside))
    else panic("nothing is southwest of a piece's least cell")

  outer = loops.remove(at)
  Outline { outer, holes: loops }
}

// Where the border goes next from each of its corners, with the region on its right. Just three
// cells meet at a corner, so it never forks.
fn Region.border_steps(self) -> Map<Corner, Corner> {
  claim is_cyclic(result) and are_steps_around(@members, result)
  claim every edge: Edge {
    steps_along(result, edge) == if is_border(@members, edge) { 1 } else { 0 }
  }

  var onward = Map<Corner, Corner>()
  edges = @border()
  for at, edge in edges {
    invariant are_steps_around(@members, onward)
    invariant every other: Edge { steps_along(onward, other) == edges[..at].count_of(other) }

    [start, end] = edge.corners()
    (from, to) = if @has(edge.cell) { (start, end) } else { (end, start) }
    prove edges.count_of(edge) == 1 and edges[..at].count_of(edge) == 0
    proof center_is_the_cell(@members, edge.cell)
    prove is_step_along(from, to, edge)
    prove is_step_around(@members, from, to)
    proof step_is_new(@members, onward, from, to, edge)
    prove every other: Edge { is_step_along(from, to, other) == (other == edge) }
    onward[from] = to
  }

  proof border_is_cyclic(@members, edges, onward)
  onward
}

// Removes and returns the loops that touch these cells, in the order in which they're met.
fn loops_touching(cells: [Cell], edit onward: Map<Corner, Corner>) -> List<List<Corner>> {
  proved require is_cyclic(onward)

  claim are_taken(result, old onward, onward) and is_clear_of(onward, cells)

  var loops = List<List<Corner>>()
  for at, cell in cells {
    invariant are_taken(loops, old onward, onward) and is_clear_of(onward, cells[..at])

    corners = cell.corners()
    for index, corner in corners {
      invariant are_taken(loops, old onward, onward) and is_clear_of(onward, cells[..at])
      invariant every i in 0..index { not onward.has(corners[i]) }

      if onward.has(corner) { loops.push(loop_from(corner, edit onward)) }
    }

    prove every corner: Corner {
      if corner.spot().gap(cell.spot()) == side_length { not onward.has(corner) }
    } by {
      tip = tip_index(cell, corner)
      prove corners[tip] == corner
    }
  }

  loops
}

// Removes and returns the loop that starts at this corner.
fn loop_from(start: Corner, edit onward: Map<Corner, Corner>) -> List<Corner> {
  proved require is_cyclic(onward) and onward.has(start)

  claim is_cyclic(onward) and is_part_of(onward, old onward) and not onward.has(start)
  claim follows(result, old onward)
  claim every edge: Edge {
    times_along(result, edge) + steps_along(onward, edge) == steps_along(old onward, edge)
  }

  var corners = List<Corner>(), corner = start
  while onward.swap_remove(corner) is some(next) {
    invariant is_part_of(onward, old onward)
    invariant every from: Corner {
      onward.has(from) == ((old onward).has(from) and not corners.has(from))
    }

    invariant (corners + [corner])[0] == start and (old onward).has(corner)

    invariant every edge: Edge {
      corners.count(from => is_step_along(from, (old onward).get(from) else from, edge))
          + steps_along(onward, edge)
        == steps_along(old onward, edge)
    }

    decreases onward.size

    corners.push(corner)
    corner = next
  }

  proof path_closes(old onward, onward, corners, corner)
  prove every edge: Edge {
    times_along(corners, edge)
      == corners.count(from => is_step_along(from, (old onward).get(from) else from, edge))
  } by {
    steps_count_by_corner(corners, old onward, edge)
  }

  corners
}

// The public functions' claims are written in these definitions and those of vocabulary.stet. The
// ones that only helpers and proof steps use are in proofs/outlines.stet.

// Whether exactly one of the edge's two cells is among these.
internal spec fn is_border(cells: [Cell], edge: Edge) -> Bool {
  has_center(cells, edge.cell.spot()) != has_center(cells, edge.cell.spot().across(edge.spot()))
}

// Whether none of the cells is beyond this side of `cell`.
spec fn is_bare(cells: [Cell], cell: Cell, side: Direction) -> Bool {
  not has_center(cells, cell.spot().across(edge_position(cell, side)))
}

// Whether `edges` has each side of the cells in `of` that has none of `cells` beyond it.
//
// An edge at the end of Int's range may have no name, so this says more than a claim on every Edge.
spec fn names_bare_sides(edges: [Edge], of: [Cell], cells: [Cell]) -> Bool {
  every cell in of {
    every side: Direction {
      if is_bare(cells, cell, side) {
        any edge in edges { edge.spot() == edge_position(cell, side) }
      }
    }
  }
}

internal spec fn is_step_along(from: Corner, to: Corner, edge: Edge) -> Bool {
  from.spot().gap(to.spot()) == side_length and edge.spot().is_midway(from.spot(), to.spot())
}

// Whether a step goes to a neighboring corner, with one of the cells on its right and none on its
// left.
internal spec fn is_step_around(cells: [Cell], from: Corner, to: Corner) -> Bool {
  from.spot().gap(to.spot()) == side_length
    and has_center(cells, to.spot().turned(from.spot()))
    and not has_center(cells, from.spot().turned(to.spot()))
}

internal spec fn is_loop_around(cells: [Cell], corners: [Corner]) -> Bool {
  corners.size > 0 and every i in 0..corners.size {
    is_step_around(cells, corners[i], corners[next_index(i, corners.size)])
      and every j in 0..i { corners[j] != corners[i] }
  }
}

// The index that follows another in a loop.
internal spec fn next_index(index: Int, size: Int) -> Int {
  if index + 1 < size { index + 1 } else { 0 }
}

internal spec fn times_along(corners: [Corner], edge: Edge) -> Int {
  range_list(0, corners.size).count(
    i => 0 <= i < corners.size
      and is_step_along(corners[i], corners[next_index(i, corners.size)], edge)
  )
}

internal spec fn Outline.times_along(self, edge: Edge) -> Int {
  times_along(@outer, edge) + @holes.sum(hole => times_along(hole, edge))
}
