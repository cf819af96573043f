// The lines around a region.
part of hexgrid

// The line around one piece of a region. Each loop lists corners, none twice, and closes from its
// last to its first. The piece is on its right, so `outer` runs clockwise and a hole the other way.
pub data Outline { outer: List<Corner>, holes: List<List<Corner>> }

// The outer loop, and then the holes.
pub fn Outline.loops(self) -> List<List<Corner>> { [@outer] + @holes }

// Each edge that has exactly one of its cells in the region, once.
pub fn Region.border(self) -> List<Edge> {
  var edges = List<Edge>()
  for cell in @members {
    for side in Direction.all {
      if not @has(cell.neighbor(side)) { edges.push(cell.edge(side)) }
    }
  }

  edges
}

// An outline for each of `pieces`, in the same order. Holes are in the order of the least cells
// that they enclose. A loop starts at the least of the piece's cells that touch it, at the first of
// that cell's corners that's on the loop.
pub fn Region.outlines(self) -> List<Outline> {
  var outlines = List<Outline>(), onward = @border_steps()
  for piece in @pieces() {
    // The first cell to touch a hole is just west of the least that it encloses, so the holes are
    // found in order. But the first of them may be found before the outer loop.
    var loops = loops_touching(piece.members, edit onward)
    outside = piece.members[0].corner(:south)
    at = loops.find_where(corners => corners.has(outside))
      else panic("nothing is southwest of a piece's least cell")

    outer = loops.remove(at)
    outlines.push(Outline { outer, holes: loops })
  }

  outlines
}

// Where the border goes next from each of its corners, with the region on its right. Just three
// cells meet at a corner, so it never forks.
fn Region.border_steps(self) -> Map<Corner, Corner> {
  var onward = Map<Corner, Corner>()
  for edge in @border() {
    [start, end] = edge.corners()
    if @has(edge.cell) { onward[start] = end } else { onward[end] = start }
  }

  onward
}

// Removes and returns the loops that touch these cells, in the order in which they're met.
fn loops_touching(cells: [Cell], edit onward: Map<Corner, Corner>) -> List<List<Corner>> {
  var loops = List<List<Corner>>()
  for cell in cells {
    for corner in cell.corners() {
      if onward.has(corner) { loops.push(loop_from(corner, edit onward)) }
    }
  }

  loops
}

// Removes and returns the loop that starts at this corner.
fn loop_from(start: Corner, edit onward: Map<Corner, Corner>) -> List<Corner> {
  var corners = List<Corner>(), corner = start
  while onward.swap_remove(corner) is some(next) {
    decreases onward.size

    corners.push(corner)
    corner = next
  }

  corners
}
