// Gathers the laws, which are claims that compare several calls. It can't be imported.
//
// A claim about one call is on its function, in parts/, and any lemmas for it are in proofs/. Each
// topic's files have the same name in all three folders. hexgrid.stet has laws/clusters as a part.
import ./hexgrid {
  Cell, Cluster, Corner, Diagonal, Direction, Edge, Layout, Mirror, Plane, Point, Radius, Region,
  RowColumn, Vector, cells_inside, corner_position, edge_position, is_rounded, origin, steps,
  steps_between,
}

part laws/cells
part laws/symmetry
part laws/borders
part laws/pivots
part laws/rings
part laws/lines
part laws/layouts
part laws/regions
part laws/overflow
