// Exact cells, edges and corners of a hexagonal grid.
//
// Coordinates are axial. Picture hexagons with pointed tops: q grows to the east, and r to the
// southeast. Compass names and "clockwise" refer to that picture.
//
// A coordinate is any Int. As with an Int, arithmetic that overflows panics, and never wraps.

pub module

import big { Integer }

part parts/vectors
part parts/cells
part parts/symmetry
part parts/borders
part parts/pivots
part parts/rings
part parts/lines
part parts/clusters
part parts/layouts
part parts/planes
part parts/regions
part parts/runs
part parts/margins
part parts/pieces
part parts/outlines
part parts/covering
part parts/ruler
part parts/sides
part parts/strokes
part parts/vocabulary
part proofs/clusters
part proofs/planes
part proofs/margins
part proofs/pieces
part proofs/outlines
part laws/clusters
