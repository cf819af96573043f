// Exact cells, edges and corners of a hexagonal grid.
//
// Coordinates are axial. Picture hexagons with pointed tops: q grows to the east, and r to the
// southeast. Compass names and "clockwise" refer to that picture.
//
// A coordinate is any Int. As with an Int, arithmetic that overflows panics, and never wraps.

pub module

part parts/vectors, parts/cells, parts/symmetry, parts/borders, parts/rings, parts/lines

import arrays
