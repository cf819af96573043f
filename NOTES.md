# Notes

## Open questions
None.

## Rules that must always hold
1. Rotating or reflecting two cells never changes how far apart they are.
2. An edge or a corner is the same value whichever of its cells I ask, and two different ones never share a value.
3. Each cell is in exactly one cluster, and its cluster and place give me the cell back.
4. A cell's row and column give me the same cell back, and every row and column is some cell's.
5. A point rounds to the cell that it's in, or is refused. It never gets a far-off cell.
6. A line joins its ends in the fewest steps with no gaps, and has the same cells from either end.
7. A ring has every cell at its distance, once, and no others. A disc or a cluster has every cell within its radius, once, and no others.
8. A region's outlines go along every edge of its border exactly once, and along no other edge.
9. Each of a region's cells is in exactly one piece. I can walk between any two cells of a piece without leaving it, and no two pieces touch.
10. If I draw a region's outlines on a plane and cover them, I get that region back, wherever the plane's size on each axis is at least twice the gap between neighboring floats at their corners. The one exception is that covering fails if `cell_at` refuses a corner, as it does the outer corners of a cell at ±2^45.
11. Rotating about a corner or an edge gives the same answer whichever of its cells I name it from, and a region rotates just as its cells do.
12. The memory that a region keeps depends only on how many cells it has, and never on what it was made from.
13. A shape never covers more cells than its bounding box allows. If the box is w sizes wide and h sizes high, that's (w + 1) × (h + 1).

## Other rules
These are the ones that neither SPEC.md nor README.md gives.

### Orders
- Cells and vectors sort by q, and then by r. "Least" means first in that order.
- A cell's neighbors and edges start in the east, and its corners in the southeast. A disc is its rings, from the center outward.
- An edge lists the cell that it's named after first, and its corners clockwise around that cell. A corner's neighbors are in the order of its edges.
- A border lists its edges in the order of the region's cells, and clockwise from the east around each.
- Outlines are in the order of their pieces, and holes in the order of the least cells that they enclose. An island in a hole is a piece of its own.
- An outer loop runs clockwise, and a hole counterclockwise. Each starts at the least of the piece's cells that touch it, at the first of that cell's corners that's on the loop.

### Ties
- Where a line passes midway between two cells, it takes the one with the greater q, or if those are equal the greater r. So a rotated or reflected line may differ at such a tie.
- A center that's exactly on a side goes to the shape that has the points just short of it in r, or if the side runs along r, just short of it in q.
- Hexagons of one radius tile the grid in two ways, which mirror each other. In the one that clusters use, the cluster east of the origin's is centered on `Cell(2 * radius + 1, -radius)`.

### Edge cases
- A ring of radius 0 is its center, and a cluster of radius 0 is one cell.
- In every layout the origin is at row 0 and column 0, and rows and columns may be negative.
- Turns that land between cells fail however far out the cell is, even where other turns would overflow. The empty region stays empty by any number of turns.
- The limit of ±2^45 applies to a point's q and r before they're rounded. So the outer part of a cell at the limit is refused.
- A shape's loop may repeat its first point at its end. A point with no cell fails `cover` even if its loop is too short to enclose anything. A shape with no points covers nothing, on any plane.
- A region is saved as the sorted list of its cells, and any list of cells reads as a region.
