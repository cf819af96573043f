# Notes

## Open questions
None.

## Rules that must always hold
1. Rotating or reflecting two cells never changes how far apart they are.
2. An edge or a corner is the same value whichever of its cells I ask, and two different ones never share a value.
3. Each cell is in exactly one cluster, and its cluster and place give me the cell back.
4. A cell's row and column give me the same cell back, and every row and column is some cell's.
5. A point rounds to the cell that it's in, or is refused. It never gets a far-off cell.
6. A line joins its ends in the fewest steps with no gaps, and has the same cells from either end.
7. A ring has every cell at its distance, once, and no others. A disc or a cluster has every cell within its radius, once, and no others.
8. A region's outlines go along every edge of its border exactly once, and along no other edge.
9. Each of a region's cells is in exactly one piece. I can walk between any two cells of a piece without leaving it, and no two pieces touch.
10. If I draw a region's outlines on a plane and cover them, I get that region back, wherever no corner is refused and the plane's size on each axis is at least twice the gap between neighboring floats at those corners.
11. A region rotates about a corner or an edge just as its cells do.
12. Rotating about a corner or an edge gives the same answer whichever of its cells I name it from.
13. The memory that a region keeps depends only on how many cells it has, and never on what it was made from.
14. A shape never covers more cells than its bounding box allows. If the box is w sizes wide and h sizes high, that's (w + 1) × (h + 1). The shape's area is no limit.

## Other rules
- Where a line passes midway between two cells, it takes the one with the greater q, or if those are equal the greater r. So a rotated or reflected line may differ at such a tie.
- A point on a border, or within a float's rounding error of one, rounds to one of the cells that touch there. That error grows with the distance from the origin, to about a hundredth of a cell at ±2^45.
- The limit of ±2^45 applies to a point's q and r before they're rounded. So the outer part of a cell at the limit is refused.
- Neighbors, edges and rings start in the east and run clockwise, and corners start in the southeast. A disc is its rings, from the center outward.
- An edge lists the cell that it's named after first, and its corners clockwise around that cell. A corner's neighbors are in the order of its edges.
- Cells and vectors sort by q, and then by r.
- Rotating about a corner or the middle of an edge takes each cell to the one whose center its own lands on. Turns that would land it between cells fail, with no nudge, however far out the cell is. The empty region has no cell to land there, so it stays empty by any number of turns.
- Rotating about a corner or an edge works as far out as rotating about a cell, and panics on overflow in the same way.
- A ring of radius 0 is its center, and a cluster of radius 0 is one cell.
- In every layout the origin is at row 0 and column 0, and rows and columns may be negative.
- Regions with the same cells are equal, also once saved and read back. A region is saved as the sorted list of its cells, and any list of cells reads as a region.
- Pieces, and so outlines, are in the order of their least cells. Holes are in the order of the least cells that they enclose. An island in a hole is a piece of its own.
- A loop has no corner twice. It starts at the least of the piece's cells that touch it, at the first of that cell's corners that's on the loop. Outer loops run clockwise, and holes counterclockwise.
- A border lists its edges in the order of the region's cells, and clockwise from the east around each.
- Shapes that tile an area share out its cells, with none twice and none missed. Where one shape's corner lies along another's side, both must list that same point. Otherwise cells may be missed or counted twice, with no warning.
- A center that's exactly on a side goes to the shape that has the points just short of it in r, or if the side runs along r, just short of it in q.
- Covering fails as `cell_at` does for the shape's first point that has no cell, even if that point's loop is too short to enclose anything. A shape with no points covers nothing, on any plane.
- Covering an outline fails if `cell_at` refuses one of its corners, as it does the outer corners of a cell at ±2^45. With sizes that are too small for rule 10, covering may give other cells, and doesn't fail for that.
- A region's cost never depends on the empty space between its cells. Covering a sliver costs only logarithms of its length.
