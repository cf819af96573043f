# Notes

## Open questions
- SPEC.md doesn't say how large the grid is. A coordinate is any Int, and arithmetic that overflows panics, as an Int's does. Nothing wraps or clamps. Beyond ±2^60, calls such as `s`, `rotated` and `reflected` may panic on the way to an answer that would fit. Should they compute in 128 bits instead?
- Should a list that's too large for memory be a failure that the caller can catch? Today `origin.disc(1_000_000)` is a valid call, and stops its task for lack of memory.
- Should `center`, `corner` and `outline` fail where a float can't hold the answer, as `cell_at` does? Today they return a float anyway. With cells of size 100 and an origin at x = 1.8e18, the center of `Cell(2, 0)` falls in `Cell(1, 0)`. An origin that isn't finite gives points that aren't.
- Hexagons of one radius tile the grid in two ways, which mirror each other, and SPEC.md doesn't choose. The package has only the one in which the cluster east of the origin's is centered on `Cell(2 * radius + 1, -radius)`.

## Rules that must always hold
1. Rotating or reflecting two cells never changes how far apart they are.
2. An edge or a corner is the same value whichever of its cells I ask, and two different ones never share a value.
3. Each cell is in exactly one cluster, and its cluster and place give me the cell back.
4. A cell's row and column give me the same cell back, and every row and column is some cell's.
5. A point rounds to the cell that it's in, or is refused. It never gets a far-off cell.
6. A line joins its ends in the fewest steps with no gaps, and has the same cells from either end.
7. A ring has every cell at its distance, once, and no others. A disc or a cluster has every cell within its radius, once, and no others.

## Other rules
- Where a line passes midway between two cells, it takes the one with the greater q, or if those are equal the greater r. So a rotated or reflected line may differ at such a tie.
- A point on a border, or within a float's rounding error of one, rounds to one of the cells that touch there. That error grows with the distance from the origin, to about a hundredth of a cell at ±2^45.
- The limit of ±2^45 applies to a point's q and r before they're rounded. So the outer part of a cell at the limit is refused.
- Neighbors, edges and rings start in the east and run clockwise, and corners start in the southeast. A disc is its rings, from the center outward.
- An edge lists the cell that it's named after first, and its corners clockwise around that cell. A corner's neighbors are in the order of its edges.
- Cells and vectors sort by q, and then by r.
- A ring of radius 0 is its center, and a cluster of radius 0 is one cell.
- In every layout the origin is at row 0 and column 0, and rows and columns may be negative.
