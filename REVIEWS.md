# Reviews

## 2027-01-07, at 5a884be
One bug, about memory. No call gave a wrong cell, edge or corner within the limits that README.md gives.

### Bug: a region keeps the memory of the repeats that it was made from
Input, in a `stet build`:

```stet
var kept = List<Region>()
for _ in 0..100 { kept.push(Region(List.filled_by(1_000_000, k => Cell(0, k % 7)))) }
```

- **The right answer:** about 16 MB at the peak, for the one list that's in hand. README.md says "A region takes 16 bytes a cell", and these regions have 700 cells in all, which is 11 KB.
- **What it did:** it peaked at 1,545 MB. Each region of 7 cells holds 16 MB for as long as it lives. With the repeats removed first, by `Set.of(cells).keys()`, the same regions peak at 15 MB.
- **Who'd meet it:** a density plot that keeps the occupied cells of each frame. 100 frames of a million points, rounded by `cell_at` into 52 cells each, also peak at 1,545 MB.
- `union` does it too, where its regions overlap. 100 unions of `Region(origin.disc(300))` with itself peak at 846 MB, and 100 of that disc at 420 MB.

### Gaps for the owner to decide
README.md or NOTES.md names or implies each of these.
1. **Tiles that don't meet corner to corner can lose or share cells, with no warning.** On `Plane(:pointy_top, 10.0)`, let a, m and b be the centers of (0, -5), (0, 3) and (0, 5), and let l and r be the points (-100, 0) and (100, 0). The triangles a-b-l, a-r-m and m-r-b all miss (0, 1), (0, 2) and (0, 3), though a-r-b-l covers them. With m at the center of (0, -3), four cells are counted twice. Districts drawn between cells' centers could meet like this. Is "corner to corner" enough of a warning?
2. **Where floats are coarse, covering an outline gives a wrong region, and doesn't fail.** On `Plane(:pointy_top, 140.0, Point(1.8e18, 0.0))`, `cell_at` takes the origin's center back to the origin, but covering the origin's `outline` doesn't give that one cell. It was right at size 150. Rule 10 in NOTES.md leaves out floats that can't tell cells apart, but the only sign of those that it names is that `cell_at` refuses a corner, and here it refuses none. Should `cover` fail there?
3. **Very long slivers take far more than the "seconds at most" that the regions ticket asked for.** A star of 10,000 points that covers a million cells took 4 s with spikes about 10^5 cells long, 15 s at 10^7 and 88 s at 10^13. README.md says about a minute. No likely map has such a shape.
4. **Turns that land between cells fail.** They do so just as the open question in NOTES.md says, which still needs an answer.

### What was tried
All of it was from a separate program that added the package with `stet add`. These matched exact models written in Python:
- 6,000 shapes for `cover`, with sides through centers, slivers and crossings, on stretched, reversed, tiny and huge planes, near the origin and near ±2^45.
- 1,500 regions, near the origin and at ±2^60, for pieces, borders, outlines (with their order and starts), growing and shrinking.
- 20,000 turns of regions about corners and edges, out to ±2^60, and with turns at the ends of Int's range.
- 4,000 points for `cell_at`, out to 2^44. The worst was a thousandth of a cell outside the one that it got.

Values work as keys, and read back from JSON and bytes, also at the ends of Int's range. A saved region that's cut short is refused. Regions of a million cells (a disc, lines, rings, noise, many holes and scattered cells) kept to README.md's times. Combs, spirals, scribbles, retraced loops and far-apart islands of up to 10,000 points were each covered in under a second.

## 2027-01-07, at a12e310
No new bug. The code hasn't changed since the review above, so its bug and its four gaps are still open.

### A gap for the owner to decide
**A shape's area doesn't limit how many cells it covers.** README.md leaves it to the caller to limit `cover`, but doesn't say what to measure. On `Plane(:pointy_top, 1.0)`, the triangle (0, 0), (1e8, 0), (0, -1e-9) has a fiftieth of a cell's area. It covers 57,735,026 cells, in 6 s and 2.2 GB, because one side runs along a row of centers. That's the right answer by NOTES.md, and with +1e-9 it covers none. But a server that limits uploaded shapes by their area would let it through. Should README.md say to limit the bounding box?

### What was tried
The callers were separate programs that added the package with `stet add`.
- **Answers.** These matched exact models written in Python:
  - 5,675 shapes for `cover`, and their points for `cell_at`, on random planes with sizes from the least float to the greatest, and origins up to 2^54 cells from zero. 2,015 were refused, each for the right reason. The worst point was under a hundredth of a cell outside the one that it got.
  - 5,000 cases each of `toward`, `divide` and the four layouts, out to ±2^60 and `max_radius`. 591 of the steps were ties, and each went as NOTES.md says.
- **Tiles.** 180,000 triangles between centers and corners, on a plane in degrees of longitude and latitude, shared out 809,772 cells with none twice and none missed.
- **Other targets.** Those Python cases, with rotations, reflections, spirals and 500 regions, print the same bytes from `stet build`, `stet run` and `stet run --js`. The tests that can run as Wasm pass there. `stet run --js` took 12 s to outline a disc of a million cells, and 20 s for a line.
- **Shipping.** `stet release` passes, and so do `stet prove deps` and README.md's three examples in a caller. Regions and outlines work as constants.
- **Saving.** Planes, outlines, maps and sets with edges, corners, clusters or regions as keys, and a region of a million cells all read back from JSON and bytes. Of 8,790 copies of a save with one byte overwritten, none read back as an invalid value.
- **Time.** Outlining cells that are 2 to 2^42 apart takes about the same time at each spacing. Outlines of 4 to 6 million points cover back to their regions in 3 to 5 s. Growing by 600 and shrinking by `max_radius` each take under a second. The slowest shape was a slanted scribble of 10,000 points, a few cells wide, which took 9 s for a million cells.
- **Memory.** Small results of `intersection`, `difference` and `shrunk` don't keep the memory of the large regions that they came from. `outlines` peaks at 90 to 125 bytes for each edge of the border, about as README.md says.
