// This is a module because test/million.stet uses it too, and a script can't import a .tests file.
import hexgrid { Region }

// How many corners each loop of each outline has.
pub fn loop_sizes(region: Region) -> List<List<Int>> {
  region.outlines().map(outline => outline.loops().map(corners => corners.size))
}
