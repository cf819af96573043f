// Keeps many regions, and checks how much memory the program needed. The peak never falls, so the
// job that needs least comes first.
import hexgrid { Cell, Region, origin }
import unix { Process }

const megabyte = 1_000_000

// The program's peak in bytes, once it has kept 100 regions that should each have these cells.
fn peak_keeping(job: Str, cells: [Cell], make: fn() -> Region) -> Int {
  kept = List.filled_by(100, _ => make())
  :ok(_, _, peak) = Process.resource_usage() else panic("the peak can't be read")
  Console.print("{job}: {peak / megabyte} MB")
  if not kept.all(region => region.cells() == cells) { panic("the answer is wrong") }
  peak
}

fn main() {
  repeats = peak_keeping("7 cells of a million", List.filled_by(7, r => Cell(0, r)), () => {
    Region(List.filled_by(1_000_000, at => Cell(0, at % 7)))
  })

  if repeats >= 100 * megabyte { panic("small regions keep a large list's memory") }

  disc = Region(origin.disc(300))
  rest = disc.cells().filter(cell => cell != origin)
  if disc.count() != 270_901 or rest.size != 270_900 { panic("the answer is wrong") }
  discs = peak_keeping("discs", disc.cells(), () => Region(origin.disc(300)))
  differences = peak_keeping("differences", rest, () => disc.difference(Region([origin])))
  unions = peak_keeping("unions", disc.cells(), () => disc.union(disc))
  if max(differences, unions) > discs + discs / 10 { panic("results need more than discs do") }
}
