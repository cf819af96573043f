// Growing and shrinking a region.
//
// A disc is the sum of three straight walks of its radius, a third of a circle apart. So both take
// the region along each walk in turn, with strides that double.
part of hexgrid

// The cells of one q whose r is from `first` to `last`. Growing a thin region makes many times as
// many cells, but hardly any more runs.
data Run { q: Int, first: Int, last: Int } where first <= last

// Every cell that's within `radius` of one of this region's.
pub fn Region.grown(self, radius: Radius) -> Region {
  runs = joined(@members.map(cell => Run { q: cell.q, first: cell.r - radius, last: cell.r }))
  region_of(swept(swept(runs, :south_west, radius), :east, radius))
}

// The cells whose whole disc of this radius is in the region.
pub fn Region.shrunk(self, radius: Radius) -> Region {
  @trimmed(:north_west, radius).trimmed(:south_west, radius).trimmed(:east, radius)
}

// The cells that are from 0 to `length` steps this way from one in the runs.
fn swept(start: [Run], way: Direction, length: Radius) -> List<Run> {
  var runs = copy start, reach = 0
  while reach < length {
    stride = min(reach + 1, length - reach)
    runs = joined(runs + runs.map(run => run.plus(way.vector().scaled(stride))))
    reach += stride
  }

  runs
}

// The cells from which `length` steps this way all stay in the region.
fn Region.trimmed(self, way: Direction, length: Radius) -> Region {
  var region = self, reach = 0
  while reach < length {
    stride = min(reach + 1, length - reach)
    region = region.intersection(region.minus(way.vector().scaled(stride)))
    reach += stride
  }

  region
}

fn Run.plus(self, vector: Vector) -> Run {
  Run { q: @q + vector.q, first: @first + vector.r, last: @last + vector.r }
}

// The same cells, with the runs that overlap made into one.
fn joined(runs: [Run]) -> List<Run> {
  var done = List<Run>()
  for run in runs.sorted_by(run => (run.q, run.first)) {
    if done.last() is some(open) and open.q == run.q and open.first <= run.first <= open.last {
      done[done.size - 1] = Run { ..open, last: max(open.last, run.last) }
    } else {
      done.push(run)
    }
  }

  done
}

fn region_of(runs: [Run]) -> Region {
  var cells = List<Cell>()
  for run in runs {
    for r in run.first..=run.last { cells.push(Cell(run.q, r)) }
  }

  Region(cells)
}
