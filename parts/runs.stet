// Many cells, written as stretches of columns. Growing and covering both work in these, and only
// list the cells at the end.
part of hexgrid

// The cells of one q whose r is from `first_r` to `last_r`.
data Run { q: Int, first_r: Int, last_r: Int } where first_r <= last_r

// The runs, each moved by `stride` steps this way.
fn moved(runs: [Run], way: Direction, stride: Int) -> List<Run> {
  claim every site: Site {
    is_in_runs(site, result) == is_in_runs(site.stepped(-stride, way), runs)
  }

  Vector { q, r } = way.vector().scaled(stride)
  runs.map(run => Run { q: run.q + q, first_r: run.first_r + r, last_r: run.last_r + r })
}

// The same cells, with the runs that overlap made into one.
fn joined(runs: [Run]) -> List<Run> {
  claim every site: Site { is_in_runs(site, result) == is_in_runs(site, runs) }

  var done = List<Run>()
  sorted = runs.sorted_by(run => (run.q, run.first_r))
  for at, run in sorted {
    invariant every site: Site { is_in_runs(site, done) == is_in_runs(site, sorted[..at]) }

    if done.last() is some(open)
        and open.q == run.q
        and open.first_r <= run.first_r <= open.last_r {
      done[done.size - 1] = Run { ..open, last_r: max(open.last_r, run.last_r) }
    } else {
      done.push(run)
    }
  }

  done
}

// The region of the runs' cells. The runs may be in any order, and may overlap.
fn Region.of_runs(runs: [Run]) -> Region {
  claim every cell: Cell { result.has(cell) == is_in_runs(cell.site(), runs) }

  // Runs that don't overlap fill this exactly. A list that had to be copied would double the peak.
  capacity = runs.sum(run => run.last_r - run.first_r + 1)
  var cells = List<Cell>()
  cells.reserve_exact(capacity)
  for at, run in runs {
    invariant every cell: Cell { cells.has(cell) == is_in_runs(cell.site(), runs[..at]) }

    cells.append(run.cells())
  }

  Region.of_ascending(ascending(cells), capacity)
}

fn Run.cells(self) -> List<Cell> {
  claim every cell: Cell {
    result.has(cell) == (cell.q == @q and @first_r <= cell.r <= @last_r)
  }

  List.filled_by(@last_r - @first_r + 1, at => Cell(@q, @first_r + at))
}

// Whether one of the runs has this site, for claims.
spec fn is_in_runs(site: Site, runs: [Run]) -> Bool {
  any run in runs { run.q == site.q and run.first_r <= site.r <= run.last_r }
}
