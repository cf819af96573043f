// Growing and shrinking a region.
//
// A disc is the sum of three straight walks of its radius, a third of a circle apart. So both take
// the region along each walk in turn, with strides that double.
//
// Growing works in runs, because a thin region grows to many times as many cells, but hardly any
// more runs. Shrinking never has more cells than it started with, so it just intersects regions.
part of hexgrid

// Every cell that's within `radius` of one of this region's.
pub fn Region.grown(self, radius: Radius) -> Region {
  claim every cell: Cell {
    result.has(cell) == any member in @cells() { steps_between(member, cell) <= radius }
  }

  // The walk northwest stays in one column, so it needs no strides: a cell's whole walk is a run.
  walks = @members.map(cell => Run { q: cell.q, first_r: cell.r - radius, last_r: cell.r })
  lines = joined(walks)
  rhombuses = swept(lines, :south_west, radius)
  discs = swept(rhombuses, :east, radius)
  prove every cell: Cell {
    is_in_runs(cell.site(), discs)
      == any member in @members { steps_between(member, cell) <= radius }
  } by {
    three_sweeps_make_discs(cell, @members, walks, lines, rhombuses, discs, radius)
  }

  Region.of_runs(discs)
}

// The cells whose whole disc of this radius is in the region.
pub fn Region.shrunk(self, radius: Radius) -> Region {
  claim every cell: Cell { result.has(cell) == has_disc(@cells(), cell.site(), radius) }

  lines = @trimmed(:north_west, radius)
  rhombuses = lines.trimmed(:south_west, radius)
  discs = rhombuses.trimmed(:east, radius)
  prove every cell: Cell {
    is_among(cell.site(), discs.members) == has_disc(@members, cell.site(), radius)
  } by {
    three_trims_test_discs(
      cell.site(),
      @members,
      lines.members,
      rhombuses.members,
      discs.members,
      radius,
    )
  }

  discs
}

// The cells that are from 0 to `length` steps this way from one in the runs.
fn swept(start: [Run], way: Direction, length: Radius) -> List<Run> {
  claim is_swept(start, result, way, length)

  var runs = copy start, reach = 0
  while reach < length {
    stride = min(reach + 1, length - reach)
    runs = joined(runs + moved(runs, way, stride))
    prove every site: Site {
      is_in_runs(site, runs) == is_reached(site, start, way, reach + stride)
    } by {
      reaches_add_up(site, start, way, reach, stride)
    }

    reach += stride
  }

  runs
}

// The cells from which `length` steps this way all stay in the region.
fn Region.trimmed(self, way: Direction, length: Radius) -> Region {
  claim is_trimmed(@members, result.members, way, length)

  var region = self, reach = 0
  prove every site: Site { is_among(site, @members) == has_walk(@members, site, way, 0) } by {
    no_steps(site, way)
  }

  while reach < length {
    invariant 0 <= reach <= length and is_trimmed(@members, region.members, way, reach)

    stride = min(reach + 1, length - reach)
    spec before = region
    behind = region.minus(way.vector().scaled(stride))
    region = region.intersection(behind)
    prove every site: Site {
      is_among(site, behind.members) == is_among(site.stepped(stride, way), before.members)
    }

    prove every site: Site {
      is_among(site, region.members)
        == (is_among(site, before.members) and is_among(site, behind.members))
    }

    prove every site: Site {
      is_among(site, region.members) == has_walk(@members, site, way, reach + stride)
    } by {
      walks_add_up(@members, site, way, reach, stride)
    }

    reach += stride
  }

  region
}

// Whether the cells include all that are within `radius` of the center.
pub spec fn has_disc(cells: [Cell], center: Site, radius: Int) -> Bool {
  every site: Site {
    if steps(site.q - center.q, site.r - center.r) <= radius { is_among(site, cells) }
  }
}
