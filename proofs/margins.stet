// Why three straight walks make a disc, and why their strides can double.
part of hexgrid

spec fn is_reached(site: Site, runs: [Run], way: Direction, length: Int) -> Bool {
  any count in 0..length + 1 { is_in_runs(site.stepped(-count, way), runs) }
}

spec fn is_swept(start: [Run], runs: [Run], way: Direction, length: Int) -> Bool {
  every site: Site {
    is_in_runs(site, runs) == is_reached(site, start, way, length)
  }
}

spec fn has_walk(cells: [Cell], site: Site, way: Direction, length: Int) -> Bool {
  every count in 0..length + 1 { is_among(site.stepped(count, way), cells) }
}

spec fn is_trimmed(start: [Cell], cells: [Cell], way: Direction, length: Int) -> Bool {
  every site: Site { is_among(site, cells) == has_walk(start, site, way, length) }
}

proof fn no_steps(site: Site, way: Direction) { claim site.stepped(0, way) == site }

proof fn reached_in(count: Int, site: Site, runs: [Run], way: Direction, length: Int) {
  claim if 0 <= count <= length and is_in_runs(site.stepped(-count, way), runs) {
    is_reached(site, runs, way, length)
  }
}

proof fn walked_in(count: Int, cells: [Cell], site: Site, way: Direction, length: Int) {
  claim if 0 <= count <= length and has_walk(cells, site, way, length) {
    is_among(site.stepped(count, way), cells)
  }
}

proof fn reaches_add_up(site: Site, runs: [Run], way: Direction, reach: Int, stride: Int) {
  require reach >= 0 and 0 <= stride <= reach + 1

  spec back = site.stepped(-stride, way)

  claim is_reached(site, runs, way, reach + stride)
    == (is_reached(site, runs, way, reach) or is_reached(back, runs, way, reach))

  prove every count in 0..reach + stride + 1 {
    if is_in_runs(site.stepped(-count, way), runs) {
      is_reached(site, runs, way, reach) or is_reached(back, runs, way, reach)
    }
  } by {
    reached_in(count - stride, back, runs, way, reach)
  }

  prove every count in 0..reach + 1 {
    if is_in_runs(back.stepped(-count, way), runs) { is_reached(site, runs, way, reach + stride) }
  } by {
    reached_in(count + stride, site, runs, way, reach + stride)
  }
}

proof fn walks_add_up(cells: [Cell], site: Site, way: Direction, reach: Int, stride: Int) {
  require reach >= 0 and 0 <= stride <= reach + 1

  spec ahead = site.stepped(stride, way)

  claim has_walk(cells, site, way, reach + stride)
    == (has_walk(cells, site, way, reach) and has_walk(cells, ahead, way, reach))

  prove every count in 0..reach + stride + 1 {
    if has_walk(cells, site, way, reach) and has_walk(cells, ahead, way, reach) {
      is_among(site.stepped(count, way), cells)
    }
  }

  prove every count in 0..reach + 1 {
    if has_walk(cells, site, way, reach + stride) { is_among(ahead.stepped(count, way), cells) }
  } by {
    walked_in(count + stride, cells, site, way, reach + stride)
  }
}

// How far to go southwest to make this displacement. The walks east and northwest make up the rest.
spec fn south_west_part(q: Int, r: Int) -> Int { max(0, max(-q, r)) }

proof fn three_sweeps_make_discs(
  cell: Cell,
  cells: [Cell],
  walks: [Run],
  lines: [Run],
  rhombuses: [Run],
  discs: [Run],
  radius: Int,
) {
  require radius >= 0 and walks.size == cells.size
  require every i in 0..cells.size {
    walks[i].q == cells[i].q
      and walks[i].first_r == cells[i].r - radius
      and walks[i].last_r == cells[i].r
  }

  require every site: Site { is_in_runs(site, lines) == is_in_runs(site, walks) }
  require is_swept(lines, rhombuses, :south_west, radius)
    and is_swept(rhombuses, discs, :east, radius)

  claim is_in_runs(cell.site(), discs)
    == any member in cells { steps_between(member, cell) <= radius }

  prove every i in 0..cells.size {
    if steps_between(cells[i], cell) <= radius { is_in_runs(cell.site(), discs) }
  } by {
    south_west = south_west_part(cell.q - cells[i].q, cell.r - cells[i].r)
    east = cell.q - cells[i].q + south_west
    turn = cell.site().stepped(-east, :east)
    prove is_in_runs(turn.stepped(-south_west, :south_west), walks)
  }
}

proof fn three_trims_test_discs(
  center: Site,
  cells: [Cell],
  lines: [Cell],
  rhombuses: [Cell],
  discs: [Cell],
  radius: Int,
) {
  require radius >= 0 and is_trimmed(cells, lines, :north_west, radius)
  require is_trimmed(lines, rhombuses, :south_west, radius)
    and is_trimmed(rhombuses, discs, :east, radius)

  claim is_among(center, discs) == has_disc(cells, center, radius)

  if is_among(center, discs) {
    prove every site: Site {
      if steps(site.q - center.q, site.r - center.r) <= radius { is_among(site, cells) }
    } by {
      south_west = south_west_part(site.q - center.q, site.r - center.r)
      east = site.q - center.q + south_west
      turn = center.stepped(east, :east)
      walked_in(
        south_west - site.r + center.r,
        cells,
        turn.stepped(south_west, :south_west),
        :north_west,
        radius,
      )
    }
  }
}
