// Laws of regions.
part of proved

pub proof fn regions_with_the_same_cells_are_equal(a: Region, b: Region) {
  require every cell: Cell { a.has(cell) == b.has(cell) }

  claim a == b

  same_members_sorted(a.cells(), b.cells(), (first, second) => first < second)
}
