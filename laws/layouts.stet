// Laws of rows and columns.
part of proved

pub proof fn every_row_and_column_has_its_own_cell(layout: Layout, row: Int, column: Int) {
  claim layout.row_column(layout.cell(row, column)) == RowColumn { row, column }
}

pub proof fn a_row_and_column_give_the_cell_back(layout: Layout, cell: Cell) {
  spec at = layout.row_column(cell)

  claim layout.cell(at.row, at.column) == cell
}
