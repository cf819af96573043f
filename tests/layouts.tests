import hexgrid { Cell, Layout, RowColumn, origin }

expect Layout.odd_rows.row_column(Cell(2, 3)) == RowColumn { row: 3, column: 3 }
expect Layout.even_rows.row_column(Cell(2, 3)) == RowColumn { row: 3, column: 4 }
expect Layout.odd_columns.row_column(Cell(3, 1)) == RowColumn { row: 2, column: 3 }
expect Layout.even_columns.row_column(Cell(3, 1)) == RowColumn { row: 3, column: 3 }

// Row -1 and column -1 are odd too.
expect Layout.odd_rows.cell(row: -1, column: 0) == origin.neighbor(:north_east)
expect Layout.even_rows.cell(row: -1, column: 0) == origin.neighbor(:north_west)
expect Layout.odd_columns.cell(row: 0, column: -1) == Cell(-1, 1)
expect Layout.even_columns.cell(row: 0, column: -1) == Cell(-1, 0)

test "a rectangle is in reading order" {
  expected = [Cell(0, 0), Cell(1, 0), Cell(0, 1), Cell(1, 1), Cell(-1, 2), Cell(0, 2)]
  expect Layout.odd_rows.rectangle(rows: 3, columns: 2) == expected
  expect Layout.odd_rows.rectangle(rows: 3, columns: 0).is_empty()
}

test "a rectangle follows its own layout" {
  layout = each(Layout.all)
  (rows, columns) = each((0, 3), (1, 1), (4, 5), (3, 1001), (1001, 3))
  var expected = List<RowColumn>()
  for row in 0..rows {
    for column in 0..columns { expected.push(RowColumn { row, column }) }
  }

  expect layout.rectangle(rows, columns).map(cell => layout.row_column(cell)) == expected
}
