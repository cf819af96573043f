// Rows and columns, for rectangular boards, arrays and map files.
part of hexgrid

// Which rows are shifted half a cell to the right, or which columns half a cell down. Hexagons with
// pointed tops have shifted rows, and those with flat tops have shifted columns.
pub type Layout = odd_rows | even_rows | odd_columns | even_columns

// Rows count downward and columns to the right. The origin is at row 0 and column 0.
pub data RowColumn { row: Int, column: Int }

pub fn Layout.row_column(self, cell: Cell) -> RowColumn {
  claim is_laid_at(self, cell, result.row, result.column)

  match self {
    :odd_rows | :even_rows => RowColumn { row: cell.r, column: cell.q + @drift(cell.r) }
    :odd_columns | :even_columns => RowColumn { row: cell.r + @drift(cell.q), column: cell.q }
  }
}

pub fn Layout.cell(self, row: Int, column: Int) -> Cell {
  claim is_laid_at(self, result, row, column)

  match self {
    :odd_rows | :even_rows => Cell(column - @drift(row), row)
    :odd_columns | :even_columns => Cell(column, row - @drift(column))
  }
}

// The cells of a rectangular board in reading order, starting from the origin.
pub fn Layout.rectangle(self, rows: Size, columns: Size) -> List<Cell> {
  claim result.size == rows * columns
  claim every index, cell in result { is_laid_at(self, cell, index / columns, index % columns) }

  List.filled_by(rows * columns, index => @cell(index / columns, index % columns))
}

// The axes slant, so they drift from the layout by one cell in every two rows or columns.
fn Layout.drift(self, line: Int) -> Int {
  match self {
    :odd_rows | :odd_columns => line.floor_div(2)
    :even_rows | :even_columns => line.ceil_div(2)
  }
}

// Whether a layout draws a cell at this row and column, for claims. It measures along a row or a
// column in half cells. Line 0 stays at the origin, so shifting the even lines moves the odd ones
// back.
pub spec fn is_laid_at(layout: Layout, cell: Cell, row: Int, column: Int) -> Bool {
  Cell { q, r } = cell
  match layout {
    :odd_rows => r == row and 2 * q + r == 2 * column + row.floor_mod(2)
    :even_rows => r == row and 2 * q + r == 2 * column - row.floor_mod(2)
    :odd_columns => q == column and 2 * r + q == 2 * row + column.floor_mod(2)
    :even_columns => q == column and 2 * r + q == 2 * row - column.floor_mod(2)
  }
}
