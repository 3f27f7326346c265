// One staff as a grid of cells, which keeps track of those that have been read.
import ./problem { Place }

// Positions count up from the bottom line. The even ones are lines, and the odd ones are spaces.
pub const top_line = 8
pub const middle_line = 4

pub data Cell { position: Int, column: Int }

pub fn Cell.up(self, rows: Int) -> Cell { Cell { ..self, position: @position + rows } }
pub fn Cell.right(self, columns: Int) -> Cell { Cell { ..self, column: @column + columns } }

// The five lines and four spaces, with the rows above and below that belong to them.
pub type Staff {
  rows: List<List<u8>>,
  read_cells: Set<Cell> = Set(),
  first_line: Int,  // The number of the first row's line in the file.
  highest: Int,     // The first row's position.
}

pub fn Staff.new(take rows: List<List<u8>>, first_line: Int, highest: Int) -> Staff {
  Staff { rows, first_line, highest }
}

// Returns the character in a cell, which is a space beyond the text.
pub fn Staff.at(self, cell: Cell) -> u8 {
  row = @rows.get(@highest - cell.position) else return ' '
  row.get(cell.column) else ' '
}

pub fn Staff.place(self, cell: Cell) -> Place {
  Place { line: @first_line + @highest - cell.position, column: cell.column + 1 }
}

pub fn Staff.mark_read(edit self, cell: Cell) { @read_cells.add(cell) }

pub fn Staff.is_read(self, cell: Cell) -> Bool { @read_cells.has(cell) }

// Returns the unread cells that hold one of `symbols`, from left to right and then downward.
pub fn Staff.unread(self, symbols: fn(u8) -> Bool) -> List<Cell> {
  claim result.sorted((a, b) => a.column < b.column)

  var cells = List<Cell>()
  for index, row in @rows {
    for column, symbol in row {
      cell = Cell { position: @highest - index, column }
      if symbols(symbol) and not @is_read(cell) { cells.push(cell) }
    }
  }

  cells.sort_by_int(cell => cell.column)
  cells
}
