// Finds the staves in a text, and keeps track of which of their characters have been read.
import ./lines { is_comment }
import ./problem { Place }
import ./settings { is_setting }

// Positions count up from the bottom line. The even ones are lines, and the odd ones are spaces.
pub const top_line = 8
pub const middle_line = 4

pub data Cell { position: Int, column: Int }

pub fn Cell.up(self, rows: Int) -> Cell { Cell { ..self, position: @position + rows } }
pub fn Cell.right(self, columns: Int) -> Cell { Cell { ..self, column: @column + columns } }

// The text from a '[' in `cell` to its ']', or to the end of the row if it isn't closed.
pub data BracketText { cell: Cell, text: List<u8>, is_closed: Bool }

// The five lines and four spaces, with the rows above and below that belong to them.
pub type Staff {
  rows: List<List<u8>>,
  pub readonly brackets: List<BracketText>,  // These have been lifted out of the rows.
  read_cells: Set<Cell> = Set(),
  first_line: Int,  // The number of the first row's line in the file.
  highest: Int,     // The first row's position.
}

// Returns the character in a cell, which is a space beyond the text.
pub fn Staff.at(self, cell: Cell) -> u8 {
  row = @rows.get(@highest - cell.position) else return ' '
  row.get(cell.column) else ' '
}

pub fn Staff.place(self, cell: Cell) -> Place {
  Place { line: @first_line + @highest - cell.position, column: cell.column + 1 }
}

pub fn Staff.mark_read(edit self, cell: Cell) { @read_cells.add(cell) }

pub fn Staff.is_read(self, cell: Cell) -> Bool { @read_cells.has(cell) }

// Returns the unread cells that hold one of `symbols`, from left to right and then downward.
pub fn Staff.unread(self, symbols: fn(u8) -> Bool) -> List<Cell> {
  claim result.sorted((a, b) => a.column < b.column)

  var cells = List<Cell>()
  for index, row in @rows {
    for column, symbol in row {
      cell = Cell { position: @highest - index, column }
      if symbols(symbol) and not @is_read(cell) { cells.push(cell) }
    }
  }

  cells.sort_by_int(cell => cell.column)
  cells
}

const five_lines =
  "a staff is five lines of dashes from the left margin, with a row between each two"

pub const among_lines = "a bracket has to be above the top line or below the bottom one"

fn start_of(index: Int) -> Place { Place { line: index + 1, column: 1 } }

fn starts_at_margin(line: Str) -> Bool { line.starts_with("-") or line.starts_with("|") }

fn is_line(row: Str) -> Bool { starts_at_margin(row) and row.has('-') }

// Says that a row begins with a bracket, and has dashes beyond its last ']'.
fn is_line_under_bracket(row: Str) -> Bool {
  row.starts_with("[") and (row.cut_last(']').1 else row).has('-')
}

fn is_empty_row(line: Str) -> Bool { line.is_blank() or is_comment(line) }

// A bracket among the lines is refused later, with a better message.
fn has_line_dash(row: Str) -> Bool { row.cut('[').0.has('-') }

// A missing or extra row would change every pitch beyond it, so lines and spaces have to alternate.
fn check_five_lines(lines: [Str], top: Int) {
  for offset in 0..=top_line {
    row = lines.get(top + offset) else fail start_of(top).problem(five_lines)
    fits = if offset % 2 == 0 { is_line(row) } else { not has_line_dash(row) }
    if fits { continue }
    why = if is_line_under_bracket(row) { among_lines } else { five_lines }
    fail start_of(top + offset).problem(why)
  }
}

// A bracket may begin at the margin above a staff, even on a ledger line. So it takes two of these
// three signs to show that it's over a top line, and no valid text has either of the last two.
fn hides_top_line(lines: [Str], index: Int) -> Bool {
  if not lines[index].starts_with("[") { return false }
  var end = index + 2
  while lines.get(end) is some(row) and is_line(row) { end += 2 }

  // Staves that are one row apart make a single run of lines, and another bracket may hide its
  // last.
  lines_below = (end - index) / 2 - 1
  lacks_a_line = lines_below % 5 == 4 and not is_line_under_bracket(lines.get(end) else "")
  is_above_space = lines.get(index + 1) is some(row) and row.starts_with("|") and not row.has('-')
  [is_line_under_bracket(lines[index]), lacks_a_line, is_above_space].count(sign => sign) >= 2
}

// Leaves spaces behind, so that nothing in a bracket is taken for a ledger line or another mark.
fn lift_brackets(edit row: [u8], position: Int) -> List<BracketText> {
  var lifted = List<BracketText>(), end = 0
  while row[end..].find('[') is some(offset) {
    column = end + offset
    (inside, after) = row[column + 1..].cut(']')
    is_closed = after is not none and not inside.has('[')
    end = if is_closed { column + inside.size + 2 } else { row.size }
    lifted.push(BracketText { cell: Cell { position, column }, text: row[column..end], is_closed })
    for edit symbol in row[column..end] { symbol = ' ' }
  }

  lifted
}

fn check_row(row: [u8], position: Int, start: Place) {
  if row.find_where(byte => byte is not ' '..='~') is some(index) {
    place = Place { ..start, column: index + 1 }
    fail place.problem("a staff can't hold a tab, or anything else but printable ASCII")
  }

  if position % 2 != 0 and row.find('-') is some(index) {
    fail Place { ..start, column: index + 1 }.problem("this ledger line is on a space's row")
  }
}

// A comment between two rows may or may not be meant as a row, and either guess could change
// pitches.
fn check_comments(lines: [Str], from: Int, to: Int) {
  var has_begun = false, comment: Int? = none
  for index in from..to {
    if has_begun and is_comment(lines[index]) { comment = comment else index }
    if is_empty_row(lines[index]) { continue }
    if comment is some(at) {
      fail start_of(at)
        .problem("a comment can't be among a staff's rows: put it above or below them")
    }

    has_begun = true
  }
}

// Makes a staff of `lines[from..to]`, whose top line is `lines[top]`.
fn cut_staff(lines: [Str], from: Int, top: Int, to: Int) -> Staff {
  check_comments(lines, from, to)
  var rows = List<List<u8>>(), brackets = List<BracketText>()
  for index in from..to {
    line: Str = if is_empty_row(lines[index]) { "" } else { lines[index] }
    if is_setting(line) {
      fail start_of(index).problem("settings go above the first staff")
    }

    position = top_line + top - index
    var row = copy line.bytes
    brackets.append(lift_brackets(edit row, position))
    check_row(row, position, start_of(index))
    rows.push(row)
  }

  Staff { rows, brackets, first_line: from + 1, highest: top_line + top - from }
}

data Gap { blanks: Int = 0, comments: Int = 0 }

Gap is Ordered

// The rows from `from` to `to` lie between two staves, which divide them at the widest blank gap.
// Comments only settle a draw, so that adding one can't move a note to the other staff.
// Returns the first row that belongs to the second staff.
fn dividing_row(lines: [Str], from: Int, to: Int) -> Int {
  var widest = Gap {}, gap = Gap {}, row: Int? = none
  for index in from..to {
    if lines[index].is_blank() {
      gap.blanks += 1
    } else if is_comment(lines[index]) {
      gap.comments += 1
    } else {
      gap = Gap {}
    }

    if gap == widest { row = none }
    if gap > widest {
      widest = gap
      row = index + 1
    }
  }

  row else fail start_of(to).problem("can't tell where this staff begins: widen the gap above it")
}

// Returns the staves in `lines[first_row..]`. Every one of those lines belongs to one of them.
pub fn find_staves(lines: [Str], first_row: Int) -> List<Staff> {
  var tops = List<Int>(), index = first_row
  while index < lines.size {
    if hides_top_line(lines, index) { fail start_of(index).problem(among_lines) }
    if starts_at_margin(lines[index]) {
      check_five_lines(lines, index)
      tops.push(index)
      index += top_line
    }

    index += 1
  }

  if tops.is_empty() {
    fail start_of(first_row).problem("there's no staff: {five_lines}")
  }

  var staves = List<Staff>(), from = first_row
  for number, top in tops {
    to = if tops.get(number + 1) is some(next) {
      dividing_row(lines, top + top_line + 1, next)
    } else {
      lines.size
    }

    staves.push(cut_staff(lines, from, top, to))
    from = to
  }

  staves
}
