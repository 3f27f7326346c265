// Lifts the tuplets' brackets out of a staff's rows and reads them, without looking at what they
// cover.
import ./problem { Place, Problem }
import ./rhythm { Ratio }
import ./staff { Cell, Staff, top_line }
import ./stems { Direction }

// The text from a '[' in `cell` to its ']', or to the end of the row if it isn't closed.
pub data BracketText { cell: Cell, text: List<u8>, is_closed: Bool }

// `cell` has the '[', `right` is the column of the ']', and `side` is up if it's above the staff.
pub data Bracket { cell: Cell, right: Int, side: Direction, ratio: Ratio }

pub fn before_brackets(row: Str) -> Str { row.cut('[').0 }

// Says that a row begins with a bracket, and has dashes beyond its last ']'.
pub fn is_line_under_bracket(row: Str) -> Bool {
  row.starts_with("[") and (row.cut_last(']').1 else row).has('-')
}

// Leaves spaces behind, so that nothing in a bracket is taken for a ledger line or another mark.
pub fn lift_brackets(edit row: [u8], position: Int) -> List<BracketText> {
  var lifted = List<BracketText>(), end = 0
  while row[end..].find('[') is some(offset) {
    column = end + offset
    (inside, after) = row[column + 1..].cut(']')
    is_closed = after is not none and not inside.has('[')
    end = if is_closed { column + inside.size + 2 } else { row.size }
    lifted.push(BracketText { cell: Cell { position, column }, text: row[column..end], is_closed })
    for edit symbol in row[column..end] { symbol = ' ' }
  }

  lifted
}

pub fn misplaced_bracket(place: Place) -> Problem {
  place.problem("a bracket has to be above the top line or below the bottom one")
}

const filling = ascii_set(" -")

const bad_number =
  "a bracket's number is a digit from 2 to 9, or a ratio of two different ones, such as 5:3"

fn read_bracket(staff: Staff, typed: BracketText) -> Bracket {
  BracketText { cell, text, is_closed } = typed
  place = staff.place(cell)
  if 0 <= cell.position <= top_line { fail misplaced_bracket(place) }
  if not is_closed { fail place.problem("this bracket isn't closed") }

  number = text[1..text.size - 1].trim_chars(filling)
  if number.is_empty() { fail place.problem("this bracket has no number") }
  if not number.all(symbol => symbol.is_digit() or symbol == ':') {
    fail place.problem("a bracket can only hold one number or ratio, between dashes or spaces")
  }

  ratio = Ratio.from_name(number.utf8_lossy()) else fail place.problem(bad_number)
  side: Direction = if cell.position > top_line { :up } else { :down }
  Bracket { cell, right: cell.column + text.size - 1, side, ratio }
}

// Returns them in the order that they begin, from left to right and then downward.
pub fn read_brackets(staff: Staff, lifted: [BracketText]) -> List<Bracket> {
  claim if succeeds { result.sorted((a, b) => a.cell.column < b.cell.column) }

  lifted.sorted_by(typed => typed.cell.column).map(typed => read_bracket(staff, typed))
}
