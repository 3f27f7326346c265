// Reads the tuplets' brackets on one staff, without looking at what they cover.
import ./rhythm { Ratio }
import ./staff { BracketText, Cell, Staff, among_lines, top_line }
import ./stems { Direction }

// `cell` has the '[', `right` is the column of the ']', and `side` is up if it's above the staff.
pub data Bracket { cell: Cell, right: Int, side: Direction, ratio: Ratio }

const filling = ascii_set(" -")

const bad_number =
  "a bracket's number is a digit from 2 to 9, or a ratio of two different ones, such as 5:3"

fn read_bracket(staff: Staff, typed: BracketText) -> Bracket {
  BracketText { cell, text, is_closed } = typed
  place = staff.place(cell)
  if 0 <= cell.position <= top_line { fail place.problem(among_lines) }
  if not is_closed { fail place.problem("this bracket isn't closed") }

  number = text[1..text.size - 1].trim_chars(filling)
  if number.is_empty() { fail place.problem("this bracket has no number") }
  if not number.all(symbol => symbol.is_digit() or symbol == ':') {
    fail place.problem("a bracket can only hold one number or ratio, between dashes or spaces")
  }

  ratio = Ratio.from_name(number.utf8_lossy()) else fail place.problem(bad_number)
  side: Direction = if cell.position > top_line { :up } else { :down }
  Bracket { cell, right: cell.column + text.size - 1, side, ratio }
}

// Returns them in the order that they begin, from left to right and then downward.
pub fn read_brackets(staff: Staff) -> List<Bracket> {
  claim if succeeds { result.sorted((a, b) => a.cell.column < b.cell.column) }

  staff.brackets.sorted_by(typed => typed.cell.column).map(typed => read_bracket(staff, typed))
}
