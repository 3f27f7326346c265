// Finds where each staff's five lines are in a text.
import ./brackets { before_brackets, is_line_under_bracket, misplaced_bracket }
import ./lines { line_start }
import ./staff { top_line }

pub const five_lines =
  "a staff is five lines of dashes from the left margin, with a row between each two"

fn starts_at_margin(line: Str) -> Bool { line.starts_with("-") or line.starts_with("|") }

fn is_line(row: Str) -> Bool { starts_at_margin(row) and row.has('-') }

// A bracket on a space's row is refused when it's read, with a better message.
fn is_space(row: Str) -> Bool { not before_brackets(row).has('-') }

// A missing or extra row would change every pitch beyond it, so lines and spaces have to alternate.
fn check_five_lines(lines: [Str], top: Int) {
  for offset in 0..=top_line {
    row = lines.get(top + offset) else fail line_start(top).problem(five_lines)
    fits = if offset % 2 == 0 { is_line(row) } else { is_space(row) }
    if fits { continue }
    place = line_start(top + offset)
    fail if is_line_under_bracket(row) {
      misplaced_bracket(place)
    } else {
      place.problem(five_lines)
    }
  }
}

// A bracket may begin at the margin above a staff, even on a ledger line. So it takes two of these
// three signs to show that it's over a top line, and no valid text has either of the last two.
fn hides_top_line(lines: [Str], index: Int) -> Bool {
  if not lines[index].starts_with("[") { return false }
  var end = index + 2
  while lines.get(end) is some(row) and is_line(row) { end += 2 }

  // Staves that are one row apart make a single run of lines, and another bracket may hide its
  // last.
  lines_below = (end - index) / 2 - 1
  lacks_a_line = lines_below % 5 == 4 and not is_line_under_bracket(lines.get(end) else "")
  is_above_space = lines.get(index + 1) is some(row) and row.starts_with("|") and not row.has('-')
  [is_line_under_bracket(lines[index]), lacks_a_line, is_above_space].count(sign => sign) >= 2
}

// Returns the index of each staff's top line in `lines[first_row..]`.
pub fn find_top_lines(lines: [Str], first_row: Int) -> List<Int> {
  var tops = List<Int>(), index = first_row
  while index < lines.size {
    if hides_top_line(lines, index) { fail misplaced_bracket(line_start(index)) }
    if starts_at_margin(lines[index]) {
      check_five_lines(lines, index)
      tops.push(index)
      index += top_line
    }

    index += 1
  }

  if tops.is_empty() {
    fail line_start(first_row).problem("there's no staff: {five_lines}")
  }

  tops
}
