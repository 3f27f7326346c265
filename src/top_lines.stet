// Finds where each staff's five lines are in a text.
import ./brackets { before_brackets, is_line_under_bracket, misplaced_bracket }
import ./lines { line_start }
import ./staff { top_line }

const five_lines =
  "a staff is five lines of dashes from the left margin, with a row between each two"

fn starts_at_margin(line: Str) -> Bool { line.starts_with("-") or line.starts_with("|") }

fn is_line(row: Str) -> Bool { starts_at_margin(row) and row.has('-') }

// A bracket on a space's row is refused when it's read, with a better message.
fn is_space(row: Str) -> Bool { not before_brackets(row).has('-') }

// A missing or extra row would change every pitch beyond it, so lines and spaces have to alternate.
fn check_five_lines(lines: [Str], top: Int) {
  for offset in 0..=top_line {
    row = lines.get(top + offset) else fail line_start(top).problem(five_lines)
    fits = if offset % 2 == 0 { is_line(row) } else { is_space(row) }
    if fits { continue }
    place = line_start(top + offset)
    if is_line_under_bracket(row) { fail misplaced_bracket(place) }
    fail place.problem(five_lines)
  }
}

const lines_per_staff = 5

// Says that the lines on every other row below `lines[index]` are one short of a staff. Staves that
// are one row apart make a single run of lines, so any whole staves in it don't count.
fn is_above_four_lines(lines: [Str], index: Int) -> Bool {
  var count = 0, next = index + 2
  while lines.get(next) is some(row) and is_line(row) {
    count += 1
    next += 2
  }

  // If another bracket hides the line after these, that's the one that they lack.
  count % lines_per_staff == lines_per_staff - 1
    and not is_line_under_bracket(lines.get(next) else "")
}

// Says that the next row is a space of a staff that opens with a bar line.
fn is_above_bar_line(lines: [Str], index: Int) -> Bool {
  lines.get(index + 1) is some(row) and row.starts_with("|") and not row.has('-')
}

// Tells a bracket that's typed over the start of a top line from one that's at the margin above a
// staff. No one sign is enough. Dashes beyond it may be a ledger line, which is allowed. Four lines
// below it may be a staff that lacks one, and a '|' may be a stray, and those have another message.
fn hides_top_line(lines: [Str], index: Int) -> Bool {
  if not lines[index].starts_with("[") { return false }
  shows_dashes = is_line_under_bracket(lines[index])
  has_bar_line = is_above_bar_line(lines, index)

  //   [3]-----|   The bar line shows that these dashes are a top line,
  //   |       |   even if the lines below can't be counted
  //   [3]-----|   because another bracket hides one.
  if shows_dashes and has_bar_line { return true }

  //   [3]------   With no bar line at the margin,
  //               the dashes are only a top line
  //   ---------   if four more lines follow.
  if shows_dashes { return is_above_four_lines(lines, index) }

  //   [---3---]   With no dashes left to see,
  //   |       |   it takes both the bar line
  //   |-------|   and four more lines.
  has_bar_line and is_above_four_lines(lines, index)
}

// Returns the index of each staff's top line in `lines[first_row..]`.
pub fn find_top_lines(lines: [Str], first_row: Int) -> List<Int> {
  var tops = List<Int>(), index = first_row
  while index < lines.size {
    if hides_top_line(lines, index) { fail misplaced_bracket(line_start(index)) }
    if starts_at_margin(lines[index]) {
      check_five_lines(lines, index)
      tops.push(index)
      index += top_line
    }

    index += 1
  }

  if tops.is_empty() {
    fail line_start(first_row).problem("there's no staff: {five_lines}")
  }

  tops
}
