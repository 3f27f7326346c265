// Cuts a text into staves, each with the rows above and below its lines that belong to it.
import ./brackets { BracketText, lift_brackets }
import ./lines { is_comment, line_start }
import ./problem { Place }
import ./settings { is_setting }
import ./staff { Staff, top_line }
import ./top_lines { find_top_lines }

// `brackets` have been lifted out of the staff's rows.
pub data FoundStaff { staff: Staff, brackets: List<BracketText> }

fn is_empty_row(line: Str) -> Bool { line.is_blank() or is_comment(line) }

fn check_row(row: [u8], position: Int, start: Place) {
  if row.find_where(byte => byte is not ' '..='~') is some(index) {
    place = Place { ..start, column: index + 1 }
    fail place.problem("a staff can't hold a tab, or anything else but printable ASCII")
  }

  if position % 2 != 0 and row.find('-') is some(index) {
    fail Place { ..start, column: index + 1 }.problem("this ledger line is on a space's row")
  }
}

// A comment between two rows may or may not be meant as a row, and either guess could change
// pitches.
fn check_comments(lines: [Str], from: Int, to: Int) {
  var has_begun = false, comment: Int? = none
  for index in from..to {
    if has_begun and is_comment(lines[index]) { comment = comment else index }
    if is_empty_row(lines[index]) { continue }
    if comment is some(at) {
      fail line_start(at)
        .problem("a comment can't be among a staff's rows: put it above or below them")
    }

    has_begun = true
  }
}

// Makes a staff of `lines[from..to]`, whose top line is `lines[top]`.
fn cut_staff(lines: [Str], from: Int, top: Int, to: Int) -> FoundStaff {
  check_comments(lines, from, to)
  var rows = List<List<u8>>(), brackets = List<BracketText>()
  for index in from..to {
    line: Str = if is_empty_row(lines[index]) { "" } else { lines[index] }
    if is_setting(line) {
      fail line_start(index).problem("settings go above the first staff")
    }

    position = top_line + top - index
    var row = copy line.bytes
    brackets.append(lift_brackets(edit row, position))
    check_row(row, position, line_start(index))
    rows.push(row)
  }

  FoundStaff { staff: Staff(rows, first_line: from + 1, highest: top_line + top - from), brackets }
}

data Gap { blanks: Int = 0, comments: Int = 0 }

Gap is Ordered

// The rows from `from` to `to` lie between two staves, which divide them at the widest blank gap.
// Comments only settle a draw, so that adding one can't move a note to the other staff.
// Returns the first row that belongs to the second staff.
fn dividing_row(lines: [Str], from: Int, to: Int) -> Int {
  var widest = Gap {}, gap = Gap {}, row: Int? = none
  for index in from..to {
    if lines[index].is_blank() {
      gap.blanks += 1
    } else if is_comment(lines[index]) {
      gap.comments += 1
    } else {
      gap = Gap {}
    }

    if gap == widest { row = none }
    if gap > widest {
      widest = gap
      row = index + 1
    }
  }

  row else fail line_start(to).problem("can't tell where this staff begins: widen the gap above it")
}

// Returns the staves in `lines[first_row..]`. Every one of those lines belongs to one of them.
pub fn find_staves(lines: [Str], first_row: Int) -> List<FoundStaff> {
  tops = find_top_lines(lines, first_row)
  var staves = List<FoundStaff>(), from = first_row
  for number, top in tops {
    to = if tops.get(number + 1) is some(next) {
      dividing_row(lines, top + top_line + 1, next)
    } else {
      lines.size
    }

    staves.push(cut_staff(lines, from, top, to))
    from = to
  }

  staves
}
