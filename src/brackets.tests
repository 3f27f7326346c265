import ./helpers { refusal_of }
import ./pictures { bare, on_staff }
import ./staves { find_staves }

// Returns each staff's brackets, as their sides, columns and numbers.
fn brackets_in(text: Str) -> List<Text> {
  find_staves(text.lines(), 0).map(
    found => read_brackets(found.staff, found.brackets)
      .map(read => "{read.side.name} {read.cell.column}-{read.right} {read.ratio.name()}")
      .join(", ")
  )
}

test "a bracket may have any dashes or spaces, on a line's row or a space's" {
  gap = "\n".repeat(each(0..3))
  expect brackets_in("[---3---]  [  5  ][-5:3-]\n{gap}{bare}{gap} [6:4] [ - 2--]\n")
    == ["up 0-8 3, down 1-5 6, down 7-14 2, up 11-17 5, up 18-24 5:3"]
}

test "a bracket's row belongs to a staff as a note's does" {
  expect brackets_in("{bare}\n [3]\n\n\n{bare}") == ["down 1-3 3", ""]
  expect brackets_in("{bare}\n\n [3]\n\n{bare}") == ["", "up 1-3 3"]
  expect refusal_of("{bare}\n [3]\n\n{bare}").starts_with("13:1: can't tell where this staff")
  expect refusal_of(" [3]\n% A triplet\n{bare}").starts_with("2:1: a comment can't be among")
  expect brackets_in("% [3\n{bare}") == [""]
}

// Expects the same message on the rows of a ledger line and of a space.
fn expect_refused(bracket: Str, message: Str) {
  for gap in ["", "\n"] {
    expect refusal_of(" [3] {bracket}\n{gap}{bare}") == "1:6: {message}"
  }
}

test "a bracket has to be closed" {
  expect_refused(each("[", "[--3--", "[--3-- [-3-]", "[-3-[-3-]-]"), "this bracket isn't closed")
}

test "a bracket has to have a number" {
  expect_refused(each("[]", "[---]", "[ - ]"), "this bracket has no number")
}

test "a bracket can't have any other number or ratio" {
  expect_refused("[-{each("1", "10", "03", "3:3", "3:1", "3:", ":", "3:2:2")}-]", bad_number)
}

test "a bracket can't hold anything else" {
  inside = each("3-3", "3 :2", "3-|", "O-3", "3.", "3/2", "=3", "x", "3\t", "–3–", "3\u{fffd}")
  expect_refused(
    "[-{inside}-]",
    "a bracket can only hold one number or ratio, between dashes or spaces",
  )
}

const misplaced = "a bracket has to be above the top line or below the bottom one"

test "a bracket can't be on a row from the top line to the bottom one" {
  var rows: List<Str> = List.filled(9, "        ")
  row = each(0..9)
  rows[row] = each("[--3--] ", "[  3  ] ", "[--3--  ")
  expect refusal_of(on_staff(rows)) == "{row + 1}:3: {misplaced}"
}

// Returns three staves, with or without a bar line at the margin, and `gap` blank lines after each.
fn three_staves(has_bar_line: Bool, gap: Int) -> List<Text> {
  List.filled_by(3 * (9 + gap), index => match index % (9 + gap) {
    row if row > 8 => ""
    row if row % 2 == 0 => if has_bar_line { "|----------|" } else { "------------" }
    else => if has_bar_line { "|          |" } else { "" }
  })
}

fn type_over(edit line: Text, column: Int, bracket: Str) {
  padded = line.pad_end(column + bracket.size)
  line = padded[..column] + bracket + padded[column + bracket.size..]
}

test "a bracket that's typed over any part of any staff is refused at its '['" {
  (has_bar_line, gap) = (each(true, false), each(1, 2, 3))
  bracket: Str = each("[-3-]", "[ 3 ]", "[5:3]", "[", "[--3--", "[3][3]")
  for staff in 0..3 {
    for row in 0..9 {
      for column in 0..=6 {
        var lines = three_staves(has_bar_line, gap)
        index = staff * (9 + gap) + row
        type_over(edit lines[index], column, bracket)
        expect refusal_of(lines.join("\n")) == "{index + 1}:{column + 1}: {misplaced}"
      }
    }
  }
}

test "a bracket may hide all of the top line, or be one of several that hide the margin" {
  var lines = three_staves(true, 1)
  (index, bracket) = each((0, "[----3-----]"), (4, "[3]"), (10, "[3]"), (14, "[3]"))
  type_over(edit lines[0], 0, "[-3-]")
  type_over(edit lines[index], 0, bracket)
  expect refusal_of(lines.join("\n")) == "1:1: {misplaced}"
}

test "a bracket at the margin is accepted above or below any staff, even on a ledger line" {
  (has_bar_line, staff, distance) = (each(true, false), each(0..3), each(1..5))
  bracket: Str = if distance % 2 == 0 { each("[-3-]", "[-3-]-------") } else { "[-3-]" }
  for (side, offset) in [("up", 9 - distance), ("down", 17 + distance)] {
    var lines = List.filled(9, "") + three_staves(has_bar_line, 9)
    lines[18 * staff + offset] = bracket
    expect brackets_in(lines.join("\n"))
      == List.filled_by(3, index => if index == staff { "{side} 0-4 3" } else { "" })
  }
}

test "a bracket at the margin isn't blamed for a line that's missing, or that another hides" {
  rows = three_staves(each(true, false), 1)[..8].join("\n")
  expect refusal_of("[-3-]-----\n\n{rows}\n[-3-]-----") == "11:1: {misplaced}"
  expect refusal_of("[-3-]\n\n{rows}").starts_with("3:1: a staff is five lines")
  expect refusal_of("{rows}\n[-3-]").starts_with("9:1: a staff is five lines")
}

test "a dash outside a bracket is still a ledger line" {
  expect refusal_of(" -[-3-]\n{bare}") == "1:2: this ledger line is on a space's row"
  expect refusal_of(" [-3-]-\n{bare}") == "1:7: this ledger line is on a space's row"
  expect brackets_in(" -[-3-]-\n\n{bare}") == ["up 2-6 3"]
}
