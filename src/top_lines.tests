import ./helpers { refusal_of }
import ./pictures { bare }

test "a staff with the wrong rows is refused" {
  expect refusal_of("") == "1:1: there's no staff: {five_lines}"
  expect refusal_of("---\n---\n---\n---\n---\n") == "2:1: {five_lines}"
  expect refusal_of("---\n\n---\n\n---\n\n---\n") == "1:1: {five_lines}"
  expect refusal_of("---\n\n\n{bare}") == "3:1: {five_lines}"
  expect refusal_of("{bare}\n---\n") == "11:1: {five_lines}"
}

// Says whether the first of these rows is taken for a top line that a bracket hides.
fn is_hidden(rows: Str) -> Bool { hides_top_line(rows.lines(), 0) }

// Each of these is a space and the line below it.
const barred = "|       |\n|-------|\n"
const unbarred = "\n---------\n"

test "dashes beyond a bracket are a top line if a bar line leads down from them" {
  expect is_hidden("[3]-----|\n|       |\n[3]-----|\n{barred.repeat(3)}")
}

test "with no bar line, they're a top line if the staff below lacks one, and else a ledger line" {
  later_staves = each(0, 1, 2)
  expect is_hidden("[3]------\n{unbarred.repeat(4 + 5 * later_staves)}")
  expect not is_hidden("[3]------\n{unbarred.repeat(5 + 5 * later_staves)}")
  expect not is_hidden("[3]------\n{unbarred.repeat(4)}\n[3]------")
}

test "a bracket with no dashes beyond it needs both a bar line and four lines below it" {
  expect is_hidden("[---3---]\n{barred.repeat(4)}")
  expect not is_hidden("[---3---]\n{barred.repeat(5)}")
  expect not is_hidden("[---3---]\n{unbarred.repeat(4)}")
}
