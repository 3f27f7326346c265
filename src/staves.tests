import ./helpers { pitches_in, refusal_of }
import ./pictures { bare, on_staff }
import ./staff { Cell }

// Returns the positions of the heads on each staff.
fn heads_in(text: Str) -> List<List<Int>> {
  find_staves(text.lines(), 0)
    .map(found => found.staff.unread(symbol => symbol == 'O').map(cell => cell.position))
}

test "rows above and below the lines continue the positions" {
  expect heads_in(" -O-\n\n{bare}    O\n    -O-\n") == [[10, -1, -2]]
  expect heads_in("{bare}\n -O-\n") == [[-2]]
}

const misplaced = "a comment can't be among a staff's rows: put it above or below them"

test "a comment among a staff's rows is refused" {
  expect refusal_of("  O\n% G5 or A5?\n{bare}") == "2:1: {misplaced}"
  expect refusal_of("{bare}% C4 or D4?\n -O-\n") == "10:1: {misplaced}"
  expect refusal_of("---\n  %O\n---\n\n---\n\n---\n\n---\n") == "2:1: {misplaced}"
  expect refusal_of("{bare}\n%\n%\n O\n\n\n{bare}") == "11:1: {misplaced}"
}

test "a comment may be above, between or below the staves" {
  expect heads_in("%\n O\n{bare} O\n% Verse\n O\n{bare} O\n\n  %\n") == [[9, -1], [9, -1]]
  expect heads_in("{bare}\n -O-\n\n% Verse\n{bare}") == [[-2], []]
}

test "adding comments never moves a head" {
  var lines = " -O-\n\n{bare}\n -O-\n\n\n -O-\n\n{bare}\n -O-".lines()
  at = each(0..lines.size + 1)
  for _ in 0..each(1, 2, 3) { lines.insert(at, "% A comment") }
  text = lines.join("\n")
  if at is 0 | 13 | 14 | 15 | 28 {
    expect heads_in(text) == [[10, -2], [10, -2]]
  } else {
    expect heads_in(text) fails
  }
}

test "rows between two staves are divided at the widest gap" {
  expect heads_in("{bare}\n -O-\n\n\n O\n{bare}") == [[-2], [9]]
  expect heads_in("{bare} O\n\n\n -O-\n\n{bare}") == [[-1], [10]]
  expect refusal_of("{bare}\n -O-\n\n{bare}").starts_with("13:1: can't tell where this staff")
  expect refusal_of("{bare}{bare}").starts_with("10:1: can't tell where this staff")
}

test "a cell knows its place in the file" {
  staff = find_staves("key: G\n{bare}\n  O\n{bare}".lines(), 1)[1].staff
  expect staff.at(Cell { position: 9, column: 2 }) == 'O'
  expect staff.place(Cell { position: 9, column: 2 }) == Place { line: 12, column: 3 }
}

test "a row that can't be part of a staff is refused" {
  expect refusal_of("{bare} -O-\n") == "10:2: this ledger line is on a space's row"
  expect refusal_of("{bare}key: G\n") == "10:1: settings go above the first staff"
  expect refusal_of("{bare} {each("\t", "♯")}O\n").starts_with("10:2: a staff can't hold a tab")
}

test "a note that's nearer to the next staff is read on that one" {
  staff = on_staff(["O"])
  expect pitches_in("{staff}\n     O\n\n\n{staff}") == "F5 C4 | F5"
  expect pitches_in("{staff}\n\n     O\n\n{staff}") == "F5 | F5 A5"
}

test "an indented staff's lines are ledger lines" {
  indented = on_staff(["  O"]).lines().map(line => " {line}").join("\n")
  expect pitches_in("{on_staff(["O"])}\n{indented}") == "F5 C4"
  expect refusal_of(indented).starts_with("1:1: there's no staff")
}
