import ./helpers { refusal_of }
import ./pictures { on_staff }
import ./reader { read_tune }
import ./rhythm { fraction }

// Types `rows` on a staff, between two rows that line up with them.
fn between(above: Str, rows: [Str], below: Str = "") -> Text {
  "  {above}\n{on_staff(rows)}  {below}\n"
}

// Returns the real lengths in a voice, with a ']' after each tuplet and | between bars.
fn lengths_in(text: Str, voice: Int = 0) -> Text {
  read_tune(text).bars
    .map(
      bar => bar.voices[voice]
        .map(
          event => fraction(event.ticks()) + if event.tuplet?.is_last == true { "]" } else { "" }
        )
        .join(" ")
    )
    .join(" | ")
}

test "a bracket covers the heads and rests from its '[' to its ']'" {
  expect lengths_in(between(" [-3-]", ["OO O OO"])) == "1 2/3 2/3 2/3] 1"
  expect lengths_in(between(" [--3--]", ["r4  O. r8 O"])) == "1/4 1 1/12] 1"
  expect lengths_in(between("[--3--]", ["O     #O"])) == "2/3] 1"
}

test "a lone voice's brackets may be on either side, and neighbors stay separate" {
  expect lengths_in(between("[3][3]   [5:3]", ["O OO OO O O"], "      [2]"))
    == "2/3 2/3] 2/3 2/3] 3/2 3/2] 3/5]"
}

test "of two voices, a bracket above is the first's and one below the second's" {
  rows: List<Str> = [":  r2      r4", "O", "", "", "      O", "      :", "r8         r8"]
  text = "voices: 2\n{between("[--3--]", rows, "   [---5---]")}"
  expect lengths_in(text, voice: 0) == "2/3 1/3] 1/4"
  expect lengths_in(text, voice: 1) == "1/8 4/5 1/10]"
}

test "a head or a rest that's in both voices is judged in each separately" {
  rows: List<Str> = ["        ", "", "", ":", "O   r4", ":"]
  text = "voices: 2\n{between("[3]", rows, "[-5-]")}"
  expect (lengths_in(text, voice: 0), lengths_in(text, voice: 1)) == ("2/3] 1/4", "4/5 1/5]")
}

test "the colon of a ratio isn't a whole note's" {
  text = between("[5:3]", ["  O  "])
  expect lengths_in(text) == "3/5]"
  expect refusal_of("voices: 2\n{text}").starts_with("3:5: put a ':' above this whole note")
}

test "a bracket can't span a bar line's column, even with one of its ends" {
  column = each(2, 3, 4, 5, 6)
  expect refusal_of(between("{" ".repeat(column)}[-3-]", ["O O O ! O O O"]))
    == "1:{column + 3}: a bracket can't span a bar line's column"
  expect lengths_in(between(" [-3-] [-3-]", ["O O O ! O O O"])) == "1 2/3 2/3] | 2/3 2/3] 1"
}

test "a bracket has to cover something of its own voice" {
  expect refusal_of(between(" [3]", ["r16 O"])) == "1:4: this bracket covers no note or rest"
  expect refusal_of("voices: 2\n{between("", ["r2 "], "[3]")}")
    == "12:3: this bracket covers no note or rest of voice 2"
  expect refusal_of("{on_staff(["O"])}\n{between("[3]", ["   "])}")
    == "11:3: this bracket covers no note or rest"
}

const shared_column = "two brackets of one voice can't share a column, so tuplets can't nest"

test "of two brackets that share a column, the one that begins later or lower is refused" {
  rows: List<Str> = ["O O O O O O"]
  expect refusal_of(between("[---3---]", rows, "  [5]")) == "11:5: {shared_column}"
  expect refusal_of(between("    [5]", rows, "[-3-]")) == "1:7: {shared_column}"
  expect refusal_of(between("[3]", rows, "[-5-]")) == "11:3: {shared_column}"
  expect refusal_of("voices: 2\n  [-3-]\n{between("[5]", ["r2 r2"])}") == "3:3: {shared_column}"
}

test "a stray ']' or number is refused at its own place" {
  expect refusal_of(between("[3] ]", ["O"])) == "1:7: this ']' means nothing here"
  expect refusal_of(between("[3]3", ["O"])) == "1:6: this '3' means nothing here"
}

test "a stem that runs through a bracket is refused at the bracket" {
  expect refusal_of("   |\n{between("[|3]", [" |", " @"])}")
    .starts_with("2:3: a bracket can only hold one number")
}
