import ./helpers { refusal_of }
import ./pictures { on_staff }
import ./rhythm { fraction }
import ./staves { find_staves }

fn marks_in(text: Str) -> Marks { read_marks(find_staves(text.lines(), 0)[0].staff) }

fn lengths_in(text: Str) -> Text {
  marks_in(text).marks.map(mark => fraction(mark.value.ticks())).join(" ")
}

test "heads, stems and dots give lengths" {
  text = """
    |--------------------|----------------------||
    |              @.    |  o..                 ||
    |------|-------|-----|--|-------------------||
    |      |   |   |     |  |   r4   r16.       ||
    |--O---|---|---|-----|--|-------------r1----||
    |      O   |         |                      ||
    |----------*---------|----------------------||
    |                    |                      ||
    |--------------------|----------------------||
    """
  expect lengths_in(text) == "1 1/2 1/4 3/8 7/8 1/4 3/32 1"
  expect marks_in(text).marks.map(mark => mark.cell.position) == [4, 3, 2, 7, 7, 5, 5, 4]
  expect marks_in(text).bar_lines == [0, 21, 44, 45]
}

test "each flag or beam halves a note" {
  text = on_staff([
    `|\  |\  |\  |\  |===|===|===|  |====|  @ `,
    `|   |\  |\  |\  |   |===|   |  |   =|  | `,
    `|   |   |\  |\  |   |   |   |  |    |  |/`,
    `|   |   |   |\  @   |   |   @  @.   @  |/`,
    `@   @   @   @       @   @                `,
  ])
  expect lengths_in(text) == "1/8 1/16 1/32 1/64 1/8 1/16 1/16 1/8 3/16 1/16 1/16"
}

test "a beam may be drawn over the ends of its stems" {
  expect lengths_in(on_staff(["=========", "|   =====", "|   |   |", "@   @   @"]))
    == "1/8 1/16 1/16"
  expect lengths_in(on_staff(["@   @   @", "|   |   |", "=====   |"])) == "1/8 1/8 1/4"
}

test "a flag or a beam that can't be read is refused" {
  expect refusal_of(on_staff(["|=== |", "@    @"])) == "1:6: this beam doesn't reach a stem"
  expect refusal_of(on_staff(["| ===|", "@    @"])) == "1:5: this beam doesn't reach a stem"
  expect refusal_of(on_staff(["=====", "", "|   |", "@   @"]))
    == "1:3: this '=' isn't attached to a stem"
  expect refusal_of(on_staff(["|=|", "O @"])) == "2:3: a hollow head can't have a flag or a beam"
  expect refusal_of(on_staff(["@ ", "|/", "|/", "|/", "|/", "|/"])).contains("more than four flags")
}

test "a stem that crosses the whole staff isn't a bar line" {
  text = "{"--|--|\n  |  |\n".repeat(4)}--|--|\n  @\n"
  expect lengths_in(text) == "1/4"
  expect marks_in(text).bar_lines == [5]
}

test "a mark that can't be read is refused" {
  expect refusal_of(on_staff(["@"])) == "1:3: a filled head needs a stem"
  expect refusal_of(on_staff(["@", "|", "@"])) == "3:3: two heads can't share a stem"
  expect refusal_of(on_staff(["O..."])) == "1:4: there can't be more than two dots"
  expect refusal_of(on_staff(["O ."])) == "1:5: this '.' doesn't follow a head or a rest"
  expect refusal_of(on_staff(["# O"])) == "1:3: this '#' isn't just left of a head"
  expect refusal_of(on_staff([each("#bO", "bbbO", "nnO")]))
    == "1:3: an accidental is #, b, n, ##, x or bb"
  expect refusal_of(on_staff(["", "Q"])) == "2:3: this 'Q' means nothing here"
  expect refusal_of(on_staff(["|", "|", "|"])).starts_with("1:3: this '|' isn't part of a stem")
  expect refusal_of(on_staff([each("r", "r3", "r128")])).starts_with("1:3: a rest is r1, r2")
}
