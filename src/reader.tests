import random
import ./comparison { expect_same_reading, music_of }
import ./helpers { pitches_in, refusal_of }
import ./pictures { on_staff }
import ./typist { BarCount, type_tune }

test "notes that can't be placed are refused" {
  expect refusal_of(on_staff([" "])) == "1:1: there are no bars"
  expect refusal_of(on_staff(["O", "", "O"])).starts_with("3:3: a voice can only have one note")
  expect refusal_of(on_staff(["!", "O"], above: 3))
    .starts_with("2:3: this is in a bar line's column")
  expect pitches_in(on_staff(["O"], above: 29)) == "G9"
  expect refusal_of(on_staff(["O"], above: 30)) == "1:3: A9 is outside MIDI's range"
}

// Has one of each kind of mark.
const every_mark = """
  voices: 2

       |====|        :    |
  |----|=---|---r8.--O~~|~O---|--r1--||
  |   #@    |           |     |      ||
  |---------@-----------|-----|------||
  |                     |     |      ||
  |---r4----------------|-----|------||
  |          n*..       |     |      ||
  |-----------|---------|-----|------||
  |           |/        |     |      ||
  |---------------------|-----|------||
  """

// Returns the line and column of each cell that can be changed to `symbol` with no refusal, and no
// change to the music. It tries every blank cell, or for a space, every mark.
fn unnoticed(symbol: Char) -> Text {
  music = music_of(read_tune(every_mark))
  var cells = List<Text>()
  for index in 1..12 {
    for column in 0..40 {
      var lines = every_mark.lines().map(line => "{line}")
      line = lines[index].pad_end(40)
      if (line[column] is ' ' | '-') == (symbol == ' ') { continue }
      lines[index] = "{line[..column]}{symbol}{line[column + 1..]}"
      tune = expect_same_reading(lines.join("\n")) else continue
      if music_of(tune) == music { cells.push("{index + 1}:{column + 1}") }
    }
  }

  cells.join(" ")
}

test "a mark only makes no difference if it repeats what's already there" {
  expect unnoticed('|') == "2:6 2:11 2:25 12:13"  // These make a stem longer.
  expect unnoticed('n') == "4:19 6:10"            // These notes are natural already.

  // These rows of a stem already have a flag or a beam.
  expect unnoticed('=') == "3:5 3:12 4:5 4:8 11:12"
  expect [unnoticed('/'), unnoticed('\\')] == ["3:12", "3:12"]

  // Anywhere on the blank line, this makes a comment.
  expect unnoticed('%') == List.filled_by(40, column => "2:{column + 1}").join(" ")

  // All that can be erased is the end of a tie that runs on, and a needless natural.
  expect unnoticed(' ') == "4:24 9:12"
}

test "any other mark is refused or changes the music, wherever it's put" {
  expect unnoticed(each("@*Oo.~:#bxr01348[]Q!_".char_list())) == ""
}

test "a mark that stands alone is refused at its own place, or at the bracket that it's in" (
  seed: u32,
  bars: BarCount,
) {
  var rng = random.new(seed), lines = type_tune(seed, bars).text.lines().map(line => "{line}")
  var clearings = List<(Int, Int)>()
  for index in 7..lines.size {
    if lines[index].is_empty() or lines[index].starts_with("%") { continue }
    nearby = lines[index - 1..min(index + 2, lines.size)]
    for column in 2..lines[index].size + 3 {
      if nearby.all(
        line => [-1, 0, 1].all(side => (line.get(column + side) else ' ') is ' ' | '-')
      ) {
        clearings.push((index, column))
      }
    }
  }

  (index, column) = rng.choice(clearings) else panic("there's always room after a staff")
  line = lines[index].pad_end(column + 1)
  bracket = line[..column].find_last('[')
  is_inside = bracket is some(left) and not line[left..column].has(']')
  blamed = if is_inside { bracket else column } else { column }
  for symbol in "@*|=/\\.~:#bnxr4Q\t♯[{if is_inside { "" } else { "]" }}".chars {
    lines[index] = "{line[..column]}{symbol}{line[column + 1..]}"
    expect refusal_of(lines.join("\n")).starts_with("{index + 1}:{blamed + 1}: ")
  }
}
