import random
import ./comparison { expect_same_reading, music_of }
import ./helpers { pitches_in, refusal_of, two_voices_in }
import ./pictures { on_staff }
import ./timing { mistimed }
import ./typist { BarCount, type_tune }

test "a beam joins neighboring notes, over any rests" {
  tune = read_tune(on_staff(["|=|======|  |=  |=|", "@ @  r8  @  @   @ @"]))
  expect tune.bars[0].voices[0].map(event => event.note?.is_beamed else false)
    == [true, true, false, false, false, true, false]
  expect refusal_of(on_staff(["|===|", "| O |", "@   @"]))
    == "3:3: a beam has to lead to the next note of its voice and bar"
}

test "a tie takes an accidental into the next bar for one note only" {
  expect pitches_in(on_staff(["#O~~!~~O~ ! O O"])) == "F#5 | F#5 | F#5 F5"
  expect pitches_in(on_staff(["#O~ ! #O O"])) == "F#5 | F#5 F#5"
  expect pitches_in("key: G\n{on_staff(["nO~ !"])}\n{on_staff(["O O"])}") == "F5 | F5 F#5"
}

test "a tie has to end on the same pitch" {
  rows: List<Str> = each(["O~"], ["O~ r1 O"], ["O~   ", "   O"], ["O~ !  ! O"])
  expect refusal_of(on_staff(rows)).starts_with("1:3: the next thing in this note's voice")
  expect refusal_of(on_staff(["O~ #O"])).starts_with("1:3: this note is tied to one whose")
  expect refusal_of(on_staff(["O~ ~O"])).starts_with("1:6: this '~' isn't part of a tie")
  expect refusal_of(on_staff(["O ~O"])).starts_with("1:5: this '~' isn't part of a tie")
}

test "stems separate two voices, even if they cross or share a head" {
  expect two_voices_in(["|  |     |", "@  |  @  |", "@  |  |  @", "|  @  |  |"])
    == ("E5 C5 D5", "D5 E5 D5")
}

test "a colon gives a whole note its voice, and its row gives a rest one" {
  expect two_voices_in([":  r2        ", "O", "O", ":", "      r4", "         r1"])
    == ("E5 r r", "D5 r r")
  expect refusal_of("voices: 2\n{on_staff(["O"])}").starts_with("2:3: put a ':' above this")
  expect refusal_of(on_staff(["O", ":", "O"])) == "2:3: two heads can't share a colon"
}

test "a tie that's typed on past the other voice's head ties that voice too" {
  (heads, is_tied) = each(("O~~~O   O   O", false), ("O~~~O~~~O   O", true))
  tune = read_tune("voices: 2\n{on_staff(["|       |    ", heads, "    |       |"])}")
  expect tune.bars[0].voices.map(events => events[0].note?.is_tied == true) == [true, is_tied]
}

// Returns where a duet is refused for its timing, or else whatever is said of it.
fn mistimed_in(rows: [Str]) -> Text {
  refusal_of("voices: 2\n{on_staff(rows)}").trim_suffix(": {mistimed}")
}

test "notes that start together take accidentals from left to right" {
  expect two_voices_in(["|    ", "O  #O", "    |"]) == ("E5", "E#5")
  expect two_voices_in(["    |", "O  #O", "|"]) == ("E#5", "E5")
}

test "of two mistimed notes in a column, the upper is reported" {
  // The E on beat 2 is right of a sharp on beat 3, and the D on beat 4 is left of one.
  (heads, place) = each(("       #@  @   |", "3:14"), ("       #@ #@   |", "4:14"))
  expect mistimed_in(["r4         |   |", heads, "        |  @  #O", "           |", "", "r2"])
    == place
}

test "a note that ends a tie is never mistimed, but one that begins a tie may be" {
  // Voice 1's E starts with its bar, but is right of a sharp that comes halfway through.
  (heads, answer) = each(("O~     #O   O", "no problem"), ("O      #O   O", "3:15"))
  expect mistimed_in([":  !        :", heads, "        |", "", "", "     r2"]) == answer
  expect mistimed_in(["        |  |", "   #O   O~ O", "    |", "", "", "r2"]) == "3:11"
}

test "a head that's in both voices has a start in each" {
  (rest, answer) = each(("r2.", "no problem"), ("          r2.", "3:11"))
  expect mistimed_in(["r2  |   |    ", "   #@   @", "        |", "", "", rest]) == answer
}

test "a rest that's in both voices takes its real time in each" {
  // Both E's follow the rest, and voice 1's is right of voice 2's sharp. A triplet shortens the
  // rest in one voice, and a longer rest at the end makes up for that.
  early = on_staff(["        |  r2", "    #O  O", "     |", "", "r2.", "", "           r4"])
  late = on_staff(["        |  r4", "    #O  O", "     |", "", "r2.", "", "           r2"])
  expect refusal_of("voices: 2\n  [3]\n{early}") == "4:11: {mistimed}"
  expect refusal_of("voices: 2\n{late}  [3]") == "no problem"
}

test "a beam can't join the two voices" {
  expect refusal_of("voices: 2\n{on_staff(["    @", "    |", "|===|", "|", "@"])}")
    == "6:3: a beam has to lead to the next note of its voice and bar"
}

test "a beam can't end on the other voice's stem, even in the column of its own next note" {
  staff = on_staff(
    each(
      [`     |\`, `     |`, `     @`, `     @`, `|====|`, `|    |`, `@`],
      [`     @ `, `|====|`, `|`, `|    |\`, `|    |`, `|    @`, `@`],
    )
  )
  expect refusal_of("voices: 2\n{staff}")
    == "8:3: a beam has to lead to the next note of its voice and bar"
}

test "a beam over the ends of stems joins them even if they're side by side" {
  tune = read_tune(on_staff(["====", "||||", "@@@@"]))
  expect tune.bars[0].voices[0].map(event => event.note?.is_beamed else false)
    == [true, true, true, false]
}

test "a beam can't touch the other voice's stem in the next column" {
  expect refusal_of("voices: 2\n{on_staff(["     @", "     |", "=====|", "|   |", "@   @"])}")
    == "6:7: a beam has to lead to the next note of its voice and bar"
}

type Gap = Int where 0 <= it <= 3

// `gap` is the number of columns before its stem, and the beam may cover that stem's end.
data BeamedNote { gap: Gap, is_up: Bool, is_covered: Bool }

// Types the notes with one beam from the first to the last.
fn under_one_beam(notes: [BeamedNote]) -> Text {
  var rows: List<Text> = List.filled(5, "")
  for index, note in notes {
    // Two stems that touch have no room for a beam, unless it covers one of them.
    needs_cover = index > 0 and note.gap == 0 and rows[2].ends_with("|")
    tip = if note.is_covered or needs_cover { "=" } else { "|" }
    column = if note.is_up { "  {tip}|@" } else { "@|{tip}  " }
    for at, edit row in rows {
      row.add((if index > 0 and at == 2 { "=" } else { " " }).repeat(note.gap))
      row.add(column[at..at + 1])
    }
  }

  on_staff(rows.map(row => row[..]))
}

test "however notes are spaced, a beam joins them all, or is refused for joining two voices" (
  first: BeamedNote,
  second: BeamedNote,
  others: List<BeamedNote>,
) {
  notes = [first, second] + others.first_items(3)
  voices = each(1, 2)
  text = "voices: {voices}\n{under_one_beam(notes)}"
  _ = expect_same_reading(text)
  if voices == 2 and notes.any(note => note.is_up != first.is_up) {
    expect refusal_of(text).ends_with("a beam has to lead to the next note of its voice and bar")
  } else {
    events = read_tune(text).bars[0].voices.flat_map(events => events)
    expect events.map(event => (event.value.shape.denominator, event.note?.is_beamed else false))
      == List.filled_by(notes.size, index => (8, index < notes.size - 1))
  }
}

test "a lone voice's beam may join a stem that goes up to one that goes down" {
  tune = read_tune(on_staff(["    @", "    |", "|===|", "|", "@"]))
  expect tune.bars[0].voices[0].map(event => event.note?.is_beamed else false) == [true, false]
}

test "notes that can't be placed are refused" {
  expect refusal_of(on_staff([" "])) == "1:1: there are no bars"
  expect refusal_of(on_staff(["O", "", "O"])).starts_with("3:3: a voice can only have one note")
  expect refusal_of(on_staff(["!", "O"], above: 3))
    .starts_with("2:3: this is in a bar line's column")
  expect pitches_in(on_staff(["O"], above: 29)) == "G9"
  expect refusal_of(on_staff(["O"], above: 30)) == "1:3: A9 is outside MIDI's range"
}

// Has one of each kind of mark.
const every_mark = """
  voices: 2

       |====|        :    |
  |----|=---|---r8.--O~~|~O---|--r1--||
  |   #@    |           |     |      ||
  |---------@-----------|-----|------||
  |                     |     |      ||
  |---r4----------------|-----|------||
  |          n*..       |     |      ||
  |-----------|---------|-----|------||
  |           |/        |     |      ||
  |---------------------|-----|------||
  """

// Returns the line and column of each cell that can be changed to `symbol` with no refusal, and no
// change to the music. It tries every blank cell, or for a space, every mark.
fn unnoticed(symbol: Char) -> Text {
  music = music_of(read_tune(every_mark))
  var cells = List<Text>()
  for index in 1..12 {
    for column in 0..40 {
      var lines = every_mark.lines().map(line => "{line}")
      line = lines[index].pad_end(40)
      if (line[column] is ' ' | '-') == (symbol == ' ') { continue }
      lines[index] = "{line[..column]}{symbol}{line[column + 1..]}"
      tune = expect_same_reading(lines.join("\n")) else continue
      if music_of(tune) == music { cells.push("{index + 1}:{column + 1}") }
    }
  }

  cells.join(" ")
}

test "a mark only makes no difference if it repeats what's already there" {
  expect unnoticed('|') == "2:6 2:11 2:25 12:13"  // These make a stem longer.
  expect unnoticed('n') == "4:19 6:10"            // These notes are natural already.

  // These rows of a stem already have a flag or a beam.
  expect unnoticed('=') == "3:5 3:12 4:5 4:8 11:12"
  expect [unnoticed('/'), unnoticed('\\')] == ["3:12", "3:12"]

  // Anywhere on the blank line, this makes a comment.
  expect unnoticed('%') == List.filled_by(40, column => "2:{column + 1}").join(" ")

  // All that can be erased is the end of a tie that runs on, and a needless natural.
  expect unnoticed(' ') == "4:24 9:12"
}

test "any other mark is refused or changes the music, wherever it's put" {
  expect unnoticed(each("@*Oo.~:#bxr01348[]Q!_".char_list())) == ""
}

test "a mark that stands alone is refused at its own place, or at the bracket that it's in" (
  seed: u32,
  bars: BarCount,
) {
  var rng = random.new(seed), lines = type_tune(seed, bars).text.lines().map(line => "{line}")
  var clearings = List<(Int, Int)>()
  for index in 7..lines.size {
    if lines[index].is_empty() or lines[index].starts_with("%") { continue }
    nearby = lines[index - 1..min(index + 2, lines.size)]
    for column in 2..lines[index].size + 3 {
      if nearby.all(
        line => [-1, 0, 1].all(side => (line.get(column + side) else ' ') is ' ' | '-')
      ) {
        clearings.push((index, column))
      }
    }
  }

  (index, column) = rng.choice(clearings) else panic("there's always room after a staff")
  line = lines[index].pad_end(column + 1)
  bracket = line[..column].find_last('[')
  is_inside = bracket is some(left) and not line[left..column].has(']')
  blamed = if is_inside { bracket else column } else { column }
  for symbol in "@*|=/\\.~:#bnxr4Q\t♯[{if is_inside { "" } else { "]" }}".chars {
    lines[index] = "{line[..column]}{symbol}{line[column + 1..]}"
    expect refusal_of(lines.join("\n")).starts_with("{index + 1}:{blamed + 1}: ")
  }
}

test "a draft is refused at the first note whose pitch depends on lining up" (
  seed: u32,
  bars: BarCount,
) {
  typed = type_tune(seed, bars, is_crowded: true)
  if typed.mistimed is some(place) {
    expect refusal_of(typed.draft).starts_with("{place}: this note's pitch depends on whether")
  }

  _ = expect_same_reading(typed.draft)
  expect expect_same_reading(typed.text) is not none
}
