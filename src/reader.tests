import ./pictures { on_staff }

// Returns the pitches, with r for a rest and | between bars.
fn pitches_in(text: Str, voice: Int = 0) -> Text {
  read_tune(text).bars
    .map(bar => bar.voices[voice].map(event => event.note?.pitch.name() else "r").join(" "))
    .join(" | ")
}

fn problem_in(text: Str) -> Text {
  _ = read_tune(text) catch problem { return problem.describe() }
  "no problem"
}

test "the row, the clef and the key give the pitch" {
  staff = on_staff(["O    !      ", "  O    r4", "", "", "          O"])
  expect pitches_in(staff) == "F5 E5 | r B4"
  expect pitches_in("key: G\n{staff}") == "F#5 E5 | r B4"
  expect pitches_in("clef: bass\nkey: Eb\n{staff}") == "Ab3 G3 | r D3"
}

test "each accidental replaces the key's, and doesn't add to it" {
  expect pitches_in("key: G\n{on_staff(["O #O nO bO bbO ##O xO"])}")
    == "F#5 F#5 F5 Fb5 Fbb5 F##5 F##5"
}

test "an accidental holds until the bar ends" {
  expect pitches_in(on_staff(["O #O r4 O ! O bO O nO O"])) == "F5 F#5 r F#5 | F5 Fb5 Fb5 F5 F5"
  expect pitches_in("key: G\n{on_staff(["nO O ! O"])}") == "F5 F5 | F#5"
  expect pitches_in("{on_staff(["#O"])}\n{on_staff(["O"])}") == "F#5 | F5"
}

test "an accidental doesn't reach another row, even an octave away" {
  expect pitches_in(on_staff(["#O      O", "   O", "", "", "", "", "", "     O"]))
    == "F#5 E5 F4 F#5"
}

test "bar lines and the ends of staves divide the bars" {
  expect pitches_in(on_staff(["! O !! O !!"])) == "F5 | F5"
  expect pitches_in(on_staff(["! O !  ! O"])) == "F5 |  | F5"
  expect pitches_in("{on_staff(["O"])}\n{on_staff(["r1"])}") == "F5 | r"
  expect read_tune(on_staff(["O ! O"])).bars.map(bar => bar.place.column) == [1, 5]
}

test "a beam joins neighboring notes, over any rests" {
  tune = read_tune(on_staff(["|=|======|  |=  |=|", "@ @  r8  @  @   @ @"]))
  expect tune.bars[0].voices[0].map(event => event.note?.is_beamed else false)
    == [true, true, false, false, false, true, false]
  expect problem_in(on_staff(["|===|", "| O |", "@   @"]))
    == "3:3: a beam has to lead to the next note of its voice and bar"
}

test "a tie takes an accidental into the next bar for one note only" {
  expect pitches_in(on_staff(["#O~~!~~O~ ! O O"])) == "F#5 | F#5 | F#5 F5"
  expect pitches_in(on_staff(["#O~ ! #O O"])) == "F#5 | F#5 F#5"
  expect pitches_in("key: G\n{on_staff(["nO~ !"])}\n{on_staff(["O O"])}") == "F5 | F5 F#5"
}

test "a tie has to end on the same pitch" {
  rows: List<Str> = each(["O~"], ["O~ r1 O"], ["O~   ", "   O"], ["O~ !  ! O"])
  expect problem_in(on_staff(rows)).starts_with("1:3: the next thing in this note's voice")
  expect problem_in(on_staff(["O~ #O"])).starts_with("1:3: this note is tied to one whose")
  expect problem_in(on_staff(["O ~O"])).starts_with("1:5: this '~' isn't part of a tie")
}

fn two_voices_in(rows: [Str]) -> (Text, Text) {
  text = "voices: 2\n{on_staff(rows)}"
  (pitches_in(text, voice: 0), pitches_in(text, voice: 1))
}

test "stems separate two voices, even if they cross or share a head" {
  expect two_voices_in(["|  |     |", "@  |  @  |", "@  |  |  @", "|  @  |  |"])
    == ("E5 C5 D5", "D5 E5 D5")
}

test "a colon gives a whole note its voice, and its row gives a rest one" {
  expect two_voices_in([":  r2        ", "O", "O", ":", "      r4", "         r1"])
    == ("E5 r r", "D5 r r")
  expect problem_in("voices: 2\n{on_staff(["O"])}").starts_with("2:3: put a ':' above this")
  expect problem_in(on_staff(["O", ":", "O"])) == "2:3: two heads can't share a colon"
}

test "an accidental reaches the other voice, but not a note that's tied" {
  expect two_voices_in([" |      ", "#@  @", "    |"]) == ("E#5", "E#5")
  expect two_voices_in(["|      |  |", "@~ #@  @  @", "    |"]) == ("E5 E5 E#5", "E#5")
}

test "a beam can't join the two voices" {
  expect problem_in("voices: 2\n{on_staff(["    @", "    |", "|===|", "|", "@"])}")
    == "6:3: a beam has to lead to the next note of its voice and bar"
}

test "a beam can't end on the other voice's stem, even in the column of its own next note" {
  staff = on_staff([`     |\`, `     |`, `     @`, `     @`, `|====|`, `|    |`, `@`])
  expect problem_in("voices: 2\n{staff}")
    == "8:3: a beam has to lead to the next note of its voice and bar"
}

test "a lone voice's beam may join a stem that goes up to one that goes down" {
  tune = read_tune(on_staff(["    @", "    |", "|===|", "|", "@"]))
  expect tune.bars[0].voices[0].map(event => event.note?.is_beamed else false) == [true, false]
}

test "notes that can't be placed are refused" {
  expect problem_in(on_staff([" "])) == "1:1: there are no bars"
  expect problem_in(on_staff(["O", "", "O"])).starts_with("3:3: a voice can only have one note")
  expect problem_in(on_staff(["!", "O"], above: 3))
    .starts_with("2:3: this is in a bar line's column")
  expect pitches_in(on_staff(["O"], above: 29)) == "G9"
  expect problem_in(on_staff(["O"], above: 30)) == "1:3: A9 is outside MIDI's range"
}
