import ./helpers { pitches_in, two_voices_in }
import ./pictures { on_staff }

test "the row, the clef and the key give the pitch" {
  staff = on_staff(["O    !      ", "  O    r4", "", "", "          O"])
  expect pitches_in(staff) == "F5 E5 | r B4"
  expect pitches_in("key: G\n{staff}") == "F#5 E5 | r B4"
  expect pitches_in("clef: bass\nkey: Eb\n{staff}") == "Ab3 G3 | r D3"
}

test "each accidental replaces the key's, and doesn't add to it" {
  expect pitches_in("key: G\n{on_staff(["O #O nO bO bbO ##O xO"])}")
    == "F#5 F#5 F5 Fb5 Fbb5 F##5 F##5"
}

test "an accidental holds until the bar ends" {
  expect pitches_in(on_staff(["O #O r4 O ! O bO O nO O"])) == "F5 F#5 r F#5 | F5 Fb5 Fb5 F5 F5"
  expect pitches_in("key: G\n{on_staff(["nO O ! O"])}") == "F5 F5 | F#5"
  expect pitches_in("{on_staff(["#O"])}\n{on_staff(["O"])}") == "F#5 | F5"
}

test "an accidental doesn't reach another row, even an octave away" {
  expect pitches_in(on_staff(["#O      O", "   O", "", "", "", "", "", "     O"]))
    == "F#5 E5 F4 F#5"
}

test "an accidental reaches the other voice, but not a note that's tied" {
  expect two_voices_in([" |      ", "#@  @", "    |"]) == ("E#5", "E#5")
  expect two_voices_in(["|      |  |", "@~ #@  @  @", "    |"]) == ("E5 E5 E#5", "E#5")
}
