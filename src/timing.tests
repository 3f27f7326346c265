import ./comparison { expect_same_reading }
import ./helpers { refusal_of, two_voices_in }
import ./pictures { on_staff }
import ./typist { BarCount, type_tune }

// Returns where a duet is refused for its timing, or else whatever is said of it.
fn mistimed_in(rows: [Str]) -> Text {
  refusal_of("voices: 2\n{on_staff(rows)}").trim_suffix(": {mistimed}")
}

test "notes that start together take accidentals from left to right" {
  expect two_voices_in(["|    ", "O  #O", "    |"]) == ("E5", "E#5")
  expect two_voices_in(["    |", "O  #O", "|"]) == ("E#5", "E5")
}

test "of two mistimed notes in a column, the upper is reported" {
  // The E on beat 2 is right of a sharp on beat 3, and the D on beat 4 is left of one.
  (heads, place) = each(("       #@  @   |", "3:14"), ("       #@ #@   |", "4:14"))
  expect mistimed_in(["r4         |   |", heads, "        |  @  #O", "           |", "", "r2"])
    == place
}

test "a note that ends a tie is never mistimed, but one that begins a tie may be" {
  // Voice 1's E starts with its bar, but is right of a sharp that comes halfway through.
  (heads, answer) = each(("O~     #O   O", "no problem"), ("O      #O   O", "3:15"))
  expect mistimed_in([":  !        :", heads, "        |", "", "", "     r2"]) == answer
  expect mistimed_in(["        |  |", "   #O   O~ O", "    |", "", "", "r2"]) == "3:11"
}

test "a head that's in both voices has a start in each" {
  (rest, answer) = each(("r2.", "no problem"), ("          r2.", "3:11"))
  expect mistimed_in(["r2  |   |    ", "   #@   @", "        |", "", "", rest]) == answer
}

test "a rest that's in both voices takes its real time in each" {
  // Both E's follow the rest, and voice 1's is right of voice 2's sharp. A triplet shortens the
  // rest in one voice, and a longer rest at the end makes up for that.
  early = on_staff(["        |  r2", "    #O  O", "     |", "", "r2.", "", "           r4"])
  late = on_staff(["        |  r4", "    #O  O", "     |", "", "r2.", "", "           r2"])
  expect refusal_of("voices: 2\n  [3]\n{early}") == "4:11: {mistimed}"
  expect refusal_of("voices: 2\n{late}  [3]") == "no problem"
}

test "a draft is refused at the first note whose pitch depends on lining up" (
  seed: u32,
  bars: BarCount,
) {
  typed = type_tune(seed, bars, is_crowded: true)
  if typed.mistimed is some(place) {
    expect refusal_of(typed.draft).starts_with("{place}: this note's pitch depends on whether")
  }

  _ = expect_same_reading(typed.draft)
  expect expect_same_reading(typed.text) is not none
}
