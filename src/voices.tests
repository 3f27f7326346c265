import ./helpers { refusal_of, two_voices_in }
import ./pictures { on_staff }

test "stems separate two voices, even if they cross or share a head" {
  expect two_voices_in(["|  |     |", "@  |  @  |", "@  |  |  @", "|  @  |  |"])
    == ("E5 C5 D5", "D5 E5 D5")
}

test "a colon gives a whole note its voice, and its row gives a rest one" {
  expect two_voices_in([":  r2        ", "O", "O", ":", "      r4", "         r1"])
    == ("E5 r r", "D5 r r")
  expect refusal_of("voices: 2\n{on_staff(["O"])}").starts_with("2:3: put a ':' above this")
  expect refusal_of(on_staff(["O", ":", "O"])) == "2:3: two heads can't share a colon"
}
