import ./pictures { on_staff }
import ./reader { read_tune }

// Returns each sound as its pitch, start and length.
fn sounds_in(text: Str) -> List<Text> {
  sounds_of(read_tune(text))
    .map(sound => "{sound.pitch.name()} {fraction(sound.start)} {fraction(sound.length)}")
}

test "tied notes are one sound, and repeated notes aren't" {
  staff = on_staff([
    `@.~~@~~!~~O~~~~@  @  r8  O`,
    `|   |     |    |  |`,
    `|   |/    |    |/ |`,
    `|   |/    |    |/ |`,
    `               |/`,
  ])
  expect sounds_in(staff) == ["F5 0 31/32", "F5 31/32 1/4", "F5 43/32 1"]
}

test "each voice keeps its own time and ties, and both start each bar together" {
  staff = on_staff([
    `|     |   !  |    !      `,
    `O     O~~~ ~~O`,
    `@  @~ @          `,
    `|  |  |      O       O`,
    `             |       |`,
  ])
  expect sounds_in("voices: 2\n{staff}")
    == ["E5 0 1/2", "D5 0 1/4", "D5 1/4 1/2", "E5 1/2 1", "C5 1 1/2", "C5 3/2 1/2"]
}
