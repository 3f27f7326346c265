import ./pictures { on_staff }
import ./reader { read_tune }

// Returns each sound as its pitch, start and length.
fn sounds_in(text: Str) -> List<Text> {
  sounds_of(read_tune(text))
    .map(sound => "{sound.pitch.name()} {fraction(sound.start)} {fraction(sound.length)}")
}

test "tied notes are one sound, and repeated notes aren't" {
  staff = on_staff([
    `@.~~@~~!~~O~~~~@  @  r8  O`,
    `|   |     |    |  |`,
    `|   |/    |    |/ |`,
    `|   |/    |    |/ |`,
    `               |/`,
  ])
  expect sounds_in(staff) == ["F5 0 31/32", "F5 31/32 1/4", "F5 43/32 1"]
}
