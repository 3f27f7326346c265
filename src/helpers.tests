// Helpers for the tests of several modules.
import ./pictures { on_staff }
import ./pitch { Key }
import ./reader { read_tune }

// Returns the place and the message with which a text is refused, or else "no problem".
pub fn refusal_of(text: Str) -> Text {
  _ = read_tune(text) catch problem { return problem.reason.describe() }
  "no problem"
}

pub fn key_named(name: Str) -> Key { Key.from_name(name) else panic("there's no key {name}") }

// Returns the pitches, with r for a rest and | between bars.
pub fn pitches_in(text: Str, voice: Int = 0) -> Text {
  read_tune(text).bars
    .map(bar => bar.voices[voice].map(event => event.note?.pitch.name() else "r").join(" "))
    .join(" | ")
}

pub fn two_voices_in(rows: [Str]) -> (Text, Text) {
  text = "voices: 2\n{on_staff(rows)}"
  (pitches_in(text, voice: 0), pitches_in(text, voice: 1))
}
