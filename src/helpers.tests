// Helpers for the tests of several modules.
import ./pitch { Key }
import ./reader { read_tune }

// Returns the place and the message with which a text is refused, or else "no problem".
pub fn refusal_of(text: Str) -> Text {
  _ = read_tune(text) catch problem { return problem.reason.describe() }
  "no problem"
}

pub fn key_named(name: Str) -> Key { Key.from_name(name) else panic("there's no key {name}") }
