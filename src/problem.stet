// What's said of a tune's text, and where.

// Lines and columns count from 1.
pub data Place { line: Int, column: Int }

// Something that the user is told of a place. By itself it doesn't stop the command.
pub data Notice { place: Place, message: Text }

// Writes it as compilers do, so that an editor can jump to the place.
pub fn Notice.describe(self) -> Text { "{@place.line}:{@place.column}: {@message}" }

// The failure that refuses a tune.
pub data Problem { reason: Notice }

pub fn Place.problem(self, message: Str) -> Problem {
  Problem { reason: Notice { place: self, message } }
}
