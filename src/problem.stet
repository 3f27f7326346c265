// What's wrong with a tune's text, and where.

// Lines and columns count from 1.
pub data Place { line: Int, column: Int }

pub data Problem { place: Place, message: Text }

pub fn Place.problem(self, message: Str) -> Problem { Problem { place: self, message } }

// Writes it as compilers do, so that an editor can jump to the place.
pub fn Problem.describe(self) -> Text { "{@place.line}:{@place.column}: {@message}" }
