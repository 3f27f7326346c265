// Splits a text into lines, and says which of them are comments.
import ./problem { Place }

// Refuses a lone CR that hides anything, since an editor may show what follows it as a line of its
// own.
pub fn split_lines(text: Str) -> List<Str> {
  lines = text.lines()
  for index, line in lines {
    if line.cut('\r') is (before, some(after)) and not after.is_blank() {
      fail Place { line: index + 1, column: before.char_count() + 1 }.problem(
        "this CR has no LF after it, so it doesn't end the line: use LF or CR LF"
      )
    }
  }

  lines
}

pub fn is_comment(line: Str) -> Bool { line.trim_start().starts_with("%") }

// Returns the place where `lines[index]` begins.
pub fn line_start(index: Int) -> Place { Place { line: index + 1, column: 1 } }
