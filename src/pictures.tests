// Helps tests to write a small staff without typing all of its lines.

// Five lines, with no bar lines and nothing on them.
pub const bare = "-----------\n\n-----------\n\n-----------\n\n-----------\n\n-----------\n"

// Draws `rows` over a blank staff, with the first of them on the top line, or `above` rows over it.
// A '!' in the first row stands for a whole bar line. The rows begin in column 3.
pub fn on_staff(rows: [Str], above: Int = 0) -> Text {
  var text = ""
  for index in 0..max(rows.size, above + 9) {
    var row = copy "  {rows.get(index) else ""}".pad_end(rows[0].size + 4).bytes
    is_on_staff = above <= index < above + 9
    for column, edit symbol in row {
      if symbol == '!' or (symbol == ' ' and is_on_staff and (index - above) % 2 == 0) {
        symbol = if is_on_staff { '-' } else { ' ' }
      }

      if is_on_staff and rows[0].get(column - 2) == '!' { symbol = '|' }
    }

    text += "{row.utf8_lossy()}\n"
  }

  text
}
