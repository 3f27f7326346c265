// The typist's paper. Rows count up from a staff's bottom line.

pub data Page { has_ledger_lines: Bool, cells: Map<(Int, Int), Char> = Map() }

pub fn Page.write(edit self, row: Int, column: Int, text: Str) {
  for offset, symbol in text.char_list() { @cells[(row, column + offset)] = symbol }
}

// Runs behind stems and bar lines, and stops at anything else.
pub fn Page.run_tie(edit self, row: Int, from: Int, to: Int) {
  for column in from..to {
    if @cells.get_or_insert((row, column), '~') is not '~' | '|' { return }
  }
}

// Returns how far the staff and its marks reach in these columns, in the direction of `way`.
pub fn Page.furthest_row(self, from: Int, to: Int, way: Int) -> Int {
  var furthest = if way > 0 { 8 } else { 0 }
  for (row, column), _ in @cells {
    if from <= column <= to and row * way > furthest * way { furthest = row }
  }

  furthest
}

// Returns its lines of text, and the index of the staff's top line among them.
fn Page.lines(self) -> (List<Text>, Int) {
  var top = 8, bottom = 0, width = 0
  for (row, column), _ in @cells {
    top = max(top, row)
    bottom = min(bottom, row)
    width = max(width, column + 1)
  }

  var lines = List<Text>()
  for row in reverse bottom..top + 1 {
    var line = ""
    for column in 0..max(width, 2) {
      is_line = row % 2 == 0 and (0 <= row <= 8 or (@has_ledger_lines and column > 0))
      line.push_char(@cells.get((row, column)) else if is_line { '-' } else { ' ' })
    }

    lines.push(line.trim_end())
  }

  (lines, top - 8)
}

// Leaves the narrowest gap that tells the staves apart. Also returns each top line's number.
pub fn join_pages(settings: [Text], pages: [Page]) -> (Text, List<Int>) {
  staves = pages.map(page => page.lines())
  var gap = 1
  for (rows, _) in staves {
    for run in rows.chunks_by(row => row.is_empty()) {
      if run[0].is_empty() { gap = max(gap, run.size + 1) }
    }
  }

  var lines = copy settings, top_lines = List<Int>()
  for index, (rows, top) in staves {
    lines.grow_by(gap, "")
    if index % 2 == 1 { lines.push("% Staff {index + 1}: O @ |---|") }
    top_lines.push(lines.size + top + 1)
    lines.extend(rows)
  }

  (lines.join("\n"), top_lines)
}
