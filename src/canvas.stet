// One staff that's being drawn. It grows upward and downward as needed.
import ./staff { Cell, top_line }

pub type Canvas { symbols: Map<Cell, Char> = Map(), pub readonly width: Int = 0 }

pub fn Canvas.new() -> Canvas {
  var canvas = Canvas {}
  canvas.add_bar_line(0)
  canvas
}

pub fn Canvas.at(self, cell: Cell) -> Char? { @symbols.get(cell) }

// Writes from `start` rightward.
pub fn Canvas.write(edit self, start: Cell, text: Str) {
  for offset, symbol in text.char_list() {
    cell = start.right(offset)
    if @symbols.has(cell) { panic("the layout gives each mark cells of its own") }
    @symbols[cell] = symbol
  }
}

// Draws behind whatever is in the cell.
pub fn Canvas.fill(edit self, cell: Cell, symbol: Char) {
  if not @symbols.has(cell) { @symbols[cell] = symbol }
}

// The staff ends at the latest bar line.
pub fn Canvas.add_bar_line(edit self, column: Int) {
  for position in 0..=top_line { @write(Cell { position, column }, "|") }
  @width = column + 1
}

// Returns the lowest and the highest position that each column uses, with the staff's own lines.
pub fn Canvas.outline(self) -> List<(Int, Int)> {
  var outline = List.filled(@width, (0, top_line))
  for cell, _ in @symbols {
    (lowest, highest) = outline[cell.column]
    outline[cell.column] = (min(lowest, cell.position), max(highest, cell.position))
  }

  outline
}

pub fn Canvas.text(self) -> Text {
  var highest = top_line, lowest = 0
  for cell, _ in @symbols {
    highest = max(highest, cell.position)
    lowest = min(lowest, cell.position)
  }

  var text = ""
  for position in reverse lowest..highest + 1 {
    background: Char = if 0 <= position <= top_line and position % 2 == 0 { '-' } else { ' ' }
    var row = ""
    for column in 0..@width {
      row.push_char(@at(Cell { position, column }) else background)
    }

    text.add("{row.trim_end()}\n")
  }

  text
}
