// Draws a tune in the notation that the reader takes.
import ./canvas { Canvas }
import ./layout { BarLayout, Glyph, lay_out }
import ./settings { Voices }
import ./staff { Cell, middle_line, top_line }
import ./stems { Direction }
import ./tune { Tune }

// A staff is only wider than this if it holds a single bar.
const page_width = 80

// A lone voice's stems point toward the middle line.
fn stem_direction(note: Glyph, voices: Voices) -> Direction {
  if voices == 2 { return Direction.of_voice(note.voice) }
  if note.cell.position < middle_line { :up } else { :down }
}

fn draw_stem(edit canvas: Canvas, note: Glyph, voices: Voices) {
  direction = stem_direction(note, voices)
  shape = note.event.value.shape
  if shape == :whole {
    if voices == 2 { canvas.write(note.cell.up(direction.rows), ":") }
    return
  }

  length = max(3, shape.flags + 1)
  for rows in 1..=length {
    cell = note.cell.up(rows * direction.rows)
    canvas.write(cell, "|")
    if rows > length - shape.flags {
      canvas.write(cell.right(1), if direction == :up { "\\" } else { "/" })
    }
  }
}

// Runs a tie on to its second note, behind stems and bar lines, unless something else is in the
// way.
fn extend_tie(edit canvas: Canvas, note: Glyph) {
  for column in note.cell.column + note.symbol().size..canvas.width {
    cell = Cell { ..note.cell, column }
    if canvas.at(cell) is some(symbol) and symbol != '|' { return }
    canvas.fill(cell, '~')
  }
}

fn draw_ledger_lines(edit canvas: Canvas, note: Glyph) {
  head = note.cell
  for position in min(head.position, 0)..=max(head.position, top_line) {
    if position % 2 != 0 or 0 <= position <= top_line { continue }
    sign_width = if position == head.position { note.sign.size } else { 0 }
    for column in head.column - sign_width - 1..=head.column + 1 {
      canvas.fill(Cell { position, column }, '-')
    }
  }
}

fn draw_staff(bars: [BarLayout], voices: Voices, is_last: Bool) -> Text {
  var canvas = Canvas.new(), glyphs = List<Glyph>()
  for bar in bars {
    left = canvas.width - 1
    for glyph in bar.glyphs { glyphs.push(Glyph { ..glyph, cell: glyph.cell.right(left) }) }
    canvas.add_bar_line(left + bar.width)
  }

  if is_last { canvas.add_bar_line(canvas.width) }
  for glyph in glyphs {
    canvas.write(glyph.cell.right(-glyph.sign.size), glyph.sign + glyph.symbol())
  }

  notes = glyphs.filter(glyph => glyph.event.note is not none)
  for note in notes { draw_stem(edit canvas, note, voices) }
  for note in notes {
    if note.event.note?.is_tied == true { extend_tie(edit canvas, note) }
  }

  for note in notes { draw_ledger_lines(edit canvas, note) }
  canvas.text()
}

pub fn draw(tune: Tune) -> Text {
  voices = tune.settings.voices
  var text = "{tune.settings.text()}\n", open_ties = List.filled(voices, false)
  var bars = List<BarLayout>()
  for bar in tune.bars {
    layout = lay_out(bar, tune.settings, edit open_ties)
    width = bars.sum(earlier => earlier.width) + layout.width + "||".size
    if width > page_width and not bars.is_empty() {
      // A staff's own rows never have two blank ones together, so this is the widest gap.
      text.add("{draw_staff(bars, voices, is_last: false)}\n\n")
      bars.clear()
    }

    bars.push(layout)
  }

  text + draw_staff(bars, voices, is_last: true)
}
