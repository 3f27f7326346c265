// Draws a tune in the notation that the reader takes.
import ./canvas { Canvas }
import ./layout { BarLayout, Glyph, Span, lay_out }
import ./reader { read_tune }
import ./settings { Voices }
import ./staff { Cell, middle_line, top_line }
import ./stems { Direction }
import ./tune { Tune }

// A staff is only wider than this if it holds a single bar.
const page_width = 80

const shortest_stem = 3

// Returns the runs of notes that a beam joins. Any other note is a group by itself.
fn beam_groups(notes: [Glyph], voices: Voices) -> List<List<Glyph>> {
  var groups = List<List<Glyph>>()
  for voice in 0..voices {
    var group = List<Glyph>()
    for note in notes {
      if note.voice != voice { continue }
      group.push(note)
      if note.event.note?.is_beamed == false { groups.push(replace(edit group, [])) }
    }
  }

  groups
}

// A lone voice's stems point toward the middle line.
fn stem_direction(group: [Glyph], voices: Voices) -> Direction {
  if voices == 2 { return Direction.of_voice(group[0].voice) }
  if group.sum(note => note.cell.position - middle_line) < 0 { :up } else { :down }
}

// Returns the position where a group's stems end. Its beams have to clear all the `glyphs` that
// they pass, including rests and the other voice.
fn stem_tip(group: [Glyph], glyphs: [Glyph], direction: Direction) -> Int {
  from = glyphs.partition_point(glyph => glyph.cell.column < group[0].cell.column)
  to = glyphs.partition_point(glyph => glyph.cell.column <= group[group.size - 1].cell.column)
  var furthest = group[0].cell.position * direction.rows, length = shortest_stem
  for glyph in glyphs[from..to] {
    furthest = max(furthest, glyph.cell.position * direction.rows)
  }

  for note in group { length = max(length, note.flags() + 1) }
  (furthest + length) * direction.rows
}

// Draws what `group[index]` has at one level of its stem: a flag, a beam to the next note, or a
// stub.
fn draw_beam(edit canvas: Canvas, group: [Glyph], index: Int, level: Int, cell: Cell, flag: Str) {
  if group.size == 1 {
    canvas.write(cell.right(1), flag)
  } else if group.get(index + 1) is some(next) and next.flags() > level {
    canvas.write(cell.right(1), "=".repeat(next.cell.column - cell.column - 1))
  } else if index == 0 {
    canvas.write(cell.right(1), "=")
  } else if group[index - 1].flags() <= level {
    canvas.write(cell.right(-1), "=")
  }
}

fn draw_stems(edit canvas: Canvas, group: [Glyph], glyphs: [Glyph], voices: Voices) {
  direction = stem_direction(group, voices)
  if group[0].event.value.shape == :whole {
    if voices == 2 { canvas.write(group[0].cell.up(direction.rows), ":") }
    return
  }

  tip = stem_tip(group, glyphs, direction)
  flag: Str = if direction == :up { "\\" } else { "/" }
  for index, note in group {
    for level in 0..(tip - note.cell.position).abs() {
      cell = Cell { ..note.cell, position: tip - level * direction.rows }
      canvas.write(cell, "|")
      if level < note.flags() { draw_beam(edit canvas, group, index, level, cell, flag) }
    }
  }
}

// Runs a tie on to its second note, behind stems and bar lines, unless something else is in the
// way.
fn extend_tie(edit canvas: Canvas, note: Glyph) {
  for column in note.cell.column + note.symbol().size..canvas.width {
    cell = Cell { ..note.cell, column }
    if canvas.at(cell) is some(symbol) and symbol != '|' { return }
    canvas.fill(cell, '~')
  }
}

fn draw_ledger_lines(edit canvas: Canvas, note: Glyph) {
  head = note.cell
  for position in min(head.position, 0)..=max(head.position, top_line) {
    if position % 2 != 0 or 0 <= position <= top_line { continue }
    sign_width = if position == head.position { note.sign.size } else { 0 }
    for column in head.column - sign_width - 1..=head.column + 1 {
      canvas.fill(Cell { position, column }, '-')
    }
  }
}

fn bracket_text(span: Span) -> Text {
  number = span.ratio.name()
  dashes = span.right - span.left - 1 - number.size
  "[{"-".repeat(dashes / 2)}{number}{"-".repeat(dashes - dashes / 2)}]"
}

// Each goes on the nearest row that clears all that's in its columns, or next to them. So they have
// to be drawn last.
fn draw_brackets(edit canvas: Canvas, spans: [Span]) {
  if spans.is_empty() { return }
  outline = canvas.outline()
  for span in spans {
    var below = -1, above = top_line + 1
    for (lowest, highest) in outline[span.left - 1..span.right + 2] {
      below = min(below, lowest - 1)
      above = max(above, highest + 1)
    }

    position = if Direction.of_voice(span.voice) == :up { above } else { below }
    canvas.write(Cell { position, column: span.left }, bracket_text(span))
  }
}

fn draw_staff(bars: [BarLayout], voices: Voices, is_last: Bool) -> Text {
  var canvas = Canvas.new(), glyphs = List<Glyph>(), spans = List<Span>()
  for bar in bars {
    left = canvas.width - 1
    for glyph in bar.glyphs { glyphs.push(Glyph { ..glyph, cell: glyph.cell.right(left) }) }
    for span in bar.spans {
      spans.push(Span { ..span, left: left + span.left, right: left + span.right })
    }

    canvas.add_bar_line(left + bar.width)
  }

  if is_last { canvas.add_bar_line(canvas.width) }
  for glyph in glyphs {
    canvas.write(glyph.cell.right(-glyph.sign.size), glyph.sign + glyph.symbol())
  }

  notes = glyphs.filter(glyph => glyph.event.note is not none)
  for group in beam_groups(notes, voices) { draw_stems(edit canvas, group, glyphs, voices) }
  for note in notes {
    if note.event.is_tied() { extend_tie(edit canvas, note) }
  }

  for note in notes { draw_ledger_lines(edit canvas, note) }
  draw_brackets(edit canvas, spans)
  canvas.text()
}

fn draw_staves(tune: Tune) -> Text {
  voices = tune.settings.voices
  var text = "{tune.settings.text()}\n", open_ties = List.filled(voices, false)
  var bars = List<BarLayout>()
  for bar in tune.bars {
    layout = lay_out(bar, tune.settings, edit open_ties)
    width = bars.sum(earlier => earlier.width) + layout.width + "||".size
    if width > page_width and not bars.is_empty() {
      // A staff's own rows never have two blank ones together, so this is the widest gap.
      text.add("{draw_staff(bars, voices, is_last: false)}\n\n")
      bars.clear()
    }

    bars.push(layout)
  }

  text + draw_staff(bars, voices, is_last: true)
}

// Reads its own drawing back, so that a mistake in the layout can't change the music unnoticed.
pub fn draw(tune: Tune) -> Text {
  // This holds because of the check below, and keeps that from being dropped or loosened.
  spec shown = read_tune(result)
  claim shown.settings == tune.settings and shown.bars.size == tune.bars.size
  claim every index in 0..tune.bars.size { shown.bars[index].voices == tune.bars[index].voices }

  text = draw_staves(tune)
  drawn = read_tune(text) catch problem {
    panic("the drawing can't be read: {problem.reason.describe()}")
  }

  if not drawn.is_same_music(tune) { panic("the drawing doesn't show the tune") }
  text
}
