// Decides where a bar's notes and rests go, and which notes need an accidental.
import ./pitch { Alteration }
import ./rhythm { Ratio, ticks_per_256th }
import ./settings { Settings }
import ./staff { Cell, middle_line }
import ./tune { Bar, Event, total_ticks }

// `sign` is the accidental to draw before the head, or is empty.
pub data Glyph { voice: Int, event: Event, cell: Cell, sign: Text = "" }

// `left` and `right` are the columns of a tuplet's '[' and ']'.
pub data Span { voice: Int, ratio: Ratio, left: Int, right: Int }

// The glyphs run from left to right. The opening bar line is column 0, and the closing one `width`.
pub data BarLayout { glyphs: List<Glyph>, spans: List<Span>, width: Int }

data TimedGlyph { glyph: Glyph, start: Int, ends_tie: Bool }

pub fn Glyph.flags(self) -> Int { @event.value.shape.flags }

// Returns the head or the rest, with its dots and the start of its tie.
pub fn Glyph.symbol(self) -> Text {
  value = @event.value
  dots = ".".repeat(value.dots)
  if @event.note is none { return "r{value.shape.denominator}{dots}" }
  head = if value.shape is :whole | :half { "O" } else { "@" }
  "{head}{dots}{if @event.is_tied() { "~" } else { "" }}"
}

table sign_for(alteration: Alteration) -> Str {
  -2 => "bb"
  -1 => "b"
  0  => "n"
  1  => "#"
  2  => "x"
}

fn position_of(event: Event, voice: Int, settings: Settings) -> Int {
  if event.note is some(note) { return note.pitch.step - settings.clef.bottom_line_step }
  if settings.voices == 1 { middle_line + 1 } else { [middle_line + 3, middle_line - 3][voice] }
}

// Returns both voices' glyphs in order of time, with no columns yet.
fn in_time_order(bar: Bar, settings: Settings, edit open_ties: [Bool]) -> List<TimedGlyph> {
  var timed = List<TimedGlyph>()
  for voice, events in bar.voices {
    var start = 0
    for event in events {
      cell = Cell { position: position_of(event, voice, settings), column: 0 }
      timed.push(TimedGlyph {
        glyph: Glyph { voice, event, cell },
        start,
        ends_tie: open_ties[voice],
      })

      open_ties[voice] = event.is_tied()
      start += event.ticks()
    }
  }

  timed.sort_by_int(item => item.start)
  timed
}

fn add_signs(edit timed: [TimedGlyph], settings: Settings) {
  // None means that a tie has brought another pitch to the row. The next note there gets its
  // accidental either way, so that a person reading it is in no doubt.
  var in_force = Map<Int, Alteration?>()
  for edit item in timed {
    pitch = item.glyph.event.note?.pitch else continue
    edit current = in_force.get_or_insert(pitch.step, settings.key.alteration_at(pitch.step))
    if current == pitch.alteration { continue }
    if item.ends_tie {
      current = none
    } else {
      current = pitch.alteration
      item.glyph.sign = sign_for(pitch.alteration)
    }
  }
}

// Glyphs that start together share a column if the first voice is above the second, and a rest
// moves out of the way for that. Voices that meet or cross stand side by side.
fn into_columns(take together: List<Glyph>) -> List<List<Glyph>> {
  if together.size == 1 { return [together] }

  var upper = together[0], lower = together[1]
  if upper.event.note is none {
    upper.cell.position = max(upper.cell.position, lower.cell.position + 2)
  } else if lower.event.note is none {
    lower.cell.position = min(lower.cell.position, upper.cell.position - 2)
  }

  if upper.cell.position > lower.cell.position { [[upper, lower]] } else { [[upper], [lower]] }
}

// Longer waits get more room, though less than in proportion, as in printed music.
fn room_for(ticks: Int) -> Int { max(4, 2 + (ticks / ticks_per_256th).isqrt() / 2) }

// A silent bar gets a whole rest's room, however long it lasts.
fn written_ticks(bar: Bar) -> Int {
  bar.voices.map(events => total_ticks(events)).max() else panic("a tune has at least one voice")
}

// Returns the bracket that ends at a glyph, if any. `open` is where its voice's bracket began.
fn close_span(glyph: Glyph, edit open: Int?) -> Span? {
  tuplet = try glyph.event.tuplet
  left = open.take() else glyph.cell.column - 1
  if not tuplet.is_last {
    open = left
    return none
  }

  right = max(glyph.cell.column + glyph.symbol().size, left + "[-{tuplet.ratio.name()}-".size)
  Span { voice: glyph.voice, ratio: tuplet.ratio, left, right }
}

// `open_ties` says for each voice whether its latest note is tied.
pub fn lay_out(bar: Bar, settings: Settings, edit open_ties: [Bool]) -> BarLayout {
  var timed = in_time_order(bar, settings, edit open_ties)
  add_signs(edit timed, settings)

  var glyphs = List<Glyph>(), column = 3
  var spans = List<Span>(), open_spans: [Int?; 2] = [none, none]
  moments = timed.chunks_by(item => item.start)
  for index, moment in moments {
    var latest_head = column
    for stacked in into_columns(moment.map(item => item.glyph)) {
      for glyph in stacked { latest_head = max(latest_head, column + glyph.sign.size) }
      for glyph in stacked {
        placed = Glyph { ..glyph, cell: glyph.cell.right(latest_head) }
        column = max(column, latest_head + glyph.symbol().size + 2)
        if close_span(placed, edit open_spans[glyph.voice]) is some(span) {
          // This leaves a space before the next bracket, which begins just left of its first head.
          column = max(column, span.right + 3)
          spans.push(span)
        }

        glyphs.push(placed)
      }
    }

    next_start = if moments.get(index + 1) is some(next) {
      next[0].start
    } else {
      written_ticks(bar)
    }

    column = max(column, latest_head + room_for(next_start - moment[0].start))
  }

  BarLayout { glyphs, spans, width: column }
}
