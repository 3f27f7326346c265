import ./pictures { on_staff }
import ./reader { read_tune }
import ./rhythm { ticks_per_whole }

// Returns each sound as its pitch, start and length.
fn sounds_in(text: Str) -> List<Text> {
  sounds_of(read_tune(text))
    .map(sound => "{sound.pitch.name()} {fraction(sound.start)} {fraction(sound.length)}")
}

test "tied notes are one sound, and repeated notes aren't" {
  staff = on_staff([
    `@.~~@~~!~~O~~~~@  @  r8  O`,
    `|   |     |    |  |`,
    `|   |/    |    |/ |`,
    `|   |/    |    |/ |`,
    `               |/`,
  ])
  expect sounds_in(staff) == ["F5 0 31/32", "F5 31/32 1/4", "F5 43/32 1"]
}

test "each voice keeps its own time and ties, and both start each bar together" {
  staff = on_staff([
    `|     |   !  |    !      `,
    `O     O~~~ ~~O`,
    `@  @~ @          `,
    `|  |  |      O       O`,
    `             |       |`,
  ])
  expect sounds_in("voices: 2\n{staff}")
    == ["E5 0 1/2", "D5 0 1/4", "D5 1/4 1/2", "E5 1/2 1", "C5 1 1/2", "C5 3/2 1/2"]
}

// The rest of this file is a model, written from the spec's words. It types a staff one note at a
// time, and keeps what that should sound like, without calling any of the program's code.

table Sign | typed: Str | semitones: Int {
  sharp    | "#"        | 1
  flat     | "b"        | -1
  natural  | "n"        | 0
}

// Rows count down from the top line. The key is D major, and `in_key` is its sharp, if any.
table Row | index: Int | white_key: Int | in_key: Int {
  f5      | 0          | 77             | 1
  e5      | 1          | 76             | 0
  f4      | 7          | 65             | 1
}

table Length     | head: Str | flag: Str | sixteenths: Int {
  half           | "O"       | ""        | 8
  dotted_quarter | "@."      | ""        | 6
  eighth         | "@"       | "/"       | 2
  dotted_eighth  | "@."      | "/"       | 3
}

type Stroke = note(voice: Voice, Row, Sign?, Length, is_tied: Bool) | quarter_rest | bar_line
type Voice = Int where 0 <= it <= 1
data Heard { start: Int, voice: Int, midi: Int, length: Int }

type Model {
  rows: List<Text> = List.filled(11, "  "),  // These begin two rows above the staff.
  heard: List<Heard> = [],
  clocks: [Int; 2] = [0, 0],
  signs: Map<Row, Int> = Map(),
  in_bar: List<(Heard, Row, Sign?)> = [],
  is_refused: Bool = false,
}

fn Model.type_column(edit self, cells: [(Int, Text)]) {
  for index, edit row in @rows {
    row.add((cells.first_where(cell => cell.0 == index - 2)?.1 else "").pad_end(6))
  }
}

fn Model.type_note(edit self, voice: Voice, row: Row, sign: Sign?, length: Length, tie: Str) {
  stem = if voice == 0 { -1 } else { 1 }
  @type_column([
    (row.index, "{sign?.typed else " "}{length.head}{tie}"),
    (row.index + stem, " |{length.flag}"),
  ])
  @clocks[voice] += length.sixteenths
}

// Voices of the same length have to sound the same if they're taken in order of time.
fn Model.check_timing(edit self) {
  if @clocks[0] != @clocks[1] { return }
  var signs = Map<Row, Int>()
  for (sound, row, sign) in @in_bar.sorted_by(note => note.0.start) {
    if sign is some(written) { signs[row] = written.semitones }
    if sound.midi != row.white_key + (signs.get(row) else row.in_key) { @is_refused = true }
  }
}

fn Model.end_bar(edit self) {
  @check_timing()
  @in_bar.clear()
  @type_column([0, 1, 2, 3, 4, 5, 6, 7, 8].map(index => (index, "|")))
  @clocks = [max(@clocks[0], @clocks[1]); 2]
  @signs.clear()
}

fn Model.apply(edit self, stroke: Stroke) {
  match stroke {
    :bar_line => @end_bar()
    :quarter_rest => {
      @type_column([(4, "r4")])
      for edit clock in @clocks { clock += 4 }
    }
    :note(voice, row, sign, length, is_tied) => {
      if sign is some(written) { @signs[row] = written.semitones }
      midi = row.white_key + (@signs.get(row) else row.in_key)
      var sound = Heard { start: @clocks[voice], voice, midi, length: length.sixteenths }
      @in_bar.push((sound, row, sign))
      @type_note(voice, row, sign, length, if is_tied { "~" } else { "" })
      if is_tied {
        if length == :half { @end_bar() }
        @type_note(voice, row, none, :eighth, "")
        sound.length += 2
      }

      @heard.push(sound)
    }
  }
}

fn Model.text(self) -> Text {
  var text = "key: D\nvoices: 2\n"
  for index, row in @rows {
    text.add("{if index >= 2 and index % 2 == 0 { row.replace(" ", "-") } else { row }}\n")
  }

  text
}

test "the sounds match the model's" (strokes: List<Stroke>) {
  var model = Model {}
  model.apply(:quarter_rest)
  for stroke in strokes { model.apply(stroke) }
  model.check_timing()
  if model.is_refused {
    expect read_tune(model.text()) fails
    return
  }

  sounds = sounds_of(read_tune(model.text()))
  sixteenth = ticks_per_whole / 16
  expect sounds.map(sound => (sound.start, sound.voice, sound.pitch.midi(), sound.length))
    == model.heard
      .map(
        heard => (
          Time(sixteenth * heard.start),
          heard.voice + 1,
          heard.midi,
          sixteenth * heard.length,
        )
      )
      .sorted()
}
