// Reads the notes, rests and bar lines that are drawn on one staff, without working out any pitch.
import ./pitch { Alteration }
import ./rhythm { Dots, RealTicks, Shape, Tuplet, Value }
import ./settings { Voices }
import ./staff { Cell, Staff, middle_line, top_line }
import ./stems { Direction, Stem, is_filled_head, is_head, read_stems }

pub data Head { sign: Alteration?, stem: Stem?, is_tied: Bool }

// A note, or a rest if it has no head. `direction` is the way that a note's stem or a whole note's
// colon points, or the side of the middle line that a rest is on. `tuplets` has its part in each
// voice's tuplet, which is added once the staff has been read.
pub data Mark {
  cell: Cell,
  value: Value,
  direction: Direction?,
  head: Head?,
  tuplets: [Tuplet?; 2] = [none, none],
}

// Of two voices, a mark that points neither way is in both.
pub fn Mark.is_in_voice(self, voice: Int, voices: Voices) -> Bool {
  voices == 1 or (@direction?.voice else voice) == voice
}

pub fn Mark.tuplet_in(self, voice: Int) -> Tuplet? {
  @tuplets[if voice == 0 { 0 } else { 1 }]
}

pub fn Mark.ticks_in(self, voice: Int) -> RealTicks {
  // Only that voice's tuplet changes its length there.
  spec ratio = @tuplet_in(voice)?.ratio
  claim result * (ratio?.count else 1) == @value.ticks() * (ratio?.time else 1)

  @value.real_ticks(@tuplet_in(voice))
}

// A bar line is its column.
pub data Marks { marks: List<Mark>, bar_lines: List<Int> }

// Says that both lists run from left to right.
pub spec fn Marks.are_in_order(self) -> Bool {
  @marks.sorted((a, b) => a.cell.column < b.cell.column) and @bar_lines.sorted((a, b) => a < b)
}

// Reads the characters from `cell` rightward for as long as they're wanted, and moves past them.
fn read_run(edit staff: Staff, edit cell: Cell, is_wanted: fn(u8) -> Bool) -> Text {
  var run = ""
  while is_wanted(staff.at(cell)) {
    run.push_char(Char(staff.at(cell)))
    staff.mark_read(cell)
    cell = cell.right(1)
  }

  run
}

fn read_dots(edit staff: Staff, edit cell: Cell) -> Dots {
  place = staff.place(cell)
  dots = read_run(edit staff, edit cell, symbol => symbol == '.')
  Dots.of(dots.size) else fail place.problem("there can't be more than two dots")
}

fn read_rest(edit staff: Staff, cell: Cell) -> Mark {
  staff.mark_read(cell)
  var next = cell.right(1)
  digits = read_run(edit staff, edit next, symbol => symbol.is_digit())
  shape = Shape.with_denominator(digits)
    else fail staff.place(cell).problem("a rest is r1, r2, r4, r8, r16, r32 or r64")
  value = Value { shape, dots: read_dots(edit staff, edit next) }
  direction = Direction.all.first_where(side => side.rows == (cell.position - middle_line).sign())
  Mark { cell, value, direction, head: none }
}

table sign_spelled(text: Str) -> Alteration? {
  "bb"        => -2
  "b"         => -1
  "n"         => 0
  "#"         => 1
  "##" or "x" => 2
  else        => none
}

fn is_sign(symbol: u8) -> Bool { symbol is '#' | 'b' | 'n' | 'x' }

// Reads the accidental that's just left of a head, if there is one.
fn read_sign(edit staff: Staff, head: Cell) -> Alteration? {
  var cell = head
  while is_sign(staff.at(cell.right(-1))) { cell = cell.right(-1) }
  if cell == head { return none }

  place = staff.place(cell)
  sign_spelled(read_run(edit staff, edit cell, is_sign))
    else fail place.problem("an accidental is #, b, n, ##, x or bb")
}

// Reads a tie that begins in `start`. It may run on behind stems and bar lines.
fn read_tie(edit staff: Staff, start: Cell) -> Bool {
  if staff.at(start) != '~' { return false }

  var cell = start
  while staff.at(cell) is '~' | '|' {
    if staff.at(cell) == '~' { staff.mark_read(cell) }
    cell = cell.right(1)
  }

  true
}

fn shape_of(staff: Staff, head: Cell, stem: Stem?) -> Shape {
  place = staff.place(head)
  is_filled = is_filled_head(staff.at(head))
  flags = stem?.flags else {
    if is_filled { fail place.problem("a filled head needs a stem") }
    return :whole
  }

  if flags == 0 {
    return if is_filled { :quarter } else { :half }
  }

  if not is_filled {
    fail place.problem("a hollow head can't have a flag or a beam")
  }

  Shape.all.first_where(shape => shape.flags == flags)
    else fail place.problem("a stem can't have more than four flags or beams")
}

// A whole note has no stem to show its voice, so a colon stands where the stem would begin.
fn read_colons(edit staff: Staff, head: Cell) -> List<Direction> {
  directions = Direction.all.filter(direction => staff.at(head.up(direction.rows)) == ':')
  for direction in directions {
    colon = head.up(direction.rows)
    if staff.is_read(colon) {
      fail staff.place(colon).problem("two heads can't share a colon")
    }

    staff.mark_read(colon)
  }

  directions
}

// Returns a note for each of the head's stems or colons, or one if it has neither.
fn read_notes(edit staff: Staff, cell: Cell, stems: [Stem]) -> List<Mark> {
  staff.mark_read(cell)
  sign = read_sign(edit staff, cell)
  var next = cell.right(1)
  dots = read_dots(edit staff, edit next)
  is_tied = read_tie(edit staff, next)

  var choices = stems.map(stem => (some(stem.direction), some(stem)))
  for direction in read_colons(edit staff, cell) { choices.push((direction, none)) }
  if choices.is_empty() { choices.push((none, none)) }
  choices.map(((direction, stem)) => {
    value = Value { shape: shape_of(staff, cell, stem), dots }
    Mark { cell, value, direction, head: Head { sign, stem, is_tied } }
  })
}

// Stems are drawn with the same character, so they have to be read first.
fn read_bar_lines(edit staff: Staff) -> List<Int> {
  claim result.sorted((a, b) => a < b)

  var columns = List<Int>()
  strokes = staff.unread(symbol => symbol == '|')
  for done, top in strokes {
    // The columns stay in order because the cells come in order.
    invariant columns.sorted((a, b) => a < b)
    invariant done == strokes.size or every column in columns { column <= strokes[done].column }

    if top.position != top_line { continue }
    if every rows in 0..=top_line { staff.at(top.up(-rows)) == '|' } {
      for rows in 0..=top_line { staff.mark_read(top.up(-rows)) }
      columns.push(top.column)
    }
  }

  columns
}

table why_stray(symbol: u8) -> Str {
  '|'                      => "isn't part of a stem, or of a bar line from the top line to the bottom"
  '.'                      => "doesn't follow a head or a rest"
  '~'                      => "isn't part of a tie that begins just after a head and its dots"
  ':'                      => "isn't just above or below a whole note"
  '=' or '/' or '\\'       => "isn't attached to a stem"
  '#' or 'b' or 'n' or 'x' => "isn't just left of a head"
  else                     => "means nothing here"
}

pub fn read_marks(take staff: Staff) -> Marks {
  claim if succeeds { result.are_in_order() }

  var marks = List<Mark>()
  for cell in staff.unread(symbol => symbol == 'r') { marks.push(read_rest(edit staff, cell)) }

  heads = staff.unread(is_head)
  stems = read_stems(edit staff, heads)
  for index, cell in heads { marks.append(read_notes(edit staff, cell, stems[index])) }
  marks.sort_by_int(mark => mark.cell.column)
  bar_lines = read_bar_lines(edit staff)

  if staff.unread(symbol => symbol is not ' ' | '-').first() is some(cell) {
    symbol = staff.at(cell)
    fail staff.place(cell).problem("this '{Char(symbol)}' {why_stray(symbol)}")
  }

  Marks { marks, bar_lines }
}
