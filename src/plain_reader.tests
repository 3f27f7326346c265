// A slow second reader, written from README.md and NOTES.md. It asks of each character in turn what
// it's there for, and imports none of the program. It takes the settings to be valid.
import ./theory { Heard, in_key, key_name, letter_at, whole }

pub data Unreadable {}

// A rest has no pitch. `tuplet` has N and M, and whether it's the last that its bracket covers.
pub data PlainEvent {
  length: Int,
  pitch: Text?,
  is_tied: Bool = false,
  is_beamed: Bool = false,
  tuplet: (Int, Int, Bool)?,
}

fn need(holds: Bool) {
  if not holds { fail Unreadable {} }
}

// One staff's lines of text. Rows count up from the bottom line, and `top` is the first line's.
data Grid { lines: List<Text>, top: Int }

fn Grid.at(self, row: Int, column: Int) -> u8 { @lines.get(@top - row)?.get(column) else ' ' }

// Returns the characters of `set` that are next to a cell on one side, from left to right.
fn Grid.beside(self, row: Int, column: Int, side: Int, set: Str) -> Text {
  var run = ""
  while set.bytes.has(@at(row, column + side * (run.size + 1))) {
    symbol = "{Char(@at(row, column + side * (run.size + 1)))}"
    run = if side > 0 { run + symbol } else { symbol + run }
  }

  run
}

fn Grid.is_head(self, row: Int, column: Int) -> Bool { "@*Oo".bytes.has(@at(row, column)) }

// A stem is known by its head, and the way that it goes: 1 for up, or -1 for down.
data StemId { row: Int, column: Int, way: Int }

fn Grid.stems_through(self, row: Int, column: Int) -> List<StemId> {
  [1, -1].filter_map(way => {
    var head = row
    while @at(head, column) is '|' | '=' { head -= way }
    is_stem = head != row and @is_head(head, column) and @at(head + way, column) == '|'
    if is_stem { StemId { row: head, column, way } } else { none }
  })
}

fn Grid.is_stem(self, row: Int, column: Int) -> Bool { @stems_through(row, column).size > 0 }

fn Grid.is_bar_line(self, column: Int) -> Bool {
  every row in 0..9 { @at(row, column) == '|' and not @is_stem(row, column) }
}

// Returns the first column to one side that isn't plain beam.
fn Grid.end_of_beam(self, row: Int, column: Int, side: Int) -> Int {
  var end = column + side
  while @at(row, end) == '=' and not @is_stem(row, end) { end += side }
  end
}

fn Grid.is_explained(self, row: Int, column: Int) -> Bool {
  match @at(row, column) {
    ' ' | '@' | '*' | 'O' | 'o' | 'r' => true
    '-' => row % 2 == 0
    '|' => @stems_through(row, column).size == 1 or (0 <= row <= 8 and @is_bar_line(column))
    '/' | '\\' => @is_stem(row, column - 1)
    ':' => @is_head(row + 1, column) != @is_head(row - 1, column)
    '#' | 'b' | 'n' | 'x' => @is_head(row, column + 1 + @beside(row, column, 1, "#bnx").size)
    '0'..='9' => @at(row, column - 1 - @beside(row, column, -1, "0123456789").size) == 'r'
    '.' => @is_head(row, column - 1) or @at(row, column - 1) is '.' | '0'..='9'
    '~' => {
      first = column - @beside(row, column, -1, "~|").size
      @at(row, first) == '~' and @is_head(row, first - 1 - @beside(row, first, -1, ".").size)
    }
    '=' if @is_stem(row, column) => @stems_through(row, column).size == 1
    '=' => {
      ends = [-1, 1].map(side => @end_of_beam(row, column, side))
      stems = ends.count(end => @is_stem(row, end))
      stems == 2 or (stems == 1 and ends[1] - ends[0] <= 3)
    }
    else => false
  }
}

// `way` is 1 if it's above the staff, or -1 if it's below.
data Bracket { way: Int, left: Int, right: Int, count: Int, time: Int }

fn Bracket.spans(self, column: Int) -> Bool { @left <= column <= @right }

fn Grid.bracket_at(self, row: Int, left: Int) -> Bracket {
  need(row < 0 or row > 8)
  (inside, some(_)) = @lines[@top - row][left + 1..].cut(']') else fail Unreadable {}
  need(inside.bytes.all(symbol => " -:0123456789".has(symbol)))
  right = left + inside.size + 1
  [number] = inside.replace("-", " ").words().map(word => "{word}") else fail Unreadable {}
  ratio: Str =
    "2:3 3:2 4:3 5:4 6:4 7:4 8:6 9:8".words().first_where(usual => usual[..1] == number) else number
  need(ratio.bytes is ['2'..='9', ':', '2'..='9'] and ratio[0] != ratio[2])
  Bracket { way: row.sign(), left, right, count: ratio[0] - '0', time: ratio[2] - '0' }
}

// Returns the brackets, and rubs them out.
fn Grid.take_brackets(edit self) -> List<Bracket> {
  var brackets = List<Bracket>()
  for index in 0..@lines.size {
    while @lines[index].find('[') is some(left) {
      bracket = @bracket_at(@top - index, left)
      line = @lines[index]
      @lines[index] = line[..left].pad_end(bracket.right + 1) + line[bracket.right + 1..]
      brackets.push(bracket)
    }
  }

  brackets
}

// A note or a rest. `way` is where its stem or colon points, or its side of the middle line, or 0.
data Item {
  row: Int,
  column: Int,
  way: Int,
  length: Int,
  is_note: Bool = false,
  sign: Int? = none,
  is_tied: Bool = false,
  beamed_to: List<StemId> = [],
  tuplet: (Int, Int, Bool)? = none,
}

fn dotted(length: Int, dots: Str) -> Int {
  need(dots.size <= 2)
  length * [4, 6, 7][dots.size] / 4
}

fn Grid.rest_at(self, row: Int, column: Int) -> Item {
  digits = @beside(row, column, 1, "0123456789")
  denominator = digits.to_int() else 0
  need([1, 2, 4, 8, 16, 32, 64].has(denominator))
  length = dotted(whole / denominator, @beside(row, column + digits.size, 1, "."))
  Item { row, column, way: (row - 4).sign(), length }
}

fn Grid.note_at(self, row: Int, column: Int, way: Int) -> Item {
  var halvings = 0, beamed_to = List<StemId>(), at = row + way
  while @stems_through(at, column).has(StemId { row, column, way }) {
    around = [-1, 0, 1].map(side => @at(at, column + side))
    if around.has('=') or around[2] is '/' | '\\' { halvings += 1 }
    end = @end_of_beam(at, column, 1)
    if around[1..].has('=') { beamed_to.append(@stems_through(at, end)) }
    at += way
  }

  (has_stem, is_filled) = (at != row + way, @at(row, column) is '@' | '*')
  need(if is_filled { has_stem and halvings <= 4 } else { halvings == 0 })
  dots = @beside(row, column, 1, ".")
  length = dotted(whole >> (if is_filled { 2 + halvings } else if has_stem { 1 } else { 0 }), dots)
  sign: Int? = match @beside(row, column, -1, "#bnx") {
    "" => none
    "bb" => -2
    "b" => -1
    "n" => 0
    "#" => 1
    "##" | "x" => 2
    else => fail Unreadable {}
  }

  is_tied = @at(row, column + 1 + dots.size) == '~'
  Item { row, column, way, length, is_note: true, sign, is_tied, beamed_to }
}

fn Grid.items_at(self, row: Int, column: Int) -> List<Item> {
  need(@is_explained(row, column))
  if @at(row, column) == 'r' { return [@rest_at(row, column)] }
  if not @is_head(row, column) { return [] }
  var ways = [1, -1].filter(way => @at(row + way, column) is '|' | ':')
  if ways.is_empty() { ways.push(0) }
  ways.map(way => @note_at(row, column, way))
}

fn Grid.bars(self) -> List<List<Item>> {
  var bars = List<List<Item>>(), items = List<Item>(), last_line: Int? = none
  for column in 0..(@lines.map(line => line.size).max() else 0) {
    var here = List<Item>()
    for index in 0..@lines.size { here.append(@items_at(@top - index, column)) }
    items.extend(here)
    if not @is_bar_line(column) { continue }
    need(here.is_empty())
    if items.size > 0 or (last_line is some(left) and left < column - 1) {
      bars.push(replace(edit items, []))
    }

    last_line = column
  }

  if items.size > 0 { bars.push(items) }
  bars
}

fn is_comment(line: Str) -> Bool { line.trim().starts_with("%") }

fn is_row(line: Str) -> Bool { not line.is_blank() and not is_comment(line) }

// Returns the index of each staff's top line.
fn top_lines(lines: [Str]) -> List<Int> {
  var tops = List<Int>()
  for index, line in lines {
    offset = index - (tops.last() else -9)
    at_margin = line.get(0) is some('-' | '|')
    if offset > 8 and at_margin { tops.push(index) }
    if at_margin and (offset > 8 or offset % 2 == 0) { need(line.has('-')) }
    if offset <= 8 and offset % 2 == 0 { need(at_margin) }
  }

  need(tops.last() is some(top) and top + 8 < lines.size)
  tops
}

// Returns an index in the widest gap of `lines[from..to]`.
fn widest_gap(lines: [Str], from: Int, to: Int) -> Int {
  var gaps = List<((Int, Int), Int)>(), index = from
  for run in lines[from..to].chunks_by(is_row) {
    if not is_row(run[0]) {
      gaps.push(((run.count(line => line.is_blank()), run.size), index))
    }

    index += run.size
  }

  widest = gaps.max() else fail Unreadable {}
  need(gaps.count(gap => gap.0 == widest.0) == 1)
  widest.1
}

fn grids_in(lines: [Str]) -> List<Grid> {
  tops = top_lines(lines)
  var grids = List<Grid>(), from = 0
  for number, top in tops {
    to = if tops.get(number + 1) is some(next) {
      widest_gap(lines, top + 9, next)
    } else {
      lines.size
    }

    first = from + (lines[from..to].find_where(is_row) else 0)
    last = from + (lines[from..to].find_last_where(is_row) else 0)
    grids.push(Grid { lines: lines[first..last + 1].map(line => "{line}"), top: 8 + top - first })
    from = to
  }

  grids
}

// Returns the items of the voice that goes one `way`, or of a lone voice, with their real lengths.
fn in_voice(items: [Item], brackets: [Bracket], way: Int?) -> List<Item> {
  own = items.filter(item => way is none or item.way == way or (item.way == 0 and not item.is_note))
  own.map(item => {
    bracket = brackets.first_where(
      over => (way else over.way) == over.way and over.spans(item.column)
    ) else return item
    is_last = not own.any(other => other.column > item.column and bracket.spans(other.column))
    length = item.length * bracket.time / bracket.count
    Item { ..item, length, tuplet: (bracket.count, bracket.time, is_last) }
  })
}

fn check_brackets(grid: Grid, brackets: [Bracket], items: [Item], way: Int?) {
  own = brackets.filter(bracket => (way else bracket.way) == bracket.way)
  for bracket in own {
    need(in_voice(items, [], way).any(item => bracket.spans(item.column)))
    for column in bracket.left..=bracket.right {
      need(not grid.is_bar_line(column) and own.count(other => other.spans(column)) == 1)
    }
  }
}

// Returns a voice's events. `tie` has the row and the alteration of its last note, if that's tied.
fn hear(
  items: [Item],
  own: [Item],
  clef: Str,
  sharps: Int,
  edit tie: (Int, Int)?,
) -> List<PlainEvent> {
  need(own.size > 0 or tie is none)
  var events = List<PlainEvent>()
  for index, item in own {
    need(own.count(other => other.column == item.column) == 1)
    if not item.is_note {
      need(tie is none)
      events.push(PlainEvent { length: item.length, pitch: none, tuplet: item.tuplet })
      continue
    }

    (letter, octave) = letter_at(clef, item.row)
    signed = items.last_where(
      other => other.row == item.row and other.column <= item.column and other.sign is not none
    )

    alteration = tie?.1 else signed?.sign else in_key(sharps, letter)
    need(tie is none or (tie?.0 == item.row and (item.sign else alteration) == alteration))
    tie = if item.is_tied { (item.row, alteration) } else { none }
    next = own[index + 1..]
      .first_where(other => other.is_note)
      .map(other => StemId { row: other.row, column: other.column, way: other.way })
    need(item.beamed_to.all(stem => stem == next))
    heard = Heard { voice: 0, bar: 0, start: 0, length: item.length, letter, octave, alteration }
    need(0 <= heard.midi() <= 127)
    is_beamed = item.beamed_to.size > 0
    events.push(PlainEvent {
      length: item.length,
      pitch: heard.name(),
      is_tied: item.is_tied,
      is_beamed,
      tuplet: item.tuplet,
    })
  }

  events
}

// Returns each of a voice's items with its start.
fn timed(own: [Item]) -> List<(Int, Item)> {
  List.filled_by(own.size, index => (own[..index].sum(item => item.length), own[index]))
}

// Plays two voices through, and needs each note that doesn't end a tie to sound as it's been read.
// `were_tied` says which voices are tied over from the bar before.
fn check_timing(
  parts: [List<Item>],
  voices: [List<PlainEvent>],
  were_tied: [Bool],
  clef: Str,
  sharps: Int,
) {
  in_time = parts.flat_map(own => timed(own)).sorted_by(((start, item)) => (start, item.column))
  for voice, own in parts {
    for index, (start, item) in timed(own) {
      ends_tie = if index == 0 { were_tied[voice] } else { voices[voice][index - 1].is_tied }
      if ends_tie or not item.is_note { continue }
      signed = in_time.last_where(
        ((time, other)) => other.row == item.row
          and other.sign is not none
          and (time, other.column) <= (start, item.column)
      )

      (letter, octave) = letter_at(clef, item.row)
      alteration = signed?.1.sign else in_key(sharps, letter)
      heard = Heard { voice: 0, bar: 0, start, length: item.length, letter, octave, alteration }
      need(voices[voice][index].pitch == heard.name())
    }
  }
}

// Returns the events of each voice of each bar.
pub fn read_plainly(text: Str) -> List<List<List<PlainEvent>>> {
  lines = text.lines()
  for line in lines {
    need(line.split('\r').list()[1..].all(hidden => hidden.is_blank()))
  }

  first_row = lines.find_where(
    line => is_row(line)
      and not "title clef key time pickup tempo voices".words()
        .any(name => line.starts_with("{name}:"))
  ) else lines.size

  settings = lines[..first_row]
  clef: Str = settings.filter_map(line => line.strip_prefix("clef: ")).first() else "treble"
  var sharps = 0
  for count in -7..=7 {
    if [false, true].any(is_minor => settings.has("key: {key_name(count, is_minor)}")) {
      sharps = count
    }
  }

  ways: List<Int?> = if settings.has("voices: 2") { [1, -1] } else { [none] }
  var bars = List<List<List<PlainEvent>>>(), ties: List<(Int, Int)?> = [none, none]
  var grids = grids_in(lines[first_row..])
  for edit grid in grids {
    brackets = grid.take_brackets()
    written = grid.bars()
    for way in ways {
      check_brackets(grid, brackets, written.flat_map(items => items), way)
    }

    for items in written {
      need(ways.size == 1 or items.all(item => item.way != 0 or not item.is_note))
      were_tied = ties.map(tie => tie is not none)
      var voices = List<List<PlainEvent>>()
      parts = ways.map(way => in_voice(items, brackets, way))
      for voice, own in parts {
        voices.push(hear(items, own, clef, sharps, edit ties[voice]))
      }

      if voices.map(events => events.sum(event => event.length)) is [upper, lower]
          and upper == lower {
        check_timing(parts, voices, were_tied, clef, sharps)
      }

      bars.push(voices)
    }
  }

  need(bars.size > 0 and ties.all(tie => tie is none))
  bars
}
