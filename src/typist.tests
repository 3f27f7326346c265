// Types a random tune in all the ways that README.md allows, and keeps what `notes` should print
// for it. It imports none of the program, so that the two can't share a slip.
import random
import ./pages { Page, join_pages }
import ./theory { Heard, clef_names, fraction_of, in_key, key_name, letter_at, whole }

pub type BarCount = Int where 1 <= it <= 8

// `complaints` is what's said about the bars' lengths, if the text comes from standard input.
// `draft` is the text before the typist gave a note its own accidental wherever the page and the
// timing disagreed, and `mistimed` has the line and column of the first such note.
pub data Typed {
  text: Text,
  heard: List<Heard>,
  tempo: Int,
  complaints: Text,
  draft: Text,
  mistimed: Text?,
  bar_starts: List<Int>,
  bar_places: List<Text>,
  voices: Int,
  parts: List<Part>,
}

// What one written note adds to a sound. `sound` is the same for notes that are tied together.
pub data Part { sound: Int, heard: Heard }

// A note in one voice. `alteration` is what the page gives it if it doesn't end a tie.
data Head {
  page: Int,
  row: Int,
  column: Int,
  start: Int,
  alteration: Int,
  has_sign: Bool,
  ends_tie: Bool,
}

// A note that the next one in its voice may be tied to. `sound` is its index in `heard`.
data Held { page: Int, row: Int, column: Int, sound: Int }

// A shape is 0 for a whole note, 1 for a half, and so on up to 6 for a 64th.
data Stem { row: Int, column: Int, shape: Int }

// Where a bar begins, and what's wrong with it.
data TypedBar { page: Int, column: Int, complaints: List<Text> }

data Ratio { count: Int, time: Int }

// A note or rest that a bracket covers.
data Covered { voice: Int, shape: Int, dots: Int, ratio: Ratio }

type Typist {
  rng: random.Rng,
  clef: Text,
  sharps: Int,
  voices: Int,
  home_row: Int,
  is_crowded: Bool,
  has_tuplets: Bool,
  pages: List<Page> = [],
  column: Int = 0,
  bar: Int = 1,
  bar_start: Int = 0,
  clocks: [Int; 2] = [0, 0],
  began_with_r1: [Bool; 2] = [false, false],
  signs: Map<Int, Int> = Map(),
  held: [Held?; 2] = [none, none],
  heard: List<Heard> = [],
  parts: List<Part> = [],
  bar_starts: List<Int> = [],
  heads: List<Head> = [],  // Those of the current bar.
  mended: List<Head> = [],
  ratios: [Ratio?; 2] = [none, none],  // Those of the brackets that are being typed.
  covered: List<Covered> = [],         // Those of the current bar.
}

fn Typist.one_in(edit self, count: Int) -> Bool { @rng.below(count) == 0 }

fn Typist.pick(edit self, words: Str) -> Text {
  @rng.choice(words.words().list()) else panic("there are no words")
}

fn Typist.write(edit self, row: Int, column: Int, text: Str) {
  @pages[@pages.size - 1].write(row, column, text)
}

fn Typist.move_on(edit self) { @column += @rng.between(7, 9) }

// Most notes are on three rows, so that accidentals meet them.
fn Typist.any_row(edit self) -> Int {
  if @is_crowded { return @home_row + @rng.below(2) }
  if @one_in(3) { @rng.between(-9, 17) } else { @home_row + @rng.below(3) }
}

fn Typist.spell(edit self, alteration: Int) -> Text {
  @pick(["bb", "b", "n", "#", "x ##"][alteration + 2])
}

fn length_of(shape: Int, dots: Int) -> Int { (whole >> shape) * [4, 6, 7][dots] / 4 }

// Moves a voice's clock on, and returns by how much.
fn Typist.spend(edit self, voice: Int, shape: Int, dots: Int) -> Int {
  var length = length_of(shape, dots)
  if @ratios[voice] is some(ratio) {
    length = length * ratio.time / ratio.count
    @covered.push(Covered { voice, shape, dots, ratio })
  }

  @clocks[voice] += length
  length
}

// Returns the rest's row. It's in both of two voices if that's the middle line.
fn Typist.type_rest(edit self, voices: [Int], shape: Int, dots: Int) -> Int {
  row = match voices {
    _ if @voices == 1 => @rng.between(-2, 10)
    [0] => @rng.between(5, 10)
    [1] => @rng.between(-2, 3)
    else => 4
  }

  @write(row, @column, "r{1 << shape}{".".repeat(dots)}")
  for voice in voices {
    is_plain_r1 = shape == 0 and dots == 0 and @ratios[voice] is none
    if @clocks[voice] == 0 and is_plain_r1 { @began_with_r1[voice] = true }
    _ = @spend(voice, shape, dots)
    @held[voice] = none
  }

  @move_on()
  row
}

// Types a head with its accidental and dots, on a row that's lower than `under`, and returns the
// row. The head is in all of `voices`, and may end a tie if that's just one.
fn Typist.type_head(edit self, voices: [Int], shape: Int, under: Int = 18) -> Int {
  var row = min(@any_row(), under - 1), sign: Int? = none, tied_to: Held? = none
  if @one_in(3) { sign = @rng.between(-2, 2) }
  if voices is [voice] and @held[voice] is some(held) and held.row < under and @one_in(3) {
    tied_to = held
    row = held.row
    if sign is not none { sign = @heard[held.sound].alteration }
  }

  if sign is some(semitones) {
    @signs[row] = semitones
    text = @spell(semitones)
    @write(row, @column - text.size, text)
  }

  dots = if @one_in(3) { @rng.between(1, 2) } else { 0 }
  @write(row, @column, @pick(if shape < 2 { "O o" } else { "@ *" }) + ".".repeat(dots))
  (letter, octave) = letter_at(@clef, row)
  alteration = @signs.get(row) else in_key(@sharps, letter)
  for voice in voices {
    @heads.push(Head {
      page: @pages.size - 1,
      row,
      column: @column,
      start: @clocks[voice],
      alteration,
      has_sign: sign is not none,
      ends_tie: tied_to is not none,
    })

    start = @bar_start + @clocks[voice]
    length = @spend(voice, shape, dots)
    if tied_to is some(held) {
      reach = if @one_in(2) and held.page == @pages.size - 1 { @column } else { held.column + 1 }
      @pages[held.page].run_tie(row, held.column, reach)
      @heard[held.sound].length += length
    } else {
      @heard.push(Heard { voice: voice + 1, bar: @bar, start, length, letter, octave, alteration })
    }

    sound = tied_to?.sound else @heard.size - 1
    @parts.push(Part { sound, heard: Heard { ..@heard[sound], bar: @bar, start, length } })
    held = Held { page: @pages.size - 1, row, column: @column + 1 + dots, sound }
    @held[voice] = if voices.size == 1 { held } else { none }
  }

  row
}

// Types a voice's stems, with beams between them that clear all of `rows`.
fn Typist.type_stems(edit self, voice: Int, stems: [Stem], rows: [Int]) {
  way = if @voices == 2 { 1 - 2 * voice } else { 1 - 2 * @rng.below(2) }
  var furthest = -99, reach = @rng.between(1, 2)
  for row in rows { furthest = max(furthest, row * way) }
  for stem in stems { reach = max(reach, stem.shape - @rng.below(2)) }
  tip = (furthest + reach) * way
  covers_ends = @one_in(2)
  for index, stem in stems {
    if stem.shape == 0 {
      if @voices == 2 { @write(stem.row + way, stem.column, ":") }
      continue
    }

    for level in 0..(tip - stem.row).abs() {
      row = tip - level * way
      is_beam_row = level < stem.shape - 2
      @write(row, stem.column, if is_beam_row and covers_ends { "=" } else { "|" })
      if not is_beam_row { continue }
      if stems.get(index + 1) is some(next) and level < next.shape - 2 {
        @write(row, stem.column + 1, "=".repeat(next.column - stem.column - 1))
      } else if index == 0 or level >= stems[index - 1].shape - 2 {
        hook = @pick(`/ \ = ==`)
        is_left = hook.starts_with("=") and @one_in(2)
        @write(row, if is_left { stem.column - hook.size } else { stem.column + 1 }, hook)
      }
    }
  }
}

// Types one head with a stem for each of `voices`, and returns its row.
fn Typist.type_note(edit self, voices: [Int], under: Int = 18) -> Int {
  shape = @rng.below(7)
  row = @type_head(voices, shape, under)
  for voice in voices {
    @type_stems(voice, [Stem { row, column: @column, shape }], [row])
  }

  row
}

fn Typist.type_beamed_notes(edit self, voice: Int) {
  var stems = List<Stem>(), rows = List<Int>()
  for _ in 0..@rng.between(2, 4) {
    if @one_in(4) {
      rows.push(@type_rest([voice], @rng.between(3, 6), @rng.below(3)))
    }

    shape = @rng.between(3, 6)
    row = @type_head([voice], shape)
    stems.push(Stem { row, column: @column, shape })
    rows.push(row)
    @move_on()
  }

  @type_stems(voice, stems, rows)
}

// Ends a voice's tuplet, with a bracket over or under all that's been typed since column `first`.
fn Typist.type_bracket(edit self, voice: Int, first: Int) {
  Ratio { count, time } = @ratios[voice].take() else panic("a tuplet has begun")
  is_usual = "2:3 3:2 4:3 5:4 6:4 7:4 8:6 9:8".contains("{count}:{time}")
  number = if is_usual and not @one_in(3) { "{count}" } else { "{count}:{time}" }
  left = first - @rng.below(4)
  right = max(@column - @rng.between(3, 7), left + number.size + 1)
  way = if @voices == 2 { 1 - 2 * voice } else { 1 - 2 * @rng.below(2) }
  row = @pages[@pages.size - 1].furthest_row(left, right, way) + way * @rng.between(1, 3)
  for column in left..right {
    @write(row, column, if @one_in(4) { " " } else { "-" })
  }

  @write(row, left, "[")
  @write(row, @rng.between(left + 1, right - number.size), number)
  @write(row, right, "]")
  @column += 1
}

// The other voice may have notes and tuplets of its own meanwhile.
fn Typist.type_tuplet(edit self, voice: Int) {
  count = @rng.between(2, 9)
  time = if @one_in(2) {
    [3, 2, 3, 4, 4, 4, 6, 8][count - 2]
  } else {
    2 + (count + @rng.below(7) - 1) % 8
  }

  (first, start) = (@column, @clocks[voice])
  @ratios[voice] = Ratio { count, time }
  while @clocks[voice] == start or @one_in(3) { @type_figure() }
  @type_bracket(voice, first)
}

fn Typist.type_figure(edit self) {
  voice = @rng.below(@voices)
  if @has_tuplets and @ratios[voice] is none and @one_in(4) { return @type_tuplet(voice) }
  voices: List<Int> = if @voices == 2 and @one_in(5) { [0, 1] } else { [voice] }
  match @rng.below(5) {
    0 => _ = @type_rest(voices, @rng.below(7), @rng.below(3))
    1 => @type_beamed_notes(voice)
    2 if @voices == 2 => _ = @type_note([1], under: @type_note([0]))
    else => _ = @type_note(voices)
  }

  @move_on()
}

// Adds rests to whichever of two voices is shorter, until they have the same length.
fn Typist.even_out(edit self) {
  // Plain rests can't match what's in a tuplet, so the other voice gets a tuplet of its own.
  for item in copy @covered {
    (other, first) = (1 - item.voice, @column)
    @ratios[other] = item.ratio
    _ = @type_rest([other], item.shape, item.dots)
    @type_bracket(other, first)
  }

  while @clocks[0] != @clocks[1] {
    voice = if @clocks[0] < @clocks[1] { 0 } else { 1 }
    gap = @clocks[1 - voice] - @clocks[voice]
    shape = [0, 1, 2, 3, 4, 5].find_where(shape => length_of(shape, 0) <= gap) else 6
    in_256ths = gap * 256 / whole
    _ = if in_256ths % 4 == 0 {
      @type_rest([voice], shape, 0)
    } else {
      @type_rest([voice], 6, 1 + in_256ths % 2)
    }
  }
}

// Plays the bar through, and returns the leftmost and then highest head that sounds unlike the
// page.
fn Typist.first_mistimed(self) -> Head? {
  var signs = Map<Int, Int>(), mistimed = List<Head>()
  for head in @heads.sorted_by(head => (head.start, head.column)) {
    if head.has_sign { signs[head.row] = head.alteration }
    alteration = signs.get(head.row) else in_key(@sharps, letter_at(@clef, head.row).0)
    if alteration != head.alteration and not head.ends_tie { mistimed.push(head) }
  }

  mistimed.min_by(head => (head.column, -head.row))
}

// Notes which heads need their own accidentals. Each one that's added may call for another.
fn Typist.proofread(edit self) {
  while @first_mistimed() is some(wrong) {
    @mended.push(wrong)
    for edit head in @heads {
      if (head.row, head.column) == (wrong.row, wrong.column) { head.has_sign = true }
    }
  }
}

// If plain rests can't fill a gap, this looks for a rest in a tuplet that leaves one that they can.
fn Typist.type_odd_rest(edit self, voice: Int, gap: Int) {
  if gap % length_of(6, 0) == 0 { return }
  for shape in 0..7 {
    for count in 3..=9 {
      for time in 2..count {
        left = gap - length_of(shape, 0) * time / count
        if left < 0 or left % length_of(6, 0) != 0 { continue }
        first = @column
        @ratios[voice] = Ratio { count, time }
        _ = @type_rest([voice], shape, 0)
        return @type_bracket(voice, first)
      }
    }
  }
}

// Half of the time, this adds rests to a voice until it has one of the `allowed` lengths.
fn Typist.fill_up(edit self, voice: Int, allowed: [Int]) {
  if @one_in(2) { return }
  goal = allowed[@rng.below(allowed.size)]
  if @has_tuplets { @type_odd_rest(voice, goal - @clocks[voice]) }
  for shape in 0..7 {
    while @clocks[voice] + length_of(shape, 0) <= goal { _ = @type_rest([voice], shape, 0) }
  }
}

// Types an r1 in one voice or both. Whatever follows it may keep it from being a silent bar.
fn Typist.type_whole_rest(edit self, allowed: [Int]) {
  voice = @rng.below(@voices)
  _ = @type_rest(if @voices == 2 and @one_in(2) { [0, 1] } else { [voice] }, 0, 0)
  other = @voices - 1 - voice
  if @one_in(2) {
    _ = @type_note([other])
    @move_on()
  }

  @fill_up(other, allowed)
}

// Types a bar that should have one of the `allowed` lengths, and returns what's wrong with it. If a
// voice has the first of them, the other has to have it too, unless that's a silent bar.
fn Typist.type_bar(edit self, allowed: [Int]) -> List<Text> {
  if @one_in(6) {
    @type_whole_rest(allowed)
  } else {
    for _ in 0..@rng.between(if @bar == 1 { 1 } else { 0 }, 5) { @type_figure() }
    for voice in 0..@voices { @fill_up(voice, allowed) }
    if @voices == 2 and (@is_crowded or @one_in(3)) { @even_out() }
  }

  silent = [0, 1].filter(voice => @began_with_r1[voice] and @clocks[voice] == whole)
  for voice in silent { @clocks[voice] = 0 }
  choices = if @clocks.has(allowed[0]) { allowed[..1] } else { allowed }
  silence = allowed.first_where(length => @clocks.has(length)) else allowed[0]
  for voice in silent { @clocks[voice] = silence }
  if @clocks[0] == @clocks[1] { @proofread() }

  longest = max(@clocks[0], @clocks[1])
  var messages = List<Text>()
  for voice in 0..@voices {
    length = @clocks[voice]
    if length == 0 { @held[voice] = none }
    if choices.has(length) or (length == 0 and longest > 0) { continue }
    whose = if @voices == 2 { ", voice {voice + 1}" } else { "" }
    wanted = choices.map(fraction_of).join(" or ")
    messages.push("bar {@bar}{whose} lasts {fraction_of(length)}, but should last {wanted}")
  }

  @bar += 1
  @bar_starts.push(@bar_start)
  @bar_start += longest
  @clocks = [0, 0]
  @began_with_r1 = [false, false]
  @signs.clear()
  @heads.clear()
  @covered.clear()
  messages
}

// Returns the column of its right side.
fn Typist.type_bar_line(edit self) -> Int {
  line = @pick("| | ||")
  for row in 0..9 { @write(row, @column, line) }
  @column += line.size + 3
  @column - 4
}

// `full` and `pickup` are lengths.
fn Typist.type_bars(edit self, count: BarCount, full: Int, pickup: Int?) -> List<TypedBar> {
  var bars = List<TypedBar>(), corner = 0, starts_staff = true
  for bar in 1..=count {
    if starts_staff {
      @pages.push(Page { has_ledger_lines: @one_in(2) })
      @column = 0
      corner = @type_bar_line()
    }

    allowed: List<Int> = match pickup {
      some(short) if bar == 1 => [short]
      some(short) if bar == count => [full, full - short]
      else => [full]
    }

    start = @bar_start
    complaints = @type_bar(allowed)
    bars.push(TypedBar { page: @pages.size - 1, column: corner, complaints })
    starts_staff = bar == count or @one_in(3)
    if not starts_staff or @bar_start == start or @one_in(2) { corner = @type_bar_line() }
  }

  bars
}

// A tune that `is_crowded` has two voices of the same length, which keep to the same few rows.
pub fn type_tune(seed: u32, bars: BarCount, is_crowded: Bool = false) -> Typed {
  var rng = random.new(seed)
  clef = clef_names[rng.below(4)]
  voices = if is_crowded { 2 } else { rng.between(1, 2) }
  (sharps, tempo) = (rng.between(-7, 7), rng.between(1, 300))
  (beats, unit, has_pickup) = (rng.between(2, 12), 1 << rng.between(1, 6), rng.below(3) == 0)
  (home_row, has_tuplets) = (rng.between(-3, 9), rng.below(2) == 0)

  // A pickup is one beat, or some of the parts that a tuplet divides one into.
  parts = if has_tuplets { rng.between(1, 9) } else { 1 }
  (above, below) = (rng.between(1, parts), unit * parts)
  var settings: List<Text> = [
    "clef: {clef}",
    "key: {key_name(sharps, is_minor: rng.below(2) == 0)}",
    "time: {beats}/{unit}",
    "tempo: {tempo}",
    "voices: {voices}",
    if has_pickup { "pickup: {above}/{below}" } else { "% There's no pickup." },
  ]

  rng.shuffle(edit settings)
  var typist = Typist { home_row, rng, clef, sharps, voices, is_crowded, has_tuplets }
  pickup: Int? = if has_pickup { above * whole / below } else { none }
  typed_bars = typist.type_bars(bars, beats * whole / unit, pickup)
  (draft, top_lines) = join_pages(settings, typist.pages)
  for head in copy typist.mended {
    sign = typist.spell(head.alteration)
    typist.pages[head.page].write(head.row, head.column - sign.size, sign)
  }

  bar_places = typed_bars.map(bar => "<stdin>:{top_lines[bar.page]}:{bar.column + 1}")
  var complaints = ""
  for index, bar in typed_bars {
    for message in bar.complaints { complaints.add("{bar_places[index]}: {message}\n") }
  }

  Typed {
    text: join_pages(settings, typist.pages).0,
    draft,
    mistimed: typist.mended.first()
      .map(head => "{top_lines[head.page] + 8 - head.row}:{head.column + 1}"),
    heard: typist.heard.sorted_by(sound => (sound.start, sound.voice)),
    tempo,
    bar_starts: typist.bar_starts,
    bar_places,
    voices,
    parts: typist.parts,
    complaints,
  }
}

// What `notes --bars` should list.
pub fn Typed.heard_in(self, first: Int, last: Int) -> List<Heard> {
  @heard
    .filter(sound => first <= sound.bar <= last)
    .map(sound => Heard { ..sound, start: sound.start - @bar_starts[first - 1] })
}

// What these bars would sound like if no others had been typed.
pub fn Typed.heard_alone(self, first: Int, last: Int) -> List<Heard> {
  var sounds = Map<Int, Heard>()
  for Part { sound, heard } in @parts {
    if heard.bar < first or heard.bar > last { continue }
    (bar, start) = (heard.bar - first + 1, heard.start - @bar_starts[first - 1])
    sounds.get_or_insert(sound, Heard { ..heard, bar, start, length: 0 }).length += heard.length
  }

  sounds.values().sorted_by(sound => (sound.start, sound.voice))
}

// What should be said of the sounds that are heard on both sides of an end of these bars.
pub fn Typed.tie_notices(self, first: Int, last: Int, is_drawn: Bool) -> Text {
  var notices = ""
  for (way, inside, outside) in [("into", first, first - 1), ("out of", last, last + 1)] {
    for voice in 1..=@voices {
      for parts in @parts.filter(part => part.heard.voice == voice).chunks_by(part => part.sound) {
        bars = parts.map(part => part.heard.bar)
        if not (bars.has(inside) and bars.has(outside)) { continue }
        whose = if @voices == 2 { ", voice {voice}" } else { "" }
        fate = if is_drawn { "cut" } else if bars[0] < first { "left out" } else { "listed whole" }
        notices.add("{@bar_places[inside - 1]}: bar {inside}{whose} ")
        notices.add("has a tie {way} the passage: its sound is {fate}\n")
      }
    }
  }

  notices
}
