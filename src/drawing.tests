import random
import ./comparison { expect_same_reading, music_of }
import ./plain_reader { read_plainly }
import ./samples { Sample }
import ./typist { BarCount, type_tune }

fn expect_redrawn(text: Str) { expect draw(read_tune(text)) == "{text}\n" }

test "a drawn tune reads back the same" (sample: Sample) {
  tune = sample.tune()
  read = read_tune(draw(tune))
  expect read.settings == tune.settings
  expect read.bars.map(bar => bar.voices) == tune.bars.map(bar => bar.voices)
}

test "the plain reader finds the tune in its drawing" (sample: Sample) {
  expect read_plainly(draw(sample.tune())) == music_of(sample.tune())
}

test "the plain reader finds the same tune as typed and as redrawn" (seed: u32, bars: BarCount) {
  text = type_tune(seed, bars).text
  tune = read_tune(text)
  expect read_plainly(text) == music_of(tune)
  expect read_plainly(draw(tune)) == music_of(tune)
}

const melody = """
  clef: treble
  key: C major
  time: 4/4
  tempo: 120

              -#O~~~~~~~~~@-
                |         |
  |-------------|------|--|/--------------||
  |             |      |  |/              ||
  |--------------------|------------------||
  |        r8          |                  ||
  |--------------------|------------------||
  |                    |                  ||
  |--------------------|------O..---------||
  |  |                 |                  ||
  |--|-----------------|------------------||
     |
    -@.
  """

test "a melody is drawn with ledger lines, flags and ties" { expect_redrawn(melody) }

const duet = """
  clef: bass
  key: C major
  time: 4/4
  tempo: 120
  voices: 2

     |====|   |========|
     |   =|   |=       |
  |--|----|---|--------|---|--:---------||
  |  @.   |   |   r16  |   |  O         ||
  |-------@---|--------|---|------------||
  |           |        |   |            ||
  |-----------@--------@---|------------||
  |                        |            ||
  |--O---------------------|--O---------||
  |  |                     |  :         ||
  |--|---------------------|------------||
     |
  """

test "two voices are drawn with their beams and stubs" { expect_redrawn(duet) }

const tuplets = """
  clef: treble
  key: C major
  time: 2/4
  tempo: 120

                [-3-]
    [----3----]  O      [-5:3-] [-6-]    [---8---]
  |------------------------------------|------------||
  |                                    |            ||
  |------------------------------|-----|------------||
  |  @                   r8      |     |  r16  r4   ||
  |--|---@---@-------------------|-----|------------||
  |  |   |   |                   @     |            ||
  |--|---|---|-------------------------|------------||
  |  |===|===|                         |            ||
  |------------------------------------|------------||
  """

test "each tuplet has its own bracket, just above what's in its columns" { expect_redrawn(tuplets) }

const tuplets_in_both = """
  clef: treble
  key: G major
  time: 2/4
  tempo: 120
  voices: 2

    [-----3------]
  |-----------------------||
  |             |         ||
  |--------|----|---------||
  |  |     |    |         ||
  |--|-----|----@---------||
  |  |     @              ||
  |--@--------------------||
  |                       ||
  |-----------------------||
     @
     |             ---
     |              @
     |              |
    [-2-]           |
                    |
  """

test "voice 2's brackets are below the staff" { expect_redrawn(tuplets_in_both) }

// Returns what a drawing's row has in the columns from `left` to `right`, without spaces.
fn ink(lines: [Str], row: Int, left: Int, right: Int) -> Text {
  (lines.get(row) else "").pad_end(right + 1)[left..right + 1].replace(" ", "")
}

test "a drawn bracket is tidy, next to its staff's marks, and beyond them all" (sample: Sample) {
  tune = sample.tune()
  var counts = [0, 0]
  for staff in draw(tune).cut_text("\n\n").1?.split_text("\n\n\n").list() else [] {
    lines = staff.lines()
    top = lines.find_where(line => line.starts_with("|")) else panic("a staff has a top line")
    for row, line in lines {
      for left, symbol in line.bytes {
        if symbol != '[' { continue }
        inside = line[left + 1..].cut(']').0
        right = left + inside.size + 1
        number = inside.trim_chars("-")
        before = inside.find_bytes(number) else panic("it's there")
        expect before > 0 and inside.size - number.size - 2 * before is 0 | 1
        expect number.size == 1 or not "2:3 3:2 4:3 5:4 6:4 7:4 8:6 9:8".contains(number)

        away = if row < top { -1 } else { 1 }
        counts[(away + 1) / 2] += 1
        expect ink(lines, row - away, left - 1, right + 1) != ""
        expect ink(lines, row, left - 1, right + 1) == "[{inside}]"
        for beyond in 1..lines.size { expect ink(lines, row + away * beyond, left, right) == "" }
      }
    }
  }

  for voice, count in counts {
    events = tune.bars.flat_map(bar => copy bar.voices.get(voice) else [])
    expect count == events.count(event => event.tuplet?.is_last == true)
  }
}

const alphabet = " -|=~@O.:#bnr48/\\\n%[]3"

// `draw` panics unless its drawing reads back, so this also tries tunes that only a typist makes.
test "a damaged tune is refused, or else can be redrawn" (edits: List<(u16, u8)>) {
  var text = copy each(melody, duet, tuplets, tuplets_in_both).bytes
  for (at, symbol) in edits.first_items(3) {
    text[Int(at) % text.size] = alphabet[Int(symbol) % alphabet.size]
    tune = read_tune(text.utf8_lossy()) catch _ { continue }
    expect read_tune(draw(tune)).is_same_music(tune)
  }
}

// Makes one slip of the fingers, on or beside a mark, and below the first `kept` lines.
fn slip(edit lines: [Text], kept: Int, edit rng: random.Rng) {
  var marks = List<(Int, Int)>()
  for index in kept..lines.size {
    for column, symbol in lines[index].bytes {
      if symbol is not ' ' | '-' { marks.push((index, column)) }
    }
  }

  (row, at) = rng.choice(marks) else return
  index = (row + rng.between(-1, 1)).clamp(kept, lines.size - 1)
  column = max(at + rng.between(-2, 2), 0)
  line = lines[index].pad_end(column + 1)
  symbol = Char(rng.choice(`  --|||===~~@*Oo..:#bnxr13468[]/\%Q`.bytes) else ' ')
  lines[index] = match rng.below(16) {
    0 => line[..column] + line[column + 1..]
    1 => "{line[..column]}{symbol}{line[column..]}"
    2 => rng.choice(["", "%\n{line}", "%\r{line}", "\n{line}", "{line}\n{line}"]) else ""
    else => "{line[..column]}{symbol}{line[column + 1..]}"
  }
}

type FewBars = Int where 1 <= it <= 3

test "a damaged tune is read or refused just as the plain reader does" (seed: u32, bars: FewBars) {
  var rng = random.new(seed)
  typed = type_tune(seed, bars).text
  for _ in 0..20 {
    var text = copy typed
    for _ in 0..3 {
      var lines = text.lines().map(line => "{line}")
      slip(edit lines, 6, edit rng)
      text = lines.join("\n")
      tune = expect_same_reading(text) else break
      expect read_plainly(draw(tune)) == music_of(tune)
    }
  }
}
