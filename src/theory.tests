// Music theory for the models, as a textbook has it. It imports none of the program.

pub const clef_names: List<Text> = ["treble", "alto", "tenor", "bass"]

// Returns the letter and octave of a row, by walking from the line that the clef marks.
pub fn letter_at(clef: Str, row: Int) -> (Char, Int) {
  (marked_row, letter, octave) = match clef {
    "treble" => (2, "G", 4)
    "alto" => (4, "C", 4)
    "tenor" => (6, "C", 4)
    else => (6, "F", 3)
  }

  letters = "CDEFGAB"
  index = (letters.find_bytes(letter) else panic("it's a letter")) + row - marked_row
  (Char(letters[index.floor_mod(7)]), octave + index.floor_div(7))
}

// `sharps` is negative in a key that has flats.
pub fn in_key(sharps: Int, letter: Char) -> Int {
  altered = if sharps > 0 { "FCGDAEB"[..sharps] } else { "BEADGCF"[..-sharps] }
  if altered.contains("{letter}") { sharps.sign() } else { 0 }
}

pub fn key_name(sharps: Int, is_minor: Bool) -> Text {
  if is_minor {
    "{"Ab Eb Bb F C G D A E B F# C# G# D# A#".words().list()[sharps + 7]} minor"
  } else {
    "{"Cb Gb Db Ab Eb Bb F C G D A E B F# C#".words().list()[sharps + 7]} major"
  }
}

// The models count time in parts of a whole note, so small that any tuplet can divide any value.
pub const whole = 256 * 5 * 7 * 8 * 9

// Voices and bars count from 1.
pub data Heard {
  voice: Int,
  bar: Int,
  start: Int,
  length: Int,
  letter: Char,
  octave: Int,
  alteration: Int,
}

pub fn Heard.midi(self) -> Int {
  above_c = "C D EF G A B".find_bytes("{@letter}") else panic("it's a letter")
  12 * (@octave + 1) + above_c + @alteration
}

pub fn fraction_of(time: Int) -> Text {
  var above = time, below = whole
  for prime in [2, 3, 5, 7] {
    while below % prime == 0 and above % prime == 0 {
      above /= prime
      below /= prime
    }
  }

  if below == 1 { "{above}" } else { "{above}/{below}" }
}

fn seconds_of(time: Int, tempo: Int) -> Text {
  (above, below) = (time * 60_000, tempo * whole / 4)
  var milliseconds = above / below
  twice_left = 2 * (above % below)
  if twice_left > below or (twice_left == below and milliseconds % 2 == 1) { milliseconds += 1 }
  digits = "{milliseconds}".pad_start(4, '0')
  "{digits[..digits.size - 3]}.{digits[digits.size - 3..]}"
}

pub fn Heard.name(self) -> Text {
  sign = if @alteration > 0 { "#".repeat(@alteration) } else { "b".repeat(-@alteration) }
  "{@letter}{sign}{@octave}"
}

// Returns the columns of the sound's row in the note list.
pub fn Heard.columns(self, tempo: Int) -> List<Text> {
  [
    "{@voice}",
    "{@bar}",
    fraction_of(@start),
    fraction_of(@length),
    @name(),
    "{@midi()}",
    seconds_of(@start, tempo),
    seconds_of(@start + @length, tempo),
  ]
}
