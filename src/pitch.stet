// Pitches as they're spelled on a staff, and the clefs and keys that give a row its pitch.

// `semitones` counts up from C, and `fifths` is the letter's place on the circle of fifths.
pub table Letter | symbol: Str | semitones: Int | fifths: Int {
  c              | "C"         | 0              | 0
  d              | "D"         | 2              | 2
  e              | "E"         | 4              | 4
  f              | "F"         | 5              | -1
  g              | "G"         | 7              | 1
  a              | "A"         | 9              | 3
  b              | "B"         | 11             | 5
}

// The semitones that a note is raised by, from a double flat to a double sharp.
pub type Alteration = Int where -2 <= it <= 2

table suffix(alteration: Alteration) -> Str {
  -2 => "bb"
  -1 => "b"
  0  => ""
  1  => "#"
  2  => "##"
}

// A step counts letters up from C-1, which is MIDI's lowest note, so middle C is step 35.
pub data Pitch { step: Int, alteration: Alteration }

fn letter_of(step: Int) -> Letter {
  // The letters go up from middle C, and come round again every seven steps.
  claim result == [Letter.c, :d, :e, :f, :g, :a, :b][(step - 35).floor_mod(7)]

  Letter.all[step.floor_mod(7)]
}

// Counts the piano's keys from middle C, which is 60, without using the table of letters. White
// keys are a tone apart, except that E is next to F, and B to C.
pub spec fn white_key(step: Int) -> Int {
  above_middle_c = step - 35
  e_to_f_crossings = (above_middle_c + 4).floor_div(7)
  b_to_c_crossings = above_middle_c.floor_div(7)
  60 + 2 * above_middle_c - e_to_f_crossings - b_to_c_crossings
}

pub fn Pitch.midi(self) -> Int {
  // The number is the white key's, and one more for each sharp or less for each flat.
  claim result == white_key(@step) + @alteration

  12 * @step.floor_div(7) + letter_of(@step).semitones + @alteration
}

pub fn Pitch.is_in_range(self) -> Bool { 0 <= @midi() <= 127 }

pub fn Pitch.name(self) -> Text {
  "{letter_of(@step).symbol}{suffix(@alteration)}{@step.floor_div(7) - 1}"
}

pub table Clef | bottom_line_step: Int {
  treble       | 37
  alto         | 31
  tenor        | 29
  bass         | 25
}

// A position counts lines and spaces up from the staff's bottom line, which is 0.
pub fn Clef.step_at(self, position: Int) -> Int { @bottom_line_step + position }

// The treble clef puts G4 on the second line, and the bass clef F3 on the fourth. The alto clef
// puts middle C on the third line, and the tenor clef on the fourth.
claim white_key(Clef.treble.step_at(2)) == 67 and white_key(Clef.bass.step_at(6)) == 53
claim white_key(Clef.alto.step_at(4)) == 60 and white_key(Clef.tenor.step_at(6)) == 60

// Whatever the clef, a higher row is a higher white key, and seven rows are an octave.
pub proof fn rows_climb_the_keyboard(clef: Clef, position: i32) {
  spec here = Pitch { step: clef.step_at(position), alteration: 0 }
  claim 1 <= Pitch { ..here, step: clef.step_at(Int(position) + 1) }.midi() - here.midi() <= 2
  claim Pitch { ..here, step: clef.step_at(Int(position) + 7) }.midi() == here.midi() + 12
}

// The number of sharps in a key signature, or of flats if it's negative.
pub type Fifths = Int where -7 <= it <= 7

// `tonic_fifths` is how far the tonic is around the circle of fifths from the major key's.
pub table Mode | tonic_fifths: Int {
  major        | 0
  minor        | 3
}

pub data Key { fifths: Fifths, mode: Mode }

const order_of_sharps: [Letter; 7] = [:f, :c, :g, :d, :a, :e, :b]

pub fn Key.alteration_at(self, step: Int) -> Alteration {
  // A key sharpens the first letters of F C G D A E B, or flattens the last, in every octave.
  claim every place in 0..7 {
    if order_of_sharps[place] == letter_of(step) {
      result == if place < @fifths { 1 } else if place >= 7 + @fifths { -1 } else { 0 }
    }
  }

  (@fifths + 5 - letter_of(step).fifths).floor_div(7)
}

// Returns the note that the key is named for, in no particular octave.
pub fn Key.tonic(self) -> Pitch {
  step = 4 * (@fifths + @mode.tonic_fifths)  // A fifth is four steps.
  Pitch { step, alteration: @alteration_at(step) }
}

fn Key.tonic_name(self) -> Text {
  tonic = @tonic()
  "{letter_of(tonic.step).symbol}{suffix(tonic.alteration)}"
}

pub fn Key.name(self) -> Text { "{@tonic_name()} {@mode.name}" }

// Reads a name such as "Bb", "F# minor" or "F#m". A key is major unless it says otherwise.
pub fn Key.from_name(name: Str) -> Key? {
  (tonic, mode) = match name.words().list() {
    [word] if word.ends_with("m") => (word.trim_suffix("m"), Mode.minor)
    [word] => (word, Mode.major)
    [word, mode_name] => (word, try Mode.from_name(mode_name))
    else => return none
  }

  for fifths in -7..=7 {
    key = Key { fifths, mode }
    if key.tonic_name() == tonic { return key }
  }

  none
}

pub Key is Shown {
  fn text(self) -> Text { @name() }
}

pub Key is FromText {
  misfit = "must be a key of up to seven sharps or flats, such as Bb or F#m"
  fn read(text: Str) -> Key? { Key.from_name(text) }
}
