import ./helpers { key_named }

fn names_at(clef: Clef, key: Key, positions: [Int]) -> Text {
  positions
    .map(position => {
      step = clef.step_at(position)
      Pitch { step, alteration: key.alteration_at(step) }.name()
    })
    .join(" ")
}

test "each clef names its five lines" {
  lines = [0, 2, 4, 6, 8]
  expect names_at(:treble, key_named("C"), lines) == "E4 G4 B4 D5 F5"
  expect names_at(:alto, key_named("C"), lines) == "F3 A3 C4 E4 G4"
  expect names_at(:tenor, key_named("C"), lines) == "D3 F3 A3 C4 E4"
  expect names_at(:bass, key_named("C"), lines) == "G2 B2 D3 F3 A3"
}

test "a key alters its letters in every octave" {
  rows = [-2, -1, 0, 1, 2, 3, 4, 5, 8]
  expect names_at(:treble, key_named("D"), rows) == "C#4 D4 E4 F#4 G4 A4 B4 C#5 F#5"
  expect names_at(:treble, key_named("Cm"), rows) == "C4 D4 Eb4 F4 G4 Ab4 Bb4 C5 F5"
  expect names_at(:treble, key_named("Cb"), rows) == "Cb4 Db4 Eb4 Fb4 Gb4 Ab4 Bb4 Cb5 Fb5"
}

test "pitches have MIDI's numbers" {
  expect [35, 36, 37, 38, 39, 40, 41, 42].map(step => Pitch { step, alteration: 0 }.midi())
    == [60, 62, 64, 65, 67, 69, 71, 72]
  expect Pitch { step: 35, alteration: -1 }.midi() == 59
  expect Pitch { step: -1, alteration: 1 }.midi() == 0
  expect Pitch { step: -1, alteration: 1 }.name() == "B#-2"
  expect Pitch { step: 74, alteration: 0 }.is_in_range()
  expect not Pitch { step: 74, alteration: 1 }.is_in_range()
  expect not Pitch { step: 0, alteration: -1 }.is_in_range()
}

test "every spelling of every pitch has its name and number" {
  keyboard = "C.D.EF.G.A.B"
  var step = 0
  for number in 0..132 {
    letter = Char(keyboard[number % 12])
    if letter == '.' { continue }
    for (sign, alteration) in [("bb", -2), ("b", -1), ("", 0), ("#", 1), ("##", 2)] {
      pitch = Pitch { step, alteration }
      expect pitch.name() == "{letter}{sign}{number / 12 - 1}"
      expect pitch.midi() == number + alteration
    }

    step += 1
  }
}

test "keys are named around the circle of fifths" {
  for index, tonic in "Cb Gb Db Ab Eb Bb F C G D A E B F# C#".words().list() {
    expect key_named(tonic) == Key { fifths: index - 7, mode: :major }
  }

  for index, tonic in "Ab Eb Bb F C G D A E B F# C# G# D# A#".words().list() {
    expect key_named("{tonic} minor") == Key { fifths: index - 7, mode: :minor }
  }

  expect Key.from_name(each("", "H", "G#", "Db minor", "C dorian", "C major x", "m")) is none
}

test "a key's name reads back" (key: Key) { expect Key.from_name(key.name()) == key }
