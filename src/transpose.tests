import ./drawing { draw }
import ./helpers { key_named }
import ./pictures { on_staff }
import ./reader { read_tune }
import ./samples { Sample }
import ./sounds { sounds_of }

// Returns the pitches of a bar in C major, after it has been moved.
fn moved(row: Str, semitones: Semitones, key: Str) -> Text {
  transposed(read_tune(on_staff([row])), semitones, key_named(key)).bars[0].voices[0]
    .map(event => event.note?.pitch.name() else "r")
    .join(" ")
}

test "the new key is the simpler of two that sound the same" {
  expect key_after(key_named("C"), 1).name() == "Db major"
  expect key_after(key_named("C"), -1).name() == "B major"
  expect key_after(key_named("C"), 6).name() == "F# major"
  expect key_after(key_named("Em"), -14).name() == "D minor"
  expect key_after(key_named("C#"), 12).name() == "C# major"
}

test "the way to a key is the shorter one" {
  expect semitones_between(key_named("C"), key_named("G")) == -5
  expect semitones_between(key_named("C"), key_named("F")) == 5
  expect semitones_between(key_named("C"), key_named("Gb")) == 6
  expect semitones_between(key_named("C#"), key_named("Db")) == 0
}

test "notes are spelled for the new key" {
  expect moved("O #O r1 bO", 1, "Db") == "Gb5 G5 r Gbb5"
  expect moved("O #O r1 bO", 1, "C#") == "F#5 F##5 r F5"
  expect moved("O #O", -14, "Bb") == "Eb4 E4"
}

test "a note that would need a triple accidental takes another letter" {
  expect moved("xO", 1, "C#") == "G#5"
  expect moved("bbO", 1, "Db") == "Fb5"
}

test "a note of the old key is a note of the new one, on the same degree" (
  from: Key,
  semitones: Semitones,
  step: i8,
) {
  to = key_after(from, semitones)
  interval = Interval.between(from, semitones, to)
  pitch = move_pitch(Pitch { step, alteration: from.alteration_at(step) }, interval)
  expect pitch.alteration == to.alteration_at(pitch.step)
  expect (pitch.step - 4 * to.fifths - (step - 4 * from.fifths)) % 7 == 0
}

// The samples' rows leave this much room in MIDI's range.
type SmallMove = Int where -13 <= it <= 13

test "a redrawn tune sounds the same, only higher or lower" (sample: Sample, semitones: SmallMove) {
  tune = sample.tune()
  redrawn = read_tune(draw(transpose(tune, semitones, none)))
  expect sounds_of(redrawn)
      .map(sound => (sound.voice, sound.start, sound.length, sound.pitch.midi()))
    == sounds_of(tune)
      .map(sound => (sound.voice, sound.start, sound.length, sound.pitch.midi() + semitones))
}

fn pitches_of(bars: [Bar]) -> List<List<List<Pitch?>>> {
  bars.map(bar => bar.voices.map(events => events.map(event => event.note?.pitch)))
}

test "a passage can begin and end at any bar line, and is drawn with the same pitches" (
  sample: Sample,
) {
  tune = sample.tune()
  for first in 1..=tune.bars.size {
    for last in first..=min(first + 2, tune.bars.size) {
      drawn = read_tune(draw(transpose_passage(tune, Passage { first, last }, none, none)))
      expect pitches_of(drawn.bars) == pitches_of(tune.bars[first - 1..last])
    }
  }
}
