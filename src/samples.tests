// Builds valid tunes out of generated values.
import ./pitch { Alteration, Clef, Key, Pitch }
import ./problem { Place }
import ./rhythm { Ratio, Tuplet, Value }
import ./settings { Settings, Voices }
import ./tune { Bar, Event, Note, Tune }

// With few rows, voices often meet and accidentals often matter.
pub type Row = Int where 0 <= it <= 3

// The lowest of a tune's rows, from well below the staff to well above it.
pub type Register = Int where -9 <= it <= 15

pub data NoteStep { row: Row, leaps: Bool, alteration: Alteration, is_tied: Bool, is_beamed: Bool }

pub type Step =
  | note(is_lower: Bool, Value, Tuplet?, NoteStep)
  | rest(is_lower: Bool, Value, Tuplet?)
  | bar_line

pub data Sample {
  clef: Clef,
  key: Key,
  has_two_voices: Bool,
  register: Register,
  steps: List<Step>,
}

fn Sample.note(self, step: NoteStep) -> Note {
  position = @register + step.row - if step.leaps { 7 } else { 0 }
  pitch = Pitch { step: @clef.step_at(position), alteration: step.alteration }
  Note { pitch, is_tied: step.is_tied, is_beamed: step.is_beamed }
}

// Gives the end of each tie its first note's pitch, and drops a tie that has no note to end on.
fn mend_ties(edit bars: [Bar], voice: Int) {
  var held: Pitch? = none
  for index in 0..bars.size {
    for at in 0..bars[index].voices[voice].size {
      next = bars[index].voices[voice].get(at + 1) else bars.get(index + 1)?.voices[voice].first()
      can_tie = next?.note is not none
      if edit bars[index].voices[voice][at].note is some(note) {
        note.pitch = held else note.pitch
        note.is_tied = note.is_tied and can_tie
        held = if note.is_tied { note.pitch } else { none }
      }
    }
  }
}

// Drops a beam unless it joins two notes that are short enough to have one.
fn mend_beams(edit events: [Event]) {
  var next_is_short = false
  for index in reverse 0..events.size {
    is_short = events[index].value.shape.flags > 0
    if edit events[index].note is some(note) {
      note.is_beamed = note.is_beamed and is_short and next_is_short
      next_is_short = is_short
    }
  }
}

// Gives a tuplet's events the ratio of its first, and ends it if the next event isn't in one.
fn mend_tuplets(edit events: [Event]) {
  var open: Ratio? = none
  for index in 0..events.size {
    can_go_on = events.get(index + 1)?.tuplet is not none
    if edit events[index].tuplet is some(tuplet) {
      tuplet = Tuplet { ratio: open else tuplet.ratio, is_last: tuplet.is_last or not can_go_on }
      open = if tuplet.is_last { none } else { tuplet.ratio }
    }
  }
}

pub fn Sample.tune(self) -> Tune {
  voices: Voices = if @has_two_voices { 2 } else { 1 }
  empty = Bar { place: Place { line: 1, column: 1 }, voices: List.filled(voices, List<Event>()) }
  var bars: List<Bar> = [empty]
  for step in @steps {
    (is_lower, event) = match step {
      :note(is_lower, value, tuplet, note) => (is_lower, Event { value, note: @note(note), tuplet })
      :rest(is_lower, value, tuplet) => (is_lower, Event { value, note: none, tuplet })
      :bar_line => {
        bars.push(empty)
        continue
      }
    }

    bars[bars.size - 1].voices[if is_lower { voices - 1 } else { 0 }].push(event)
  }

  for voice in 0..voices { mend_ties(edit bars, voice) }
  for edit bar in bars {
    for edit events in bar.voices {
      mend_beams(edit events)
      mend_tuplets(edit events)
    }
  }

  Tune { settings: Settings { clef: @clef, key: @key, voices }, bars }
}
