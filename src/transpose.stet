// Moves a tune to another key.
import ./passage { BarNumber, Passage }
import ./pitch { Key, Pitch }
import ./settings { Settings }
import ./tune { Bar, Event, Note, Tune, events_of }

// Any more would take every note out of MIDI's range.
pub type Semitones = Int where -127 <= it <= 127

// Says that the move takes one key's tonic to the other's, in some octave, and keeps the mode.
spec fn moves_tonic(from: Key, semitones: Int, to: Key) -> Bool {
  from.mode == to.mode and (from.tonic().midi() + semitones - to.tonic().midi()) % 12 == 0
}

// A fifth is seven semitones, and octaves make no difference to a key.
fn leads_to(from: Key, semitones: Semitones, to: Key) -> Bool {
  claim result == moves_tonic(from, semitones, to)

  from.mode == to.mode and (7 * (to.fifths - from.fifths) - semitones) % 12 == 0
}

// Keeps the key for whole octaves. Otherwise it has at most five flats or six sharps.
fn key_after(from: Key, semitones: Semitones) -> Key {
  claim leads_to(from, semitones, result)

  if semitones % 12 == 0 { return from }
  Key { ..from, fifths: (from.fifths + 7 * semitones + 5).floor_mod(12) - 5 }
}

// Takes the shorter way, or goes up if both are six semitones.
fn semitones_between(from: Key, to: Key) -> Semitones {
  claim -5 <= result <= 6
  claim if from.mode == to.mode { leads_to(from, result, to) }

  (7 * (to.fifths - from.fifths) + 5).floor_mod(12) - 5
}

// `steps` is the number of rows that notes move by, so that they keep their degrees of the scale.
data Interval { steps: Int, semitones: Semitones }

fn Interval.between(from: Key, semitones: Semitones, to: Key) -> Interval {
  fifths = to.fifths - from.fifths
  octaves = (semitones - 7 * fifths) / 12
  Interval { steps: 4 * fifths + 7 * octaves, semitones }
}

// A note that would need a triple sharp or flat takes a neighboring letter.
fn move_pitch(pitch: Pitch, interval: Interval) -> Pitch {
  claim result.midi() == pitch.midi() + interval.semitones

  var step = pitch.step + interval.steps
  loop {
    alteration = pitch.midi() + interval.semitones - Pitch { step, alteration: 0 }.midi()
    if -2 <= alteration <= 2 { return Pitch { step, alteration } }
    step += alteration.sign()
  }
}

spec fn is_moved_event(before: Event, after: Event, semitones: Int) -> Bool {
  if before.value != after.value or before.tuplet != after.tuplet { return false }
  was = before.note else return after.note is none
  after.note is some(now)
    and now.pitch.midi() == was.pitch.midi() + semitones
    and now.is_tied == was.is_tied
    and now.is_beamed == was.is_beamed
}

spec fn is_moved_voice(before: [Event], after: [Event], semitones: Int) -> Bool {
  before.size == after.size
    and every index in 0..before.size { is_moved_event(before[index], after[index], semitones) }
}

spec fn is_moved_bar(before: Bar, after: Bar, semitones: Int) -> Bool {
  before.voices.size == after.voices.size and every voice in 0..before.voices.size {
    is_moved_voice(before.voices[voice], after.voices[voice], semitones)
  }
}

// Every pitch has moved by `semitones`. Bars, voices, lengths, rests, ties, beams and tuplets are
// the same.
spec fn is_moved_tune(before: Tune, after: Tune, semitones: Int) -> Bool {
  before.bars.size == after.bars.size and every index in 0..before.bars.size {
    is_moved_bar(before.bars[index], after.bars[index], semitones)
  }
}

fn move_event(event: Event, interval: Interval) -> Event {
  claim is_moved_event(event, result, interval.semitones)

  note = event.note else return event
  Event { ..event, note: Note { ..note, pitch: move_pitch(note.pitch, interval) } }
}

fn move_voice(events: [Event], interval: Interval) -> List<Event> {
  claim is_moved_voice(events, result, interval.semitones)

  events.map(event => move_event(event, interval))
}

fn move_bar(bar: Bar, interval: Interval) -> Bar {
  claim is_moved_bar(bar, result, interval.semitones)

  Bar { place: bar.place, voices: bar.voices.map(events => move_voice(events, interval)) }
}

fn transposed(tune: Tune, semitones: Semitones, key: Key) -> Tune {
  require leads_to(tune.settings.key, semitones, key)

  claim is_moved_tune(tune, result, semitones)
  claim result.settings == Settings { ..tune.settings, key }

  interval = Interval.between(tune.settings.key, semitones, key)
  Tune {
    settings: Settings { ..tune.settings, key },
    bars: tune.bars.map(bar => move_bar(bar, interval)),
  }
}

// The new key doesn't go with the tune's mode, or with the number of semitones.
pub data Mismatch { message: Text }

spec fn suits_key(from: Key, semitones: Int, asked_key: Key?) -> Bool {
  key = asked_key else return true
  moves_tonic(from, semitones, key)
}

spec fn stays_in_range(bars: [Bar], semitones: Int) -> Bool {
  every bar in bars {
    every events in bar.voices {
      every event in events {
        if event.note is some(note) { 0 <= note.pitch.midi() + semitones <= 127 }
      }
    }
  }
}

fn check_range(tune: Tune, first_bar: BarNumber) {
  claim succeeds == stays_in_range(tune.bars, 0)

  for index, bar in tune.bars {
    for voice, events in bar.voices {
      invariant every done in bar.voices[..voice] {
        every event in done { event.note?.pitch.is_in_range() != false }
      }

      for event in events {
        if event.note is some(note) and not note.pitch.is_in_range() {
          fail bar.place.problem(
            "bar {first_bar + index} would have {note.pitch.name()}, which is outside MIDI's range"
          )
        }
      }
    }
  }
}

// Works out whichever of the semitones and the key wasn't asked for. With neither, nothing moves.
// `first_bar` is the number that a message gives the tune's first bar.
pub fn transpose(
  tune: Tune,
  asked_semitones: Semitones?,
  asked_key: Key?,
  first_bar: BarNumber = 1,
) -> Tune {
  // The tune moves as far as was asked, and only its key setting changes.
  spec way_to_key = semitones_between(tune.settings.key, asked_key else tune.settings.key)
  spec distance = asked_semitones else way_to_key
  claim if succeeds { is_moved_tune(tune, result, distance) }
  claim if succeeds {
    result.settings == Settings { ..tune.settings, key: asked_key else result.settings.key }
  }

  // The key moves with the notes.
  claim if succeeds {
    moves_tonic(tune.settings.key, distance, result.settings.key)
  }

  // A move is only refused if it can't lead to the key that was asked for, or leaves MIDI's range.
  claim succeeds
    == (stays_in_range(tune.bars, distance) and suits_key(tune.settings.key, distance, asked_key))

  from = tune.settings.key
  semitones = asked_semitones else semitones_between(from, asked_key else from)
  key = asked_key else key_after(from, semitones)
  if key.mode != from.mode {
    fail Mismatch {
      message: "the tune is in {from}, so the new key has to be {from.mode.name} too",
    }
  }

  if not leads_to(from, semitones, key) {
    fail Mismatch {
      message: "--by {semitones} leads from {from} to {key_after(from, semitones)}, not to {key}",
    }
  }

  moved = transposed(tune, semitones, key)
  check_range(moved, first_bar)
  moved
}

// The MIDI number of one of a bar's events, or none if there's no such note.
spec fn midi_at(bar: Bar, voice: Int, at: Int) -> Int? {
  events_of(bar, voice).get(at)?.note?.pitch.midi()
}

pub fn transpose_passage(
  tune: Tune,
  passage: Passage,
  asked_semitones: Semitones?,
  asked_key: Key?,
) -> Tune {
  spec way_to_key = semitones_between(tune.settings.key, asked_key else tune.settings.key)
  spec distance = asked_semitones else way_to_key
  claim if succeeds { is_moved_tune(passage.cut_from(tune), result, distance) }
  claim if succeeds {
    result.settings
        == Settings { ..passage.cut_from(tune).settings, key: asked_key else result.settings.key }
      and moves_tonic(tune.settings.key, distance, result.settings.key)
  }

  // If no move is asked for, nothing moves.
  claim if succeeds and asked_semitones is none and asked_key is none {
    distance == 0 and result.settings.key == tune.settings.key
  }

  // Each note has the pitch that it has in the whole tune, moved only as far as was asked.
  claim if succeeds {
    every index in 0..result.bars.size {
      every voice: Int {
        every at: Int {
          was = midi_at(tune.bars[passage.first - 1 + index], voice, at)
          now = midi_at(result.bars[index], voice, at)
          if was is some(midi) {
            now is some(moved) and moved == midi + distance
          } else {
            now is none
          }
        }
      }
    }
  }

  // What's outside the passage can't keep it from being moved.
  claim succeeds
    == (passage.last <= tune.bars.size
      and stays_in_range(tune.bars[passage.first - 1..passage.last], distance)
      and suits_key(tune.settings.key, distance, asked_key))

  transpose(passage.cut_from(tune), asked_semitones, asked_key, first_bar: passage.first)
}
