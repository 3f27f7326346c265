// Works out when each note of a tune sounds, and writes the list.
import ./passage { Passage }
import ./pitch { Pitch }
import ./rhythm { Count, Time, fraction, seconds }
import ./tune { Bar, Event, Tune, duration, events_of, length_of_bar }

// Voices and bars count from 1, and times are in ticks.
pub data Sound { voice: Int, bar: Int, start: Time, length: Int, pitch: Pitch }

// What one written note would sound by itself.
data TimedNote { sound: Sound, is_tied: Bool }

spec fn notes_in(events: [Event]) -> Int { events.count(event => event.note is not none) }

spec fn notes_in_bars(bars: [Bar], voice: Int) -> Int {
  bars.sum(bar => notes_in(events_of(bar, voice)))
}

spec fn time_before(tune: Tune, bar: Int) -> Int {
  range_list(0, bar).sum(earlier => length_of_bar(tune, earlier))
}

// Says that a voice's event, if it's a note, is in `notes` after just the notes that precede it. It
// starts when the earlier bars have ended, and then the voice's earlier notes and rests in its bar.
spec fn is_listed(notes: [TimedNote], tune: Tune, voice: Int, bar: Int, at: Int) -> Bool {
  written = tune.bars.get(bar) else return false
  events = events_of(written, voice)
  event = events.get(at) else return false
  note = event.note else return true
  timed =
    notes.get(notes_in_bars(tune.bars[..bar], voice) + notes_in(events[..at])) else return false
  timed.sound.voice == voice + 1
    and timed.sound.bar == bar + 1
    and timed.sound.start == time_before(tune, bar) + duration(events[..at])
    and timed.sound.length == event.ticks()
    and timed.sound.pitch == note.pitch
    and timed.is_tied == note.is_tied
}

spec fn ends_by(sound: Sound, time: Int) -> Bool {
  sound.length > 0 and sound.start + sound.length <= time
}

spec fn are_in_turn(notes: [TimedNote]) -> Bool {
  every later in 0..notes.size {
    every earlier in 0..later { ends_by(notes[earlier].sound, notes[later].sound.start) }
  }
}

spec fn waits_for_bar(tune: Tune, sound: Sound) -> Bool {
  sound.bar >= 1 and sound.start >= time_before(tune, sound.bar - 1)
}

fn timed_notes(tune: Tune, voice: Int) -> List<TimedNote> {
  // Every note of the voice is there once, in order, and nothing else is.
  claim result.size == notes_in_bars(tune.bars, voice)
  claim every bar in 0..tune.bars.size {
    every at in 0..events_of(tune.bars[bar], voice).size { is_listed(result, tune, voice, bar, at) }
  }

  // Each ends before the next begins.
  claim are_in_turn(result)
  claim every note in result {
    note.sound.voice == voice + 1 and waits_for_bar(tune, note.sound)
  }

  var notes = List<TimedNote>(), bar_start: Time = 0
  for index, bar in tune.bars {
    invariant bar_start == time_before(tune, index)
    invariant notes.size == notes_in_bars(tune.bars[..index], voice)

    var start = bar_start
    for next, event in bar.voices[voice] {
      invariant every note in notes { note.sound.voice == voice + 1 and ends_by(note.sound, start) }
      invariant every note in notes { ends_by(note.sound, bar_start + length_of_bar(tune, index)) }
      invariant every note in notes { waits_for_bar(tune, note.sound) }
      invariant start == bar_start + duration(bar.voices[voice][..next])
      invariant notes.size
        == notes_in_bars(tune.bars[..index], voice) + notes_in(bar.voices[voice][..next])
      invariant every done in 0..index {
        every at in 0..events_of(tune.bars[done], voice).size {
          is_listed(notes, tune, voice, done, at)
        }
      }

      invariant every at in 0..next { is_listed(notes, tune, voice, index, at) }

      length = event.ticks()
      if event.note is some(note) {
        sound = Sound { voice: voice + 1, bar: index + 1, start, length, pitch: note.pitch }
        notes.push(TimedNote { sound, is_tied: note.is_tied })
      }

      start += length
    }

    bar_start += tune.bar_ticks(index)
  }

  notes
}

// Says that `notes[first..=last]` are tied to each other, and to no other note.
spec fn is_chain(notes: [TimedNote], first: Int, last: Int) -> Bool {
  0 <= first <= last < notes.size
    and (first == 0 or not notes[first - 1].is_tied)
    and not notes[last].is_tied
    and every index in first..last { notes[index].is_tied }
}

spec fn chains_in(notes: [TimedNote]) -> Int { notes.count(note => not note.is_tied) }

spec fn total_length(notes: [TimedNote]) -> Int { notes.sum(note => note.sound.length) }

spec fn has_chain(sounds: [Sound], notes: [TimedNote], first: Int, last: Int) -> Bool {
  sound = sounds.get(chains_in(notes[..last])) else return false
  sound.length == total_length(notes[first..last + 1])
    and sound == Sound { ..notes[first].sound, length: sound.length }
}

spec fn never_overlap(sounds: [Sound]) -> Bool {
  every later in 0..sounds.size {
    every earlier in 0..later { ends_by(sounds[earlier], sounds[later].start) }
  }
}

fn join_ties(notes: [TimedNote]) -> List<Sound> {
  require notes.is_empty() or not notes[notes.size - 1].is_tied

  // Each chain of tied notes is one sound: its first note, held for the sum of all their lengths.
  claim result.size == chains_in(notes)
  claim every first in 0..notes.size {
    every last in first..notes.size {
      if is_chain(notes, first, last) { has_chain(result, notes, first, last) }
    }
  }

  // No sounding time is gained or lost.
  claim result.sum(sound => sound.length) == total_length(notes)

  // Each sound begins as one of the notes does, and doesn't run into the next sound.
  claim every sound in result {
    any note in notes { sound == Sound { ..note.sound, length: sound.length } }
  }

  claim if are_in_turn(notes) { never_overlap(result) }

  var sounds = List<Sound>(), start = 0
  for index, note in notes {
    invariant 0 <= start <= index and (start == 0 or not notes[start - 1].is_tied)
    invariant every sound in sounds {
      any other in notes { sound == Sound { ..other.sound, length: sound.length } }
    }

    invariant if are_in_turn(notes) { never_overlap(sounds) }
    invariant if are_in_turn(notes) and start < notes.size {
      every sound in sounds { ends_by(sound, notes[start].sound.start) }
    }

    invariant if are_in_turn(notes) and index < notes.size {
      notes[start].sound.start + total_length(notes[start..index]) <= notes[index].sound.start
    }

    invariant every held in start..index { notes[held].is_tied }
    invariant sounds.size == chains_in(notes[..index])
    invariant sounds.sum(sound => sound.length) == total_length(notes[..start])

    if note.is_tied { continue }
    length = notes[start..index + 1].sum(part => part.sound.length)
    sounds.push(Sound { ..notes[start].sound, length })
    start = index + 1
  }

  sounds
}

fn sounds_in_voice(tune: Tune, voice: Int) -> List<Sound> {
  claim result == join_ties(timed_notes(tune, voice))
  claim every sound in result { sound.voice == voice + 1 and waits_for_bar(tune, sound) }

  // A voice never has two sounds at once, even if its bars have the wrong lengths.
  claim never_overlap(result)

  join_ties(timed_notes(tune, voice))
}

pub fn sounds_of(tune: Tune) -> List<Sound> {
  // It has each voice's sounds once, and nothing else.
  claim if tune.settings.voices == 1 {
    is_permutation(result, sounds_in_voice(tune, 0))
  } else {
    is_permutation(result, sounds_in_voice(tune, 0) + sounds_in_voice(tune, 1))
  }

  // They're in the order that they start, with the first voice first.
  claim every later in 0..result.size {
    every earlier in 0..later {
      (result[earlier].start, result[earlier].voice) <= (result[later].start, result[later].voice)
    }
  }

  claim every sound in result { waits_for_bar(tune, sound) }

  var sounds = List<Sound>()
  for voice in 0..tune.settings.voices { sounds.append(sounds_in_voice(tune, voice)) }
  sounds.sort_by(sound => sound.start)
  sounds
}

proof fn bars_begin_in_order(tune: Tune, earlier: Int, later: Int) {
  require 0 <= earlier <= later

  claim time_before(tune, earlier) <= time_before(tune, later)

  if earlier < later { bars_begin_in_order(tune, earlier, later - 1) }
}

// A tied sound belongs to the bar where it starts, so it's never cut at either end of the passage.
fn sounds_in_passage(tune: Tune, passage: Passage) -> List<Sound> {
  claim succeeds == (passage.last <= tune.bars.size)

  // It has just the whole tune's sounds that start in those bars, in order. All that changes is
  // that their starts count from the first of them.
  spec wanted = sounds_of(tune).filter(sound => passage.first <= sound.bar <= passage.last)
  claim if succeeds {
    result.size == wanted.size and every index in 0..result.size {
      result[index].start == wanted[index].start - time_before(tune, passage.first - 1)
        and result[index] == Sound { ..wanted[index], start: result[index].start }
    }
  }

  // Nothing that's listed starts before the passage does.
  claim if succeeds {
    every sound in result { sound.start >= 0 }
  }

  passage.check_fits(tune)
  var origin: Time = 0
  for bar in 0..passage.first - 1 {
    invariant origin == time_before(tune, bar)

    origin += tune.bar_ticks(bar)
  }

  prove every sound in wanted { sound.start >= origin } by {
    bars_begin_in_order(tune, passage.first - 1, sound.bar - 1)
  }

  sounds_of(tune)
    .filter(sound => passage.first <= sound.bar <= passage.last)
    .map(sound => Sound { ..sound, start: sound.start - origin })
}

fn listed_sounds(tune: Tune, passage: Passage?) -> List<Sound> {
  claim if passage is none { succeeds and result == sounds_of(tune) }
  claim if succeeds and passage is some(bars) { result == sounds_in_passage(tune, bars) }

  if passage is some(bars) { sounds_in_passage(tune, bars) } else { sounds_of(tune) }
}

const list_heading = "voice\tbar\tstart\tlength\tpitch\tmidi\tstart_s\tend_s\n"

fn Sound.row(self, tempo: Count) -> Text {
  var row = "{@voice}\t{@bar}\t{fraction(@start)}\t{fraction(@length)}\t"
  row.add("{@pitch.name()}\t{@pitch.midi()}\t")
  row.add("{seconds(@start, tempo)}\t{seconds(@start + @length, tempo)}\n")
  row
}

// Returns tab-separated rows under a heading.
pub fn note_list(tune: Tune, passage: Passage?) -> Text {
  claim fails == (passage is some(bars) and bars.last > tune.bars.size)

  // Each sound has one row, in order, and nothing else is written.
  claim if succeeds {
    result.bytes
      == list_heading.bytes
        + listed_sounds(tune, passage).flat_map(sound => sound.row(tune.settings.tempo).bytes)
  }

  var list: Text = list_heading
  for sound in listed_sounds(tune, passage) { list.add(sound.row(tune.settings.tempo)) }
  list
}
