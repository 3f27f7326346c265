// Works out when each note of a tune sounds, and writes the list.
import ./pitch { Pitch }
import ./rhythm { fraction, seconds }
import ./tune { Tune }

// Voices and bars count from 1, and times are in ticks.
pub data Sound { voice: Int, bar: Int, start: Int, length: Int, pitch: Pitch }

// What one written note would sound by itself.
data TimedNote { sound: Sound, is_tied: Bool }

fn timed_notes(tune: Tune, voice: Int) -> List<TimedNote> {
  var notes = List<TimedNote>(), bar_start = 0
  for index, bar in tune.bars {
    var start = bar_start
    for event in bar.voices[voice] {
      length = event.value.ticks()
      if event.note is some(note) {
        sound = Sound { voice: voice + 1, bar: index + 1, start, length, pitch: note.pitch }
        notes.push(TimedNote { sound, is_tied: note.is_tied })
      }

      start += length
    }

    bar_start += bar.ticks()
  }

  notes
}

// Says that `notes[first..=last]` are tied to each other, and to no other note.
spec fn is_chain(notes: [TimedNote], first: Int, last: Int) -> Bool {
  0 <= first <= last < notes.size
    and (first == 0 or not notes[first - 1].is_tied)
    and not notes[last].is_tied
    and every index in first..last { notes[index].is_tied }
}

spec fn chains_in(notes: [TimedNote]) -> Int { notes.count(note => not note.is_tied) }

spec fn total_length(notes: [TimedNote]) -> Int { notes.sum(note => note.sound.length) }

spec fn has_chain(sounds: [Sound], notes: [TimedNote], first: Int, last: Int) -> Bool {
  sound = sounds.get(chains_in(notes[..last])) else return false
  sound.length == total_length(notes[first..last + 1])
    and sound == Sound { ..notes[first].sound, length: sound.length }
}

fn join_ties(notes: [TimedNote]) -> List<Sound> {
  require notes.is_empty() or not notes[notes.size - 1].is_tied

  // Each chain of tied notes is one sound: its first note, held for the sum of all their lengths.
  claim result.size == chains_in(notes)
  claim every first in 0..notes.size {
    every last in first..notes.size {
      if is_chain(notes, first, last) { has_chain(result, notes, first, last) }
    }
  }

  // No sounding time is gained or lost.
  claim result.sum(sound => sound.length) == total_length(notes)

  var sounds = List<Sound>(), start = 0
  for index, note in notes {
    invariant 0 <= start <= index and (start == 0 or not notes[start - 1].is_tied)
    invariant every held in start..index { notes[held].is_tied }
    invariant sounds.size == chains_in(notes[..index])
    invariant sounds.sum(sound => sound.length) == total_length(notes[..start])

    if note.is_tied { continue }
    length = notes[start..index + 1].sum(part => part.sound.length)
    sounds.push(Sound { ..notes[start].sound, length })
    start = index + 1
  }

  sounds
}

// Returns the sounds in the order that they start, with the first voice first.
pub fn sounds_of(tune: Tune) -> List<Sound> {
  var sounds = List<Sound>()
  for voice in 0..tune.settings.voices { sounds.append(join_ties(timed_notes(tune, voice))) }
  sounds.sort_by_int(sound => sound.start)
  sounds
}

// Returns tab-separated rows under a heading.
pub fn note_list(tune: Tune) -> Text {
  tempo = tune.settings.tempo
  var list = "voice\tbar\tstart\tlength\tpitch\tmidi\tstart_s\tend_s\n"
  for sound in sounds_of(tune) {
    list.add("{sound.voice}\t{sound.bar}\t{fraction(sound.start)}\t{fraction(sound.length)}\t")
    list.add("{sound.pitch.name()}\t{sound.pitch.midi()}\t")
    list.add("{seconds(sound.start, tempo)}\t{seconds(sound.start + sound.length, tempo)}\n")
  }

  list
}
