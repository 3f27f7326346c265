// Works out when each note of a tune sounds, and writes the list.
import ./pitch { Pitch }
import ./rhythm { fraction, seconds }
import ./tune { Tune }

// Voices and bars count from 1, and times are in ticks.
pub data Sound { voice: Int, bar: Int, start: Int, length: Int, pitch: Pitch }

// Returns the sounds in the order that they start.
pub fn sounds_of(tune: Tune) -> List<Sound> {
  var sounds = List<Sound>(), bar_start = 0
  for index, bar in tune.bars {
    var start = bar_start
    for event in bar.voices[0] {
      length = event.value.ticks()
      if event.note is some(note) {
        sounds.push(Sound { voice: 1, bar: index + 1, start, length, pitch: note.pitch })
      }

      start += length
    }

    bar_start += bar.ticks()
  }

  sounds
}

// Returns tab-separated rows under a heading.
pub fn note_list(tune: Tune) -> Text {
  tempo = tune.settings.tempo
  var list = "voice\tbar\tstart\tlength\tpitch\tmidi\tstart_s\tend_s\n"
  for sound in sounds_of(tune) {
    list.add("{sound.voice}\t{sound.bar}\t{fraction(sound.start)}\t{fraction(sound.length)}\t")
    list.add("{sound.pitch.name()}\t{sound.pitch.midi()}\t")
    list.add("{seconds(sound.start, tempo)}\t{seconds(sound.start + sound.length, tempo)}\n")
  }

  list
}
