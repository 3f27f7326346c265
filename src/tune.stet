// A tune as music, with nothing left of how it was laid out.
import ./pitch { Pitch }
import ./problem { Place }
import ./rhythm { Value }
import ./settings { Settings }

// A note that `is_tied` is followed in its voice by one of the same pitch.
// A note that `is_beamed` is joined to the next note of its voice and bar, over any rests.
pub data Note { pitch: Pitch, is_tied: Bool = false, is_beamed: Bool = false }

// A note, or a rest if it has none.
pub data Event { value: Value, note: Note? }

// Has each voice's events, in order. `place` is where the bar began in the text.
pub data Bar { place: Place, voices: List<List<Event>> }

pub data Tune { settings: Settings, bars: List<Bar> }

// The pitch that a voice is tied on to, after these events.
pub spec fn held_after(events: [Event]) -> Pitch? {
  last = events.last() else return none
  if last.note is some(note) and note.is_tied { note.pitch } else { none }
}

// The same, before one of a bar's events. `held` is what was tied over from the bar before.
pub spec fn held_before(held: Pitch?, events: [Event], at: Int) -> Pitch? {
  if 0 < at <= events.size { held_after(events[..at]) } else { held }
}

// Says that whatever follows a tied note is a note of the same pitch.
pub spec fn continues_ties(held: Pitch?, events: [Event]) -> Bool {
  (held is none or events.size > 0) and every at in 0..events.size {
    held_before(held, events, at) is none or events[at].note?.pitch == held_before(held, events, at)
  }
}

pub spec fn events_of(bar: Bar, voice: Int) -> [Event] { bar.voices.get(voice) else [] }

// The pitch that a voice is tied on to, after these bars.
pub spec fn held_after_bars(bars: [Bar], voice: Int) -> Pitch? {
  last = bars.last() else return none
  held_after(events_of(last, voice))
}

// Says that each bar has all the voices, and that ties join equal pitches, even over a bar line.
pub spec fn are_well_formed(bars: [Bar], voices: Int) -> Bool {
  every index in 0..bars.size {
    bars[index].voices.size == voices and every voice in 0..voices {
      continues_ties(held_after_bars(bars[..index], voice), events_of(bars[index], voice))
    }
  }
}

pub spec fn duration(events: [Event]) -> Int { events.sum(event => event.value.ticks()) }

pub fn total_ticks(events: [Event]) -> Int { events.sum(event => event.value.ticks()) }

pub spec fn longest(voices: [List<Event>]) -> Int {
  claim every events in voices { duration(events) <= result }
  claim result == 0 or any events in voices { duration(events) == result }
  claim result >= 0

  last = voices.last() else return 0
  max(duration(last), longest(voices[..voices.size - 1]))
}

// A bar lasts as long as it's written, even if that's wrong, and its voices all start together.
pub fn Bar.ticks(self) -> Int {
  claim result == longest(@voices)

  @voices.map(events => total_ticks(events)).max() else panic("a tune has at least one voice")
}

pub fn Tune.is_same_music(self, other: Tune) -> Bool {
  @settings == other.settings and @bars.map(bar => bar.voices) == other.bars.map(bar => bar.voices)
}
