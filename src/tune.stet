// A tune as music, with nothing left of how it was laid out.
import ./pitch { Pitch }
import ./problem { Notice, Place }
import ./rhythm { RealTicks, Tuplet, Value }
import ./settings { Settings }

// A note that `is_tied` is followed in its voice by one of the same pitch.
// A note that `is_beamed` is joined to the next note of its voice and bar, over any rests.
pub data Note { pitch: Pitch, is_tied: Bool = false, is_beamed: Bool = false }

// A note, or a rest if it has none.
pub data Event { value: Value, note: Note?, tuplet: Tuplet? = none }

// Says that it's a note that's tied on to the next.
pub fn Event.is_tied(self) -> Bool { @note?.is_tied else false }

pub fn Event.ticks(self) -> RealTicks {
  // N of them in a tuplet of N:M last exactly as long as M that are in none.
  claim if @tuplet is some(tuplet) {
    result * tuplet.ratio.count == @value.ticks() * tuplet.ratio.time
  } else {
    result == @value.ticks()
  }

  @value.real_ticks(@tuplet)
}

// Has each voice's events, in order. `place` is where the bar began in the text.
pub data Bar { place: Place, voices: List<List<Event>> }

pub data Tune { settings: Settings, bars: List<Bar> }

// The pitch that a voice is tied on to, after these events.
pub spec fn held_after(events: [Event]) -> Pitch? {
  last = events.last() else return none
  if last.note is some(note) and note.is_tied { note.pitch } else { none }
}

// The same, before one of a bar's events. `held` is what was tied over from the bar before.
pub spec fn held_before(held: Pitch?, events: [Event], at: Int) -> Pitch? {
  if 0 < at <= events.size { held_after(events[..at]) } else { held }
}

// Says that whatever follows a tied note is a note of the same pitch.
pub spec fn continues_ties(held: Pitch?, events: [Event]) -> Bool {
  (held is none or events.size > 0) and every at in 0..events.size {
    held_before(held, events, at) is none or events[at].note?.pitch == held_before(held, events, at)
  }
}

pub spec fn events_of(bar: Bar, voice: Int) -> [Event] { bar.voices.get(voice) else [] }

// The pitch that a voice is tied on to, after these bars.
pub spec fn held_after_bars(bars: [Bar], voice: Int) -> Pitch? {
  last = bars.last() else return none
  held_after(events_of(last, voice))
}

// Says that each bar has all the voices, and that ties join equal pitches, even over a bar line.
pub spec fn are_well_formed(bars: [Bar], voices: Int) -> Bool {
  every index in 0..bars.size {
    bars[index].voices.size == voices and every voice in 0..voices {
      continues_ties(held_after_bars(bars[..index], voice), events_of(bars[index], voice))
    }
  }
}

pub spec fn duration(events: [Event]) -> Int { events.sum(event => event.ticks()) }

pub fn total_ticks(events: [Event]) -> Int { events.sum(event => event.ticks()) }

pub spec fn is_lone_whole_rest(events: [Event]) -> Bool {
  events is [only]
    and only.note is none
    and only.value.shape == :whole
    and only.value.dots == 0
    and only.tuplet is none
}

// How long one of a bar's voices lasts. A lone whole rest that's in no tuplet lasts what the bar
// should.
pub spec fn time_taken(tune: Tune, bar: Int, events: [Event]) -> Int {
  if not is_lone_whole_rest(events) { return duration(events) }
  full = tune.settings.time.ticks()
  match tune.settings.pickup {
    some(pickup) if bar == 0 => pickup.ticks()
    some(pickup)
      if bar == tune.bars.size - 1 and any other in tune.bars[bar].voices {
        not is_lone_whole_rest(other) and duration(other) + pickup.ticks() == full
      } => full - pickup.ticks()
    else => full
  }
}

// As in printed music, this marks a silent bar in any time.
fn is_silent(events: [Event]) -> Bool {
  events == [Event { value: Value { shape: :whole }, note: none, tuplet: none }]
}

// How long a bar should last. One that has a `short` length may last that long instead.
pub data DueTicks { usual: Int, short: Int? = none }

// A pickup shortens the first bar, and the last may then leave that much out.
pub fn Tune.due_ticks(self, bar: Int) -> DueTicks {
  full = @settings.time.ticks()
  pickup = @settings.pickup?.ticks() else return DueTicks { usual: full }
  if bar == 0 { return DueTicks { usual: pickup } }
  DueTicks { usual: full, short: if bar == @bars.size - 1 { full - pickup } else { none } }
}

// A silent voice doesn't count, since it goes along with the other.
pub fn Bar.has_voice_lasting(self, ticks: Int) -> Bool {
  @voices.any(events => not is_silent(events) and total_ticks(events) == ticks)
}

// `events` is one of the bar's voices.
pub fn Tune.voice_ticks(self, bar: Int, events: [Event]) -> Int {
  claim result == time_taken(self, bar, events)

  if not is_silent(events) { return total_ticks(events) }
  due = @due_ticks(bar)
  if due.short is some(short) and @bars[bar].has_voice_lasting(short) { short } else { due.usual }
}

spec fn longest(lengths: [Int]) -> Int {
  claim every length in lengths { length <= result }
  claim result == 0 or lengths.has(result)
  claim result >= 0

  last = lengths.last() else return 0
  max(last, longest(lengths[..lengths.size - 1]))
}

pub spec fn length_of_bar(tune: Tune, bar: Int) -> Int {
  written = tune.bars.get(bar) else return 0
  longest(written.voices.map(events => time_taken(tune, bar, events)))
}

// A bar lasts as long as its longer voice, even if that's wrong, and its voices all start together.
pub fn Tune.bar_ticks(self, bar: Int) -> Int {
  claim result == length_of_bar(self, bar)

  @bars[bar].voices.map(events => @voice_ticks(bar, events)).max()
    else panic("a tune has at least one voice")
}

pub fn Tune.is_same_music(self, other: Tune) -> Bool {
  @settings == other.settings and @bars.map(bar => bar.voices) == other.bars.map(bar => bar.voices)
}

// Says something of one voice in one bar, which are both indexes.
pub fn Tune.notice_about(self, bar: Int, voice: Int, message: Str) -> Notice {
  whose = if @settings.voices > 1 { ", voice {voice + 1}" } else { "" }
  Notice { place: @bars[bar].place, message: "bar {bar + 1}{whose} {message}" }
}
