// Turns a text into a tune: groups the marks into bars and voices, and works out each note's pitch.
import ./accidentals { pitches_in_bar }
import ./brackets { read_brackets }
import ./lines { split_lines }
import ./marks { Mark, read_marks }
import ./pitch { Key, Pitch }
import ./problem { Place, Problem }
import ./settings { Settings, Voices, read_settings }
import ./staff { Staff, find_staves }
import ./timing { first_mistimed, follows_timing, is_held_after, is_mistimed }
import ./tune {
  Bar, Event, Note, Tune, are_well_formed, continues_ties, duration, held_after, held_after_bars,
  held_before, total_ticks,
}
import ./tuplets { add_tuplets }
import ./written_bars { WrittenBar, split_into_bars }

// Says whether a beam joins a mark to the first note among those that follow it.
fn is_beamed(staff: Staff, mark: Mark, following: [Mark]) -> Bool {
  ends = mark.head?.stem?.beamed_to else return false
  if ends.is_empty() { return false }
  if following.first_where(other => other.head is not none) is some(next) {
    if next.head?.stem is some(stem) and ends.all(end => stem.covers(next.cell, end)) {
      return true
    }
  }

  fail staff.place(mark.cell).problem("a beam has to lead to the next note of its voice and bar")
}

// A tie that is waiting for its second note.
data Tie { place: Place, pitch: Pitch }

fn Tie.unfinished(self) -> Problem {
  @place.problem("the next thing in this note's voice has to be a note on its row, to tie it to")
}

// Returns the pitch of the tie's second note, given what it would be with no tie. A tie takes an
// accidental over a bar line for that note alone.
fn Tie.finish(self, mark: Mark, untied: Pitch?) -> Pitch {
  claim if succeeds { result == @pitch }

  if untied?.step != @pitch.step { fail @unfinished() }
  if mark.head?.sign is some(sign) and sign != @pitch.alteration {
    fail @place.problem("this note is tied to one whose accidental gives it another pitch")
  }

  @pitch
}

// Says that a note has a pitch that agrees with its own accidental, and that a rest has none.
spec fn suits(pitch: Pitch?, mark: Mark) -> Bool {
  head = mark.head else return pitch is none
  pitch is some(sounded) and sounded.alteration == (head.sign else sounded.alteration)
}

// Says that an event is what a mark shows. A note has the pitch that's `held` by a tie, if any.
spec fn is_event_of(event: Event, mark: Mark, voice: Int, untied: Pitch?, held: Pitch?) -> Bool {
  if event.value != mark.value or event.tuplet != mark.tuplet_in(voice) { return false }
  head = mark.head else return event.note is none and held is none
  note = event.note else return false
  note.is_tied == head.is_tied
    and note.pitch == (held else untied)
    and note.pitch.step == untied?.step
    and note.pitch.alteration == (head.sign else note.pitch.alteration)
}

// `pitches` has what each of the voice's marks would sound with no ties.
fn read_voice(
  staff: Staff,
  marks: [Mark],
  pitches: [Pitch?],
  voice: Int,
  edit tie: Tie?,
) -> List<Event> {
  proved require pitches.size == marks.size
    and every index in 0..marks.size { suits(pitches[index], marks[index]) }

  claim if succeeds {
    result.size == marks.size and every index in 0..marks.size {
      is_event_of(
        result[index],
        marks[index],
        voice,
        pitches[index],
        held_before((old tie)?.pitch, result, index),
      )
    }
  }

  claim if succeeds {
    continues_ties((old tie)?.pitch, result) and tie?.pitch == held_after(result)
  }

  if marks.is_empty() and tie is some(open) { fail open.unfinished() }

  var events = List<Event>()
  for index, mark in marks {
    invariant events.size == index and tie?.pitch == held_before((old tie)?.pitch, events, index)

    place = staff.place(mark.cell)
    if index > 0 and marks[index - 1].cell.column == mark.cell.column {
      fail place.problem("a voice can only have one note or rest in a column (see \"voices: 2\")")
    }

    var sounded = pitches[index], note: Note? = none
    if tie.take() is some(open) { sounded = open.finish(mark, sounded) }
    if sounded is some(pitch) and mark.head is some(head) {
      if not pitch.is_in_range() { fail place.problem("{pitch.name()} is outside MIDI's range") }
      if head.is_tied { tie = Tie { place, pitch } }
      following = marks[index + 1..]
      note = Note { pitch, is_tied: head.is_tied, is_beamed: is_beamed(staff, mark, following) }
    }

    events.push(Event { value: mark.value, note, tuplet: mark.tuplet_in(voice) })
  }

  events
}

// Of two voices, both have a rest that's on the middle line.
fn is_in_voice(staff: Staff, mark: Mark, voice: Int, voices: Voices) -> Bool {
  if voices == 1 { return true }
  if mark.direction is some(direction) { return direction.voice == voice }
  if mark.head is none { return true }
  fail staff.place(mark.cell).problem("put a ':' above this whole note for voice 1, or below for 2")
}

// Of two voices, the first has what points up and the second what points down.
spec fn belongs(mark: Mark, voice: Int, voices: Int) -> Bool {
  voices == 1 or match mark.direction {
    some(:up) => voice == 0
    some(:down) => voice == 1
    none => mark.head is none
  }
}

spec fn count_in_voice(marks: [Mark], voice: Int, voices: Int) -> Int {
  marks.count(mark => belongs(mark, voice, voices))
}

// Says that a voice has an event for each of its marks, in order, and no others.
spec fn is_voice_of(
  events: [Event],
  marks: [Mark],
  pitches: [Pitch?],
  voice: Int,
  voices: Int,
  held: Pitch?,
) -> Bool {
  pitches.size == marks.size
    and events.size == count_in_voice(marks, voice, voices)
    and every index in 0..marks.size {
      if belongs(marks[index], voice, voices) {
        at = count_in_voice(marks[..index], voice, voices)
        events.get(at) is some(event)
          and is_event_of(event, marks[index], voice, pitches[index], held_before(held, events, at))
      }
    }
}

// `pitches` has what each of the bar's marks would sound with no ties.
fn pick_voice(
  staff: Staff,
  marks: [Mark],
  pitches: [Pitch?],
  voice: Int,
  voices: Voices,
  edit tie: Tie?,
) -> List<Event> {
  proved require 0 <= voice < voices
  proved require pitches.size == marks.size
    and every index in 0..marks.size { suits(pitches[index], marks[index]) }

  claim if succeeds {
    is_voice_of(result, marks, pitches, voice, voices, (old tie)?.pitch)
  }

  claim if succeeds {
    continues_ties((old tie)?.pitch, result) and tie?.pitch == held_after(result)
  }

  claim if succeeds {
    every mark in marks { belongs(mark, 0, voices) or belongs(mark, 1, voices) }
  }

  var own_marks = List<Mark>(), own_pitches = List<Pitch?>()
  for index, mark in marks {
    invariant own_marks.size == own_pitches.size
      and own_marks.size == count_in_voice(marks[..index], voice, voices)
    invariant every done in 0..index {
      if belongs(marks[done], voice, voices) {
        at = count_in_voice(marks[..done], voice, voices)
        0 <= at < own_marks.size
          and own_marks[at] == marks[done]
          and own_pitches[at] == pitches[done]
      }
    }

    if not is_in_voice(staff, mark, voice, voices) { continue }
    own_marks.push(mark)
    own_pitches.push(pitches[index])
  }

  read_voice(staff, own_marks, own_pitches, voice, edit tie)
}

// Says that each note of one of two voices has the pitch that the timing gives it, or ends a tie.
spec fn is_in_time(events: [Event], marks: [Mark], voice: Int, key: Key, held: Pitch?) -> Bool {
  every index in 0..marks.size {
    at = count_in_voice(marks[..index], voice, 2)
    if belongs(marks[index], voice, 2) and events.get(at)?.note is some(note) {
      held_before(held, events, at) is not none or follows_timing(note.pitch, marks, index, key)
    }
  }
}

// A voice's marks and its events agree on whether a tie is open.
proof fn ties_agree(
  events: [Event],
  marks: [Mark],
  pitches: [Pitch?],
  voice: Int,
  held: Pitch?,
  count: Int,
) {
  require 0 <= voice < 2, 0 <= count <= marks.size
  require is_voice_of(events, marks, pitches, voice, 2, held)
  require every mark in marks { belongs(mark, 0, 2) or belongs(mark, 1, 2) }

  claim is_held_after(marks[..count], voice, held is not none)
    == (held_before(held, events, count_in_voice(marks[..count], voice, 2)) is not none)

  if count > 0 { ties_agree(events, marks, pitches, voice, held, count - 1) }
}

const mistimed =
  "this note's pitch depends on whether accidentals go by the page or by the timing: "
    + "line the voices up, or give the note its own accidental"

// `voices` has the two that were read from `marks`, and `held` what each was tied on to before.
fn check_timing(
  staff: Staff,
  marks: [Mark],
  voices: [List<Event>],
  held: [Pitch?],
  settings: Settings,
) {
  spec untied = pitches_in_bar(marks, settings.clef, settings.key)
  proved require voices.size == 2 and held.size == 2 and every voice in 0..2 {
    is_voice_of(voices[voice], marks, untied, voice, 2, held[voice])
  }

  proved require every mark in marks { belongs(mark, 0, 2) or belongs(mark, 1, 2) }

  claim fails
    == any index in 0..marks.size { is_mistimed(marks, untied, index, held, settings.key) }
  claim if succeeds {
    every voice in 0..2 {
      is_in_time(voices[voice], marks, voice, settings.key, held[voice])
    }
  }

  if first_mistimed(marks, held, settings.clef, settings.key) is some(index) {
    fail staff.place(marks[index].cell).problem(mistimed)
  }

  prove every voice in 0..2 {
    every index in 0..marks.size {
      is_held_after(marks[..index], voice, held[voice] is not none)
        == (held_before(held[voice], voices[voice], count_in_voice(marks[..index], voice, 2))
          is not none)
    }
  } by {
    ties_agree(voices[voice], marks, untied, voice, held[voice], index)
  }
}

// `ties` has each voice's open tie.
fn read_bar(staff: Staff, written: WrittenBar, settings: Settings, edit ties: [Tie?]) -> Bar {
  proved require ties.size == settings.voices

  // Each voice has just its own notes and rests, with the lengths and pitches that they're given.
  spec untied = pitches_in_bar(written.marks, settings.clef, settings.key)
  claim if succeeds {
    result.voices.size == settings.voices and every voice in 0..settings.voices {
      is_voice_of(
        result.voices[voice],
        written.marks,
        untied,
        voice,
        settings.voices,
        (old ties)[voice]?.pitch,
      ) and ties[voice]?.pitch == held_after(result.voices[voice])
    }
  }

  claim if succeeds {
    every voice in 0..settings.voices {
      continues_ties((old ties)[voice]?.pitch, result.voices[voice])
    }
  }

  // No note or rest is left out of both voices.
  claim if succeeds {
    every mark in written.marks {
      belongs(mark, 0, settings.voices) or belongs(mark, 1, settings.voices)
    }
  }

  // If two voices have the same length, an accidental never changes a note that starts before it,
  // and reaches every later one on its row, up to the next accidental there.
  claim if succeeds and result.voices is [first, second] and duration(first) == duration(second) {
    every voice in 0..2 {
      is_in_time(result.voices[voice], written.marks, voice, settings.key, (old ties)[voice]?.pitch)
    }
  }

  pitches = pitches_in_bar(written.marks, settings.clef, settings.key)
  held = ties.map(tie => tie?.pitch)
  var voices = List<List<Event>>()
  for voice, edit tie in ties {
    voices.push(pick_voice(staff, written.marks, pitches, voice, settings.voices, edit tie))
  }

  // If the voices differ in length, the timing can't be trusted, and the bar will be flagged.
  if voices is [upper, lower] and total_ticks(upper) == total_ticks(lower) {
    check_timing(staff, written.marks, voices, held, settings)
  }

  Bar { place: written.place, voices }
}

pub fn read_tune(text: Str) -> Tune {
  // Joining tied notes can't hide a pitch, or run off the end of the tune.
  claim if succeeds { are_well_formed(result.bars, result.settings.voices) }
  claim if succeeds {
    every voice in 0..result.settings.voices { held_after_bars(result.bars, voice) is none }
  }

  lines = split_lines(text)
  (settings, first_row) = read_settings(lines)
  var bars = List<Bar>(), ties: List<Tie?> = List.filled(settings.voices, none)
  for staff in find_staves(lines, first_row) {
    invariant ties.size == settings.voices and are_well_formed(bars, settings.voices)
    invariant every voice in 0..settings.voices {
      ties[voice]?.pitch == held_after_bars(bars, voice)
    }

    // A mark that's typed inside a bracket is the bracket's fault, so brackets come first.
    brackets = read_brackets(staff)
    var found = read_marks(staff)
    add_tuplets(staff, brackets, edit found, settings.voices)
    for written in split_into_bars(staff, found) {
      bars.push(read_bar(staff, written, settings, edit ties))
    }
  }

  for tie in ties {
    if tie is some(open) { fail open.unfinished() }
  }

  if bars.is_empty() {
    fail Place { line: first_row + 1, column: 1 }.problem("there are no bars")
  }

  Tune { settings, bars }
}
