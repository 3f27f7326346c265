// Turns one voice's marks into notes and rests, following their ties and beams.
import ./marks { Mark }
import ./pitch { Pitch }
import ./problem { Place, Problem }
import ./staff { Staff }
import ./tune { Event, Note, continues_ties, held_after, held_before }

// Says whether a beam joins a mark to the first note among those that follow it.
fn is_beamed(staff: Staff, mark: Mark, following: [Mark]) -> Bool {
  ends = mark.head?.stem?.beamed_to else return false
  if ends.is_empty() { return false }
  if following.first_where(other => other.head is not none) is some(next) {
    if next.head?.stem is some(stem) and ends.all(end => stem.covers(next.cell, end)) {
      return true
    }
  }

  fail staff.place(mark.cell).problem("a beam has to lead to the next note of its voice and bar")
}

// A tie that is waiting for its second note.
pub data Tie { place: Place, pitch: Pitch }

pub fn Tie.unfinished(self) -> Problem {
  @place.problem("the next thing in this note's voice has to be a note on its row, to tie it to")
}

// Returns the pitch of the tie's second note, given what it would be with no tie. A tie takes an
// accidental over a bar line for that note alone.
fn Tie.finish(self, mark: Mark, untied: Pitch?) -> Pitch {
  claim if succeeds { result == @pitch }

  if untied?.step != @pitch.step { fail @unfinished() }
  if mark.head?.sign is some(sign) and sign != @pitch.alteration {
    fail @place.problem("this note is tied to one whose accidental gives it another pitch")
  }

  @pitch
}

// Says that a note has a pitch that agrees with its own accidental, and that a rest has none.
pub spec fn suits(pitch: Pitch?, mark: Mark) -> Bool {
  head = mark.head else return pitch is none
  pitch is some(sounded) and sounded.alteration == (head.sign else sounded.alteration)
}

// Says that an event is what a mark shows. A note has the pitch that's `held` by a tie, if any.
pub spec fn is_event_of(
  event: Event,
  mark: Mark,
  voice: Int,
  untied: Pitch?,
  held: Pitch?,
) -> Bool {
  if event.value != mark.value or event.tuplet != mark.tuplet_in(voice) { return false }
  head = mark.head else return event.note is none and held is none
  note = event.note else return false
  note.is_tied == head.is_tied
    and note.pitch == (held else untied)
    and note.pitch.step == untied?.step
    and note.pitch.alteration == (head.sign else note.pitch.alteration)
}

// `marks` are those of one voice in one bar, and `pitches` has what each would sound with no ties.
// `tie` is the voice's open tie, before the bar and then after it.
pub fn event_for_each_mark(
  staff: Staff,
  marks: [Mark],
  pitches: [Pitch?],
  voice: Int,
  edit tie: Tie?,
) -> List<Event> {
  proved require pitches.size == marks.size
    and every index in 0..marks.size { suits(pitches[index], marks[index]) }

  claim if succeeds {
    result.size == marks.size and every index in 0..marks.size {
      is_event_of(
        result[index],
        marks[index],
        voice,
        pitches[index],
        held_before((old tie)?.pitch, result, index),
      )
    }
  }

  claim if succeeds {
    continues_ties((old tie)?.pitch, result) and tie?.pitch == held_after(result)
  }

  if marks.is_empty() and tie is some(open) { fail open.unfinished() }

  var events = List<Event>()
  for index, mark in marks {
    invariant events.size == index and tie?.pitch == held_before((old tie)?.pitch, events, index)

    place = staff.place(mark.cell)
    if index > 0 and marks[index - 1].cell.column == mark.cell.column {
      fail place.problem("a voice can only have one note or rest in a column (see \"voices: 2\")")
    }

    var sounded = pitches[index], note: Note? = none
    if tie.take() is some(open) { sounded = open.finish(mark, sounded) }
    if sounded is some(pitch) and mark.head is some(head) {
      if not pitch.is_in_range() { fail place.problem("{pitch.name()} is outside MIDI's range") }
      if head.is_tied { tie = Tie { place, pitch } }
      following = marks[index + 1..]
      note = Note { pitch, is_tied: head.is_tied, is_beamed: is_beamed(staff, mark, following) }
    }

    events.push(Event { value: mark.value, note, tuplet: mark.tuplet_in(voice) })
  }

  events
}
