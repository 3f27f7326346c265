// Picks each voice's notes and rests out of a bar.
import ./events { Tie, event_for_each_mark, is_event_of, suits }
import ./marks { Mark }
import ./pitch { Pitch }
import ./settings { Voices }
import ./staff { Staff }
import ./tune { Event, continues_ties, held_after, held_before }

// A rest on the middle line is in both of two voices, but a note has to show which it's in.
fn check_shows_voice(staff: Staff, mark: Mark, voices: Voices) {
  if voices == 2 and mark.direction is none and mark.head is not none {
    fail staff.place(mark.cell)
      .problem("put a ':' above this whole note for voice 1, or below for 2")
  }
}

// Of two voices, the first has what points up and the second what points down.
pub spec fn belongs(mark: Mark, voice: Int, voices: Int) -> Bool {
  voices == 1 or match mark.direction {
    some(:up) => voice == 0
    some(:down) => voice == 1
    none => mark.head is none
  }
}

pub spec fn count_in_voice(marks: [Mark], voice: Int, voices: Int) -> Int {
  marks.count(mark => belongs(mark, voice, voices))
}

// Says that a voice has an event for each of its marks, in order, and no others.
pub spec fn is_voice_of(
  events: [Event],
  marks: [Mark],
  pitches: [Pitch?],
  voice: Int,
  voices: Int,
  held: Pitch?,
) -> Bool {
  pitches.size == marks.size
    and events.size == count_in_voice(marks, voice, voices)
    and every index in 0..marks.size {
      if belongs(marks[index], voice, voices) {
        at = count_in_voice(marks[..index], voice, voices)
        events.get(at) is some(event)
          and is_event_of(event, marks[index], voice, pitches[index], held_before(held, events, at))
      }
    }
}

// Picks one voice's marks out of a whole bar's, and returns their events. `pitches` has what each
// of the bar's marks would sound with no ties.
pub fn voice_from_bar(
  staff: Staff,
  marks: [Mark],
  pitches: [Pitch?],
  voice: Int,
  voices: Voices,
  edit tie: Tie?,
) -> List<Event> {
  proved require 0 <= voice < voices
  proved require pitches.size == marks.size
    and every index in 0..marks.size { suits(pitches[index], marks[index]) }

  claim if succeeds {
    is_voice_of(result, marks, pitches, voice, voices, (old tie)?.pitch)
  }

  claim if succeeds {
    continues_ties((old tie)?.pitch, result) and tie?.pitch == held_after(result)
  }

  claim if succeeds {
    every mark in marks { belongs(mark, 0, voices) or belongs(mark, 1, voices) }
  }

  var own_marks = List<Mark>(), own_pitches = List<Pitch?>()
  for index, mark in marks {
    invariant own_marks.size == own_pitches.size
      and own_marks.size == count_in_voice(marks[..index], voice, voices)
    invariant every done in 0..index {
      if belongs(marks[done], voice, voices) {
        at = count_in_voice(marks[..done], voice, voices)
        0 <= at < own_marks.size
          and own_marks[at] == marks[done]
          and own_pitches[at] == pitches[done]
      }
    }

    check_shows_voice(staff, mark, voices)
    if not mark.is_in_voice(voice, voices) { continue }
    own_marks.push(mark)
    own_pitches.push(pitches[index])
  }

  event_for_each_mark(staff, own_marks, own_pitches, voice, edit tie)
}
