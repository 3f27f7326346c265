// Takes a bar of two voices in order of time, which needn't be its order on the page, and refuses
// it if that would give a note another pitch.
import ./accidentals { is_pitch_of_last, latest_sign, pitches_in_bar }
import ./marks { Mark }
import ./pitch { Alteration, Clef, Key, Pitch }
import ./settings { Settings }
import ./staff { Staff }
import ./tune { Event, held_before }
import ./voices { belongs, count_in_voice, is_voice_of }

// How long a voice's marks really last. A rest on the middle line is in both voices.
spec fn time_in_voice(marks: [Mark], voice: Int) -> Int {
  marks.sum(mark => if (mark.direction?.voice else voice) == voice {
    mark.ticks_in(voice)
  } else {
    0
  })
}

spec fn start_of(marks: [Mark], index: Int) -> Int {
  mark = marks.get(index) else return 0
  time_in_voice(marks[..index], mark.direction?.voice else 0)
}

// Notes that start together are taken from left to right.
spec fn is_no_later(marks: [Mark], first: Int, second: Int) -> Bool {
  start_of(marks, first) < start_of(marks, second)
    or (start_of(marks, first) == start_of(marks, second) and first <= second)
}

// Says that `marks[signed]` has an accidental on the row of `marks[index]`, and isn't later.
spec fn can_reach(marks: [Mark], signed: Int, index: Int) -> Bool {
  marks.get(signed)?.head?.sign is not none
    and marks.get(signed)?.cell.position == marks.get(index)?.cell.position
    and is_no_later(marks, signed, index)
}

// Says that `pitch` has the accidental that sounded last on the note's row, up to and including its
// own, or else the key's.
spec fn follows_timing(pitch: Pitch, marks: [Mark], index: Int, key: Key) -> Bool {
  if every signed in 0..marks.size { not can_reach(marks, signed, index) } {
    return pitch.alteration == key.alteration_at(pitch.step)
  }

  any signed in 0..marks.size {
    can_reach(marks, signed, index)
      and marks[signed].head?.sign == pitch.alteration
      and every other in 0..marks.size {
        if can_reach(marks, other, index) { is_no_later(marks, other, signed) }
      }
  }
}

spec fn is_pitch_in_time(pitch: Pitch?, marks: [Mark], index: Int, clef: Clef, key: Key) -> Bool {
  mark = marks.get(index) else return false
  sounded = pitch else return mark.head is none
  mark.head is not none
    and sounded.step == clef.bottom_line_step + mark.cell.position
    and follows_timing(sounded, marks, index, key)
}

// Says that the page gives a note a pitch that the timing doesn't, and no tie overrules them.
spec fn is_mistimed(
  marks: [Mark],
  pitches: [Pitch?],
  index: Int,
  held: [Pitch?],
  key: Key,
) -> Bool {
  pitches.get(index) is some(some(pitch))
    and not follows_timing(pitch, marks, index, key)
    and not ends_tie(marks, index, held)
}

// Says whether a voice is tied on after these marks. `was_held` is whether it was before them.
spec fn is_held_after(marks: [Mark], voice: Int, was_held: Bool) -> Bool {
  last = marks.last() else return was_held
  if (last.direction?.voice else voice) == voice { return last.head?.is_tied else false }
  is_held_after(marks[..marks.size - 1], voice, was_held)
}

spec fn ends_tie(marks: [Mark], index: Int, held: [Pitch?]) -> Bool {
  mark = marks.get(index) else return false
  voice = mark.direction?.voice else 0
  is_held_after(marks[..index], voice, held.get(voice) is some(some(_)))
}

// When a mark starts in its voice, and whether a tie leads to it.
data Cue { start: Int, ends_tie: Bool }

// `held` has the pitch that each voice is tied on to from the bar before.
fn cues_in_bar(marks: [Mark], held: [Pitch?]) -> List<Cue> {
  proved require held.size == 2

  claim result.size == marks.size and every index in 0..marks.size {
    result[index].start == start_of(marks, index)
      and result[index].ends_tie == ends_tie(marks, index, held)
  }

  var cues = List<Cue>(), next = held.map(pitch => Cue { start: 0, ends_tie: pitch is not none })
  for index, mark in marks {
    invariant next.size == 2 and every voice in 0..2 {
      next[voice].start == time_in_voice(marks[..index], voice)
        and next[voice].ends_tie == is_held_after(marks[..index], voice, held[voice] is not none)
    }

    cues.push(next[if mark.is_in_voice(0, voices: 2) { 0 } else { 1 }])
    for voice, edit cue in next {
      if not mark.is_in_voice(voice, voices: 2) { continue }
      cue = Cue { start: cue.start + mark.ticks_in(voice), ends_tie: mark.head?.is_tied else false }
    }
  }

  cues
}

// Says that `order` has the index of each mark once, in order of time.
spec fn is_time_order(order: [Int], marks: [Mark]) -> Bool {
  order.size == marks.size
    and (every index in order { 0 <= index < marks.size })
    and (every index in 0..marks.size { order.has(index) })
    and every later in 0..order.size {
      every earlier in 0..later { not is_no_later(marks, order[later], order[earlier]) }
    }
}

fn time_order(marks: [Mark], cues: [Cue]) -> List<Int> {
  proved require cues.size == marks.size
    and every index in 0..marks.size { cues[index].start == start_of(marks, index) }

  claim is_time_order(result, marks)

  var order = List.filled_by(marks.size, index => index)
  order.sort_by_int(index => cues[index].start)
  order
}

spec fn sign_at(mark: Mark, position: Int) -> Alteration? {
  if mark.cell.position == position { mark.head?.sign } else { none }
}

// The index of the last mark before `count` that has an accidental at a position, or else -1.
spec fn last_signed(marks: [Mark], count: Int, position: Int) -> Int {
  require 0 <= count <= marks.size
  claim -1 <= result < count
  claim latest_sign(marks[..count], position)
    == if result < 0 { none } else { sign_at(marks[result], position) }
  claim result < 0 or sign_at(marks[result], position) is not none
  claim every later in result + 1..count { sign_at(marks[later], position) is none }

  if count == 0 or sign_at(marks[count - 1], position) is not none { return count - 1 }
  last_signed(marks, count - 1, position)
}

// The accidental that's last in a sorted bar is the one that sounded last.
proof fn sorting_follows_timing(
  marks: [Mark],
  order: [Int],
  sorted: [Mark],
  rank: Int,
  pitch: Pitch?,
  clef: Clef,
  key: Key,
) {
  require is_time_order(order, marks), sorted.size == marks.size, 0 <= rank < marks.size
  require every at in 0..order.size { sorted[at] == marks[order[at]] }
  require is_pitch_of_last(pitch, sorted[..rank + 1], clef, key)

  claim is_pitch_in_time(pitch, marks, order[rank], clef, key)

  position = sorted[rank].cell.position
  last = last_signed(sorted, rank + 1, position)
  prove every at in 0..order.size {
    can_reach(marks, order[at], order[rank])
      == (at <= rank and sign_at(sorted[at], position) is not none)
  }

  prove every other in 0..marks.size {
    if can_reach(marks, other, order[rank]) { last >= 0 and is_no_later(marks, other, order[last]) }
  }
}

// Returns the pitch that each mark would have if they'd been typed in `order`.
fn pitches_in_time(marks: [Mark], order: [Int], clef: Clef, key: Key) -> List<Pitch?> {
  proved require is_time_order(order, marks)

  claim result.size == marks.size
    and every index in 0..marks.size { is_pitch_in_time(result[index], marks, index, clef, key) }

  sorted = order.map(index => marks[index])
  var pitches: List<Pitch?> = List.filled(marks.size, none)
  for rank, pitch in pitches_in_bar(sorted, clef, key) {
    invariant pitches.size == marks.size and every done in 0..rank {
      is_pitch_in_time(pitches[order[done]], marks, order[done], clef, key)
    }

    proof sorting_follows_timing(marks, order, sorted, rank, pitch, clef, key)
    pitches[order[rank]] = pitch
  }

  pitches
}

// Returns the index of the first note that the page and the timing give different pitches. One that
// ends a tie has its pitch from the tie either way.
fn first_mistimed(marks: [Mark], held: [Pitch?], clef: Clef, key: Key) -> Int? {
  proved require held.size == 2

  spec untied = pitches_in_bar(marks, clef, key)
  claim if result is some(index) { is_mistimed(marks, untied, index, held, key) }
  claim every index in 0..(result else marks.size) {
    not is_mistimed(marks, untied, index, held, key)
  }

  cues = cues_in_bar(marks, held)
  by_page = pitches_in_bar(marks, clef, key)
  by_time = pitches_in_time(marks, time_order(marks, cues), clef, key)
  for index, cue in cues {
    if by_page[index] != by_time[index] and not cue.ends_tie { return index }
  }

  none
}

// Says that each note of one of two voices has the pitch that the timing gives it, or ends a tie.
pub spec fn is_in_time(events: [Event], marks: [Mark], voice: Int, key: Key, held: Pitch?) -> Bool {
  every index in 0..marks.size {
    at = count_in_voice(marks[..index], voice, 2)
    if belongs(marks[index], voice, 2) and events.get(at)?.note is some(note) {
      held_before(held, events, at) is not none or follows_timing(note.pitch, marks, index, key)
    }
  }
}

// A voice's marks and its events agree on whether a tie is open.
proof fn ties_agree(
  events: [Event],
  marks: [Mark],
  pitches: [Pitch?],
  voice: Int,
  held: Pitch?,
  count: Int,
) {
  require 0 <= voice < 2, 0 <= count <= marks.size
  require is_voice_of(events, marks, pitches, voice, 2, held)
  require every mark in marks { belongs(mark, 0, 2) or belongs(mark, 1, 2) }

  claim is_held_after(marks[..count], voice, held is not none)
    == (held_before(held, events, count_in_voice(marks[..count], voice, 2)) is not none)

  if count > 0 { ties_agree(events, marks, pitches, voice, held, count - 1) }
}

const mistimed =
  "this note's pitch depends on whether accidentals go by the page or by the timing: "
    + "line the voices up, or give the note its own accidental"

// `voices` has the two that were read from `marks`, and `held` what each was tied on to before.
pub fn check_timing(
  staff: Staff,
  marks: [Mark],
  voices: [List<Event>],
  held: [Pitch?],
  settings: Settings,
) {
  spec untied = pitches_in_bar(marks, settings.clef, settings.key)
  proved require voices.size == 2 and held.size == 2 and every voice in 0..2 {
    is_voice_of(voices[voice], marks, untied, voice, 2, held[voice])
  }

  proved require every mark in marks { belongs(mark, 0, 2) or belongs(mark, 1, 2) }

  claim fails
    == any index in 0..marks.size { is_mistimed(marks, untied, index, held, settings.key) }
  claim if succeeds {
    every voice in 0..2 {
      is_in_time(voices[voice], marks, voice, settings.key, held[voice])
    }
  }

  if first_mistimed(marks, held, settings.clef, settings.key) is some(index) {
    fail staff.place(marks[index].cell).problem(mistimed)
  }

  prove every voice in 0..2 {
    every index in 0..marks.size {
      is_held_after(marks[..index], voice, held[voice] is not none)
        == (held_before(held[voice], voices[voice], count_in_voice(marks[..index], voice, 2))
          is not none)
    }
  } by {
    ties_agree(voices[voice], marks, untied, voice, held[voice], index)
  }
}
