// Takes a bar of two voices in order of time, which needn't be its order on the page.
import ./marks { Mark }
import ./pitch { Key, Pitch }

// How long a voice's marks last. A rest on the middle line is in both voices.
spec fn time_in_voice(marks: [Mark], voice: Int) -> Int {
  marks.sum(mark => if (mark.direction?.voice else voice) == voice {
    mark.value.ticks()
  } else {
    0
  })
}

spec fn start_of(marks: [Mark], index: Int) -> Int {
  mark = marks.get(index) else return 0
  time_in_voice(marks[..index], mark.direction?.voice else 0)
}

// Notes that start together are taken from left to right.
spec fn is_no_later(marks: [Mark], first: Int, second: Int) -> Bool {
  start_of(marks, first) < start_of(marks, second)
    or (start_of(marks, first) == start_of(marks, second) and first <= second)
}

// Says that `marks[signed]` has an accidental on the row of `marks[index]`, and isn't later.
spec fn can_reach(marks: [Mark], signed: Int, index: Int) -> Bool {
  marks.get(signed)?.head?.sign is not none
    and marks.get(signed)?.cell.position == marks.get(index)?.cell.position
    and is_no_later(marks, signed, index)
}

// Says that `pitch` has the accidental that sounded last on the note's row, up to and including its
// own, or else the key's.
pub spec fn follows_timing(pitch: Pitch, marks: [Mark], index: Int, key: Key) -> Bool {
  if every signed in 0..marks.size { not can_reach(marks, signed, index) } {
    return pitch.alteration == key.alteration_at(pitch.step)
  }

  any signed in 0..marks.size {
    can_reach(marks, signed, index)
      and marks[signed].head?.sign == pitch.alteration
      and every other in 0..marks.size {
        if can_reach(marks, other, index) { is_no_later(marks, other, signed) }
      }
  }
}
