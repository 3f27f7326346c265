// Gives the notes of one bar their pitches, from the clef, the key and the accidentals.
import ./marks { Mark }
import ./pitch { Alteration, Clef, Key, Pitch }

// The accidental that was written last at a staff position, in either voice.
pub spec fn latest_sign(marks: [Mark], position: Int) -> Alteration? {
  last = marks.last() else return none
  if last.cell.position == position and last.head is some(head) and head.sign is some(sign) {
    return sign
  }

  latest_sign(marks[..marks.size - 1], position)
}

pub spec fn is_pitch_of_last(pitch: Pitch?, marks: [Mark], clef: Clef, key: Key) -> Bool {
  mark = marks.last() else return false
  sounded = pitch else return mark.head is none
  mark.head is not none
    and sounded.step == clef.bottom_line_step + mark.cell.position
    and sounded.alteration
      == (latest_sign(marks, mark.cell.position) else key.alteration_at(sounded.step))
}

// `marks` is a whole bar, from left to right. Returns a pitch for each, or none for a rest.
pub fn pitches_in_bar(marks: [Mark], clef: Clef, key: Key) -> List<Pitch?> {
  // A note takes the latest accidental at its position, up to and including its own, or else the
  // key.
  claim result.size == marks.size
  claim every index in 0..marks.size {
    is_pitch_of_last(result[index], marks[..index + 1], clef, key)
  }

  var pitches = List<Pitch?>(), signs = Map<Int, Alteration>()
  for index, mark in marks {
    invariant pitches.size == index
    invariant every position: Int { signs.get(position) == latest_sign(marks[..index], position) }

    head = mark.head else {
      pitches.push(none)
      continue
    }

    position = mark.cell.position
    if head.sign is some(sign) { signs[position] = sign }
    step = clef.step_at(position)
    pitches.push(Pitch { step, alteration: signs.get(position) else key.alteration_at(step) })
  }

  pitches
}
