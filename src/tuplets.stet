// Finds the notes and rests that each of a staff's brackets covers.
import ./brackets { Bracket }
import ./marks { Mark, Marks }
import ./rhythm { Tuplet }
import ./settings { Voices }
import ./staff { Staff }

spec fn spans(bracket: Bracket, column: Int) -> Bool {
  bracket.cell.column <= column <= bracket.right
}

// Of two voices, a bracket above is the first's and one below the second's.
spec fn covers(bracket: Bracket, mark: Mark, voice: Int, voices: Int) -> Bool {
  spans(bracket, mark.cell.column) and match bracket.side {
    _ if voices == 1 => voice == 0
    :up => voice == 0 and mark.direction != :down
    :down => voice == 1 and mark.direction != :up
  }
}

spec fn covers_any(bracket: Bracket, marks: [Mark], voices: Int) -> Bool {
  any mark in marks {
    covers(bracket, mark, 0, voices) or covers(bracket, mark, 1, voices)
  }
}

// Says that `tuplet` has the bracket's ratio, and ends just where the bracket covers no more.
spec fn is_part_of(
  tuplet: Tuplet?,
  bracket: Bracket,
  marks: [Mark],
  index: Int,
  voice: Int,
  voices: Int,
) -> Bool {
  tuplet is some(part)
    and part.ratio == bracket.ratio
    and part.is_last
      == every later in index + 1..marks.size { not covers(bracket, marks[later], voice, voices) }
}

spec fn differ_only_in_tuplets(before: [Mark], after: [Mark]) -> Bool {
  before.size == after.size and every index in 0..before.size {
    after[index] == Mark { ..before[index], tuplets: after[index].tuplets }
  }
}

fn voice_of(bracket: Bracket, voices: Voices) -> Int {
  if voices == 1 { 0 } else { bracket.side.voice }
}

// Puts the marks that a bracket covers in its tuplet, and returns false if there are none.
fn cover(edit marks: [Mark], bracket: Bracket, voices: Voices) -> Bool {
  proved require marks.sorted((a, b) => a.cell.column < b.cell.column)

  claim result == covers_any(bracket, old marks, voices)
  claim differ_only_in_tuplets(old marks, marks)
  claim every index in 0..marks.size {
    every voice in 0..2 {
      if covers(bracket, (old marks)[index], voice, voices) {
        is_part_of(marks[index].tuplet_in(voice), bracket, old marks, index, voice, voices)
      } else {
        marks[index].tuplet_in(voice) == (old marks)[index].tuplet_in(voice)
      }
    }
  }

  from = marks.partition_point(mark => mark.cell.column < bracket.cell.column)
  to = marks.partition_point(mark => mark.cell.column <= bracket.right)
  var is_last = true
  for index in reverse from..to {
    invariant is_last == every later in index..marks.size {
      not covers(bracket, (old marks)[later], voice_of(bracket, voices), voices)
    }

    invariant every at in 0..marks.size {
      every voice in 0..2 {
        if at >= index and covers(bracket, (old marks)[at], voice, voices) {
          is_part_of(marks[at].tuplet_in(voice), bracket, old marks, at, voice, voices)
        } else {
          marks[at].tuplet_in(voice) == (old marks)[at].tuplet_in(voice)
        }
      }
    }

    if not marks[index].is_in_voice(voice_of(bracket, voices), voices) { continue }
    marks[index].tuplets[voice_of(bracket, voices)] = Tuplet { ratio: bracket.ratio, is_last }
    is_last = false
  }

  not is_last
}

fn spans_bar_line(bracket: Bracket, bar_lines: [Int]) -> Bool {
  proved require bar_lines.sorted((a, b) => a < b)

  claim result == any line in bar_lines { spans(bracket, line) }

  next = bar_lines.partition_point(line => line < bracket.cell.column)
  bar_lines.get(next) is some(line) and line <= bracket.right
}

// Says that two brackets are of one voice, and share a column.
spec fn clash(first: Bracket, second: Bracket, voices: Int) -> Bool {
  (voices == 1 or first.side == second.side)
    and max(first.cell.column, second.cell.column) <= min(first.right, second.right)
}

spec fn is_allowed(brackets: [Bracket], at: Int, found: Marks, voices: Int) -> Bool {
  0 <= at < brackets.size
    and covers_any(brackets[at], found.marks, voices)
    and (every line in found.bar_lines { not spans(brackets[at], line) })
    and every earlier in 0..at { not clash(brackets[earlier], brackets[at], voices) }
}

// Says that each mark is in the tuplet of each bracket that covers it, and has gained no other.
spec fn are_covered(before: [Mark], after: [Mark], brackets: [Bracket], voices: Int) -> Bool {
  before.size == after.size and every index in 0..before.size {
    every voice in 0..2 {
      (every bracket in brackets {
        if covers(bracket, before[index], voice, voices) {
          is_part_of(after[index].tuplet_in(voice), bracket, before, index, voice, voices)
        }
      })
        and (after[index].tuplet_in(voice) == before[index].tuplet_in(voice)
          or any bracket in brackets { covers(bracket, before[index], voice, voices) })
    }
  }
}

pub fn add_tuplets(staff: Staff, brackets: [Bracket], edit found: Marks, voices: Voices) {
  proved require found.are_in_order()
  proved require brackets.sorted((a, b) => a.cell.column < b.cell.column)

  claim found.bar_lines == old found.bar_lines
    and differ_only_in_tuplets(old found.marks, found.marks)
  claim if succeeds { are_covered(old found.marks, found.marks, brackets, voices) }

  // A staff is refused if a bracket covers nothing, spans a bar line or shares a column with
  // another of its voice, and only then.
  claim succeeds == every at in 0..brackets.size { is_allowed(brackets, at, old found, voices) }

  var latest: [Bracket?; 2] = [none, none]
  for done, bracket in brackets {
    invariant are_covered(old found.marks, found.marks, brackets[..done], voices)
    invariant every at in 0..done {
      latest[voice_of(brackets[at], voices)] is some(last) and brackets[at].right <= last.right
    }

    invariant every voice in 0..2 {
      if latest[voice] is some(last) {
        brackets[..done].has(last) and voice_of(last, voices) == voice
      }
    }

    place = staff.place(bracket.cell)
    if spans_bar_line(bracket, found.bar_lines) {
      fail place.problem("a bracket can't span a bar line's column")
    }

    voice = voice_of(bracket, voices)
    if latest[voice] is some(earlier) and bracket.cell.column <= earlier.right {
      fail place.problem("two brackets of one voice can't share a column, so tuplets can't nest")
    }

    if not cover(edit found.marks, bracket, voices) {
      whose = if voices == 2 { " of voice {voice + 1}" } else { "" }
      fail place.problem("this bracket covers no note or rest{whose}")
    }

    latest[voice] = bracket
  }
}
