// Finds the notes and rests that each of a staff's brackets covers.
import ./brackets { Bracket }
import ./marks { Mark, Marks }
import ./rhythm { Tuplet }
import ./settings { Voices }
import ./staff { Staff }

fn voice_of(bracket: Bracket, voices: Voices) -> Int {
  if voices == 1 { 0 } else { bracket.side.voice }
}

// Puts the marks that a bracket covers in its tuplet, and returns false if there are none.
fn cover(edit marks: [Mark], bracket: Bracket, voices: Voices) -> Bool {
  from = marks.partition_point(mark => mark.cell.column < bracket.cell.column)
  to = marks.partition_point(mark => mark.cell.column <= bracket.right)
  var is_last = true
  for index in reverse from..to {
    if voices == 2 and (marks[index].direction else bracket.side) != bracket.side { continue }
    marks[index].tuplets[voice_of(bracket, voices)] = Tuplet { ratio: bracket.ratio, is_last }
    is_last = false
  }

  not is_last
}

fn spans_bar_line(bracket: Bracket, bar_lines: [Int]) -> Bool {
  next = bar_lines.partition_point(line => line < bracket.cell.column)
  bar_lines.get(next) is some(line) and line <= bracket.right
}

// `brackets` are in the order that they begin.
pub fn add_tuplets(staff: Staff, brackets: [Bracket], edit found: Marks, voices: Voices) {
  var latest: [Bracket?; 2] = [none, none]
  for bracket in brackets {
    place = staff.place(bracket.cell)
    if spans_bar_line(bracket, found.bar_lines) {
      fail place.problem("a bracket can't span a bar line's column")
    }

    voice = voice_of(bracket, voices)
    if latest[voice] is some(earlier) and bracket.cell.column <= earlier.right {
      fail place.problem("two brackets of one voice can't share a column, so tuplets can't nest")
    }

    if not cover(edit found.marks, bracket, voices) {
      whose = if voices == 2 { " of voice {voice + 1}" } else { "" }
      fail place.problem("this bracket covers no note or rest{whose}")
    }

    latest[voice] = bracket
  }
}
