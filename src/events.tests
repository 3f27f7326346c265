import ./comparison { expect_same_reading }
import ./helpers { pitches_in, refusal_of }
import ./pictures { on_staff }
import ./reader { read_tune }

test "a tie takes an accidental into the next bar for one note only" {
  expect pitches_in(on_staff(["#O~~!~~O~ ! O O"])) == "F#5 | F#5 | F#5 F5"
  expect pitches_in(on_staff(["#O~ ! #O O"])) == "F#5 | F#5 F#5"
  expect pitches_in("key: G\n{on_staff(["nO~ !"])}\n{on_staff(["O O"])}") == "F5 | F5 F#5"
}

test "a tie has to end on the same pitch" {
  rows: List<Str> = each(["O~"], ["O~ r1 O"], ["O~   ", "   O"], ["O~ !  ! O"])
  expect refusal_of(on_staff(rows)).starts_with("1:3: the next thing in this note's voice")
  expect refusal_of(on_staff(["O~ #O"])).starts_with("1:3: this note is tied to one whose")
  expect refusal_of(on_staff(["O~ ~O"])).starts_with("1:6: this '~' isn't part of a tie")
  expect refusal_of(on_staff(["O ~O"])).starts_with("1:5: this '~' isn't part of a tie")
}

test "a tie that's typed on past the other voice's head ties that voice too" {
  (heads, is_tied) = each(("O~~~O   O   O", false), ("O~~~O~~~O   O", true))
  tune = read_tune("voices: 2\n{on_staff(["|       |    ", heads, "    |       |"])}")
  expect tune.bars[0].voices.map(events => events[0].note?.is_tied == true) == [true, is_tied]
}

test "a beam joins neighboring notes, over any rests" {
  tune = read_tune(on_staff(["|=|======|  |=  |=|", "@ @  r8  @  @   @ @"]))
  expect tune.bars[0].voices[0].map(event => event.note?.is_beamed else false)
    == [true, true, false, false, false, true, false]
  expect refusal_of(on_staff(["|===|", "| O |", "@   @"]))
    == "3:3: a beam has to lead to the next note of its voice and bar"
}

test "a lone voice's beam may join a stem that goes up to one that goes down" {
  tune = read_tune(on_staff(["    @", "    |", "|===|", "|", "@"]))
  expect tune.bars[0].voices[0].map(event => event.note?.is_beamed else false) == [true, false]
}

test "a beam over the ends of stems joins them even if they're side by side" {
  tune = read_tune(on_staff(["====", "||||", "@@@@"]))
  expect tune.bars[0].voices[0].map(event => event.note?.is_beamed else false)
    == [true, true, true, false]
}

test "a beam can't join the two voices" {
  expect refusal_of("voices: 2\n{on_staff(["    @", "    |", "|===|", "|", "@"])}")
    == "6:3: a beam has to lead to the next note of its voice and bar"
}

test "a beam can't end on the other voice's stem, even in the column of its own next note" {
  staff = on_staff(
    each(
      [`     |\`, `     |`, `     @`, `     @`, `|====|`, `|    |`, `@`],
      [`     @ `, `|====|`, `|`, `|    |\`, `|    |`, `|    @`, `@`],
    )
  )
  expect refusal_of("voices: 2\n{staff}")
    == "8:3: a beam has to lead to the next note of its voice and bar"
}

test "a beam can't touch the other voice's stem in the next column" {
  expect refusal_of("voices: 2\n{on_staff(["     @", "     |", "=====|", "|   |", "@   @"])}")
    == "6:7: a beam has to lead to the next note of its voice and bar"
}

type Gap = Int where 0 <= it <= 3

// `gap` is the number of columns before its stem, and the beam may cover that stem's end.
data BeamedNote { gap: Gap, is_up: Bool, is_covered: Bool }

// Types the notes with one beam from the first to the last.
fn under_one_beam(notes: [BeamedNote]) -> Text {
  var rows: List<Text> = List.filled(5, "")
  for index, note in notes {
    // Two stems that touch have no room for a beam, unless it covers one of them.
    needs_cover = index > 0 and note.gap == 0 and rows[2].ends_with("|")
    tip = if note.is_covered or needs_cover { "=" } else { "|" }
    column = if note.is_up { "  {tip}|@" } else { "@|{tip}  " }
    for at, edit row in rows {
      row.add((if index > 0 and at == 2 { "=" } else { " " }).repeat(note.gap))
      row.add(column[at..at + 1])
    }
  }

  on_staff(rows.map(row => row[..]))
}

test "however notes are spaced, a beam joins them all, or is refused for joining two voices" (
  first: BeamedNote,
  second: BeamedNote,
  others: List<BeamedNote>,
) {
  notes = [first, second] + others.first_items(3)
  voices = each(1, 2)
  text = "voices: {voices}\n{under_one_beam(notes)}"
  _ = expect_same_reading(text)
  if voices == 2 and notes.any(note => note.is_up != first.is_up) {
    expect refusal_of(text).ends_with("a beam has to lead to the next note of its voice and bar")
  } else {
    events = read_tune(text).bars[0].voices.flat_map(events => events)
    expect events.map(event => (event.value.shape.denominator, event.note?.is_beamed else false))
      == List.filled_by(notes.size, index => (8, index < notes.size - 1))
  }
}
