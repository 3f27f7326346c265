// Turns a text into a tune, by taking each staff and then each bar through the steps of reading.
// Each step has its own module. Their order here decides which of two faults is reported.
import ./accidentals { pitches_in_bar }
import ./brackets { read_brackets }
import ./events { Tie }
import ./lines { line_start, split_lines }
import ./marks { read_marks }
import ./settings { Settings, read_settings }
import ./staff { Staff }
import ./staves { FoundStaff, find_staves }
import ./timing { check_timing, is_in_time }
import ./tune {
  Bar, Event, Tune, are_well_formed, continues_ties, duration, held_after, held_after_bars,
  total_ticks,
}
import ./tuplets { add_tuplets }
import ./voices { belongs, is_voice_of, voice_from_bar }
import ./written_bars { WrittenBar, split_into_bars }

// `ties` has each voice's open tie.
fn read_bar(staff: Staff, written: WrittenBar, settings: Settings, edit ties: [Tie?]) -> Bar {
  proved require ties.size == settings.voices

  // Each voice has just its own notes and rests, with the lengths and pitches that they're given.
  spec untied = pitches_in_bar(written.marks, settings.clef, settings.key)
  claim if succeeds {
    result.voices.size == settings.voices and every voice in 0..settings.voices {
      is_voice_of(
        result.voices[voice],
        written.marks,
        untied,
        voice,
        settings.voices,
        (old ties)[voice]?.pitch,
      ) and ties[voice]?.pitch == held_after(result.voices[voice])
    }
  }

  claim if succeeds {
    every voice in 0..settings.voices {
      continues_ties((old ties)[voice]?.pitch, result.voices[voice])
    }
  }

  // No note or rest is left out of both voices.
  claim if succeeds {
    every mark in written.marks {
      belongs(mark, 0, settings.voices) or belongs(mark, 1, settings.voices)
    }
  }

  // If two voices have the same length, an accidental never changes a note that starts before it,
  // and reaches every later one on its row, up to the next accidental there.
  claim if succeeds and result.voices is [first, second] and duration(first) == duration(second) {
    every voice in 0..2 {
      is_in_time(result.voices[voice], written.marks, voice, settings.key, (old ties)[voice]?.pitch)
    }
  }

  pitches = pitches_in_bar(written.marks, settings.clef, settings.key)
  held = ties.map(tie => tie?.pitch)
  var voices = List<List<Event>>()
  for voice, edit tie in ties {
    voices.push(voice_from_bar(staff, written.marks, pitches, voice, settings.voices, edit tie))
  }

  // If the voices differ in length, the timing can't be trusted, and the bar will be flagged.
  if voices is [upper, lower] and total_ticks(upper) == total_ticks(lower) {
    check_timing(staff, written.marks, voices, held, settings)
  }

  Bar { place: written.place, voices }
}

pub fn read_tune(text: Str) -> Tune {
  // Joining tied notes can't hide a pitch, or run off the end of the tune.
  claim if succeeds { are_well_formed(result.bars, result.settings.voices) }
  claim if succeeds {
    every voice in 0..result.settings.voices { held_after_bars(result.bars, voice) is none }
  }

  lines = split_lines(text)
  (settings, first_row) = read_settings(lines)
  var bars = List<Bar>(), ties: List<Tie?> = List.filled(settings.voices, none)
  for FoundStaff { staff, brackets: typed } in find_staves(lines, first_row) {
    invariant ties.size == settings.voices and are_well_formed(bars, settings.voices)
    invariant every voice in 0..settings.voices {
      ties[voice]?.pitch == held_after_bars(bars, voice)
    }

    // A mark that's typed inside a bracket is the bracket's fault, so brackets come first.
    brackets = read_brackets(staff, typed)
    var found = read_marks(staff)
    add_tuplets(staff, brackets, edit found, settings.voices)
    for written in split_into_bars(staff, found) {
      bars.push(read_bar(staff, written, settings, edit ties))
    }
  }

  for tie in ties {
    if tie is some(open) { fail open.unfinished() }
  }

  if bars.is_empty() { fail line_start(first_row).problem("there are no bars") }

  Tune { settings, bars }
}
