// Random tunes, for which the typist says what each command should print.
import server/scenarios { CommandResult, run_command }
import /src/main { heading, with_tool }
import /src/theory { Heard }
import /src/typist { BarCount, type_tune }

fn list_heard(sounds: [Heard], tempo: Int) -> Text {
  heading + sounds.map(sound => sound.columns(tempo).join("\t") + "\n").join("")
}

test "notes and check print what the typist meant" (seed: u32, bars: BarCount) with scenarios {
  typed = type_tune(seed, bars)
  stdout = list_heard(typed.heard, typed.tempo)
  stderr = typed.complaints
  exit_code = if stderr.is_empty() { 0 } else { 1 }
  with_tool(() => {
    expect run_command("notes", input: typed.text) == CommandResult { exit_code, stdout, stderr }
    expect run_command("check", input: typed.text) == CommandResult { exit_code, stderr }
  })
}

// The typist's rows leave this much room in MIDI's range.
type SmallMove = Int where -22 <= it <= 22

fn expect_moved(list: Str, sounds: [Heard], tempo: Int, semitones: Int) {
  rows = list.lines()[1..].map(row => row.split('\t').map(cell => "{cell}"))
  expect rows.size == sounds.size
  for index, sound in sounds {
    var expected = sound.columns(tempo)
    expected[4] = rows[index][4]  // The spelling has its own tests.
    expected[5] = "{sound.midi() + semitones}"
    expect rows[index] == expected
  }
}

test "transpose moves what the typist meant, and flags the same bars" (
  seed: u32,
  bars: BarCount,
  semitones: SmallMove,
  is_crowded: Bool,
) with scenarios {
  typed = type_tune(seed, bars, is_crowded)
  with_tool(() => {
    moved = run_command("transpose --by {semitones}", input: typed.text)
    expect moved.stderr == typed.complaints
    expect moved.exit_code == if typed.complaints.is_empty() { 0 } else { 1 }

    listed = run_command("notes", input: moved.stdout)
    expect listed.exit_code == moved.exit_code
    expect_moved(listed.stdout, typed.heard, typed.tempo, semitones)
  })
}

test "a passage is listed and drawn as the typist meant, with its ties told and all bars flagged" (
  seed: u32,
  one: BarCount,
  two: BarCount,
  three: BarCount,
  semitones: SmallMove,
  is_crowded: Bool,
) with scenarios {
  [first, last, bars] = [one, two, three].sorted() else panic("there are three")
  typed = type_tune(seed, bars, is_crowded)
  stdout = list_heard(typed.heard_in(first, last), typed.tempo)
  stderr = typed.tie_notices(first, last, is_drawn: false) + typed.complaints
  exit_code = if typed.complaints.is_empty() { 0 } else { 1 }
  with_tool(() => {
    expect run_command("notes --bars {first}-{last}", input: typed.text)
      == CommandResult { exit_code, stdout, stderr }

    moved = run_command("transpose --bars {first}-{last} --by {semitones}", input: typed.text)
    expect moved.exit_code == exit_code
    expect moved.stderr == typed.tie_notices(first, last, is_drawn: true) + typed.complaints
    expect moved.stdout.contains("pickup:") == (first == 1 and typed.text.contains("pickup:"))
    listed = run_command("notes", input: moved.stdout)
    expect_moved(listed.stdout, typed.heard_alone(first, last), typed.tempo, semitones)
  })
}
