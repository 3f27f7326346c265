// Runs the real main on a simulated machine. This file tests the command line, and has the helpers
// for end_to_end/, where each subject has a file of its own.
import server/scenarios { CommandResult, run_command, start_command }
import ./pictures { on_staff }
import ./theory { Heard }
import ./typist { BarCount, type_tune }

pub const waltz = """
  key: G
  time: 3/4
  tempo: 90

  |--@-----------|-------||
  |  |           |       ||
  |--|-----------|-------||
  |  |       |   |   |   ||
  |-----r4---|---|---|---||
  |          @   |   |   ||
  |--------------|---O.--||
  |              |       ||
  |--------------|-------||
  """

const heading = "voice\tbar\tstart\tlength\tpitch\tmidi\tstart_s\tend_s\n"

// Turns rows whose cells are separated by spaces into a note list.
pub fn list_of(rows: [Str]) -> Text {
  heading + rows.map(row => "{row.replace(" ", "\t")}\n").join("")
}

// A refused run writes one line on standard error, and no output.
pub fn refusal(line: Str) -> CommandResult { CommandResult { exit_code: 2, stderr: "{line}\n" } }

pub const every_command: List<Text> = ["notes", "check", "transpose --by 2"]

// The machine has two files: "waltz", and "bad", which can't be read as a tune.
pub fn with_tool(scene: fn()) {
  scenarios.run(main, autostart: false, files: [("waltz", waltz), ("bad", on_staff(["@"]))], scene)
}

test "notes lists a file or standard input" with scenarios {
  stdout = list_of([
    "1 1 0 1/4 F#5 78 0.000 0.667",
    "1 1 1/2 1/4 A4 69 1.333 2.000",
    "1 2 3/4 3/4 G4 67 2.000 4.000",
  ])

  with_tool(() => {
    expect run_command("notes waltz") == CommandResult { stdout }
    expect run_command("notes", input: waltz) == CommandResult { stdout }
    expect run_command("notes -", input: "\u{feff}{waltz.replace("\n", "\r\n")}")
      == CommandResult { stdout }
  })
}

test "transpose draws a tune whose notes have all moved" with scenarios {
  stdout = list_of([
    "1 1 0 1/4 A5 81 0.000 0.667",
    "1 1 1/2 1/4 C5 72 1.333 2.000",
    "1 2 3/4 3/4 Bb4 70 2.000 4.000",
  ])

  options: Str = each("--by 3", "--to Bb", "--by 3 --to Bb")
  with_tool(() => {
    moved = run_command("transpose waltz {options}")
    expect moved.exit_code == 0 and moved.stdout.contains("key: Bb major\n")
    expect run_command("notes", input: moved.stdout) == CommandResult { stdout }
  })
}

fn list_heard(sounds: [Heard], tempo: Int) -> Text {
  heading + sounds.map(sound => sound.columns(tempo).join("\t") + "\n").join("")
}

test "notes and check print what the typist meant" (seed: u32, bars: BarCount) with scenarios {
  typed = type_tune(seed, bars)
  stdout = list_heard(typed.heard, typed.tempo)
  stderr = typed.complaints
  exit_code = if stderr.is_empty() { 0 } else { 1 }
  with_tool(() => {
    expect run_command("notes", input: typed.text) == CommandResult { exit_code, stdout, stderr }
    expect run_command("check", input: typed.text) == CommandResult { exit_code, stderr }
  })
}

// The typist's rows leave this much room in MIDI's range.
type SmallMove = Int where -22 <= it <= 22

fn expect_moved(list: Str, sounds: [Heard], tempo: Int, semitones: Int) {
  rows = list.lines()[1..].map(row => row.split('\t').map(cell => "{cell}"))
  expect rows.size == sounds.size
  for index, sound in sounds {
    var expected = sound.columns(tempo)
    expected[4] = rows[index][4]  // The spelling has its own tests.
    expected[5] = "{sound.midi() + semitones}"
    expect rows[index] == expected
  }
}

test "transpose moves what the typist meant, and flags the same bars" (
  seed: u32,
  bars: BarCount,
  semitones: SmallMove,
  is_crowded: Bool,
) with scenarios {
  typed = type_tune(seed, bars, is_crowded)
  with_tool(() => {
    moved = run_command("transpose --by {semitones}", input: typed.text)
    expect moved.stderr == typed.complaints
    expect moved.exit_code == if typed.complaints.is_empty() { 0 } else { 1 }

    listed = run_command("notes", input: moved.stdout)
    expect listed.exit_code == moved.exit_code
    expect_moved(listed.stdout, typed.heard, typed.tempo, semitones)
  })
}

test "a passage is listed and drawn as the typist meant, with its ties told and all bars flagged" (
  seed: u32,
  one: BarCount,
  two: BarCount,
  three: BarCount,
  semitones: SmallMove,
  is_crowded: Bool,
) with scenarios {
  [first, last, bars] = [one, two, three].sorted() else panic("there are three")
  typed = type_tune(seed, bars, is_crowded)
  stdout = list_heard(typed.heard_in(first, last), typed.tempo)
  stderr = typed.tie_notices(first, last, is_drawn: false) + typed.complaints
  exit_code = if typed.complaints.is_empty() { 0 } else { 1 }
  with_tool(() => {
    expect run_command("notes --bars {first}-{last}", input: typed.text)
      == CommandResult { exit_code, stdout, stderr }

    moved = run_command("transpose --bars {first}-{last} --by {semitones}", input: typed.text)
    expect moved.exit_code == exit_code
    expect moved.stderr == typed.tie_notices(first, last, is_drawn: true) + typed.complaints
    expect moved.stdout.contains("pickup:") == (first == 1 and typed.text.contains("pickup:"))
    listed = run_command("notes", input: moved.stdout)
    expect_moved(listed.stdout, typed.heard_alone(first, last), typed.tempo, semitones)
  })
}

test "the help shows --bars, which check doesn't take" with scenarios {
  with_tool(() => {
    expect run_command("--help").stdout.contains("--bars")
    expect run_command("notes --help").stdout.contains("--bars A-B")
    expect run_command("transpose --help").stdout.contains("--bars A-B")
    expect run_command("check waltz --bars 1")
      == refusal("staves: unknown option --bars (see --help)")
  })
}

test "a bare transpose names --bars too" with scenarios {
  with_tool(() => {
    expect run_command("transpose waltz")
      == refusal("staves: give at least one of --by, --to and --bars (see --help)")
  })
}

test "a bare transpose names each option in its help, and any one of them is enough"
    with scenarios {
  values: Map<Text, Text> = Map.of_pairs([("N", "2"), ("KEY", "A"), ("A-B", "1-2")])
  with_tool(() => {
    message = run_command("transpose waltz").stderr
    help = run_command("transpose --help").stdout
    options = help.lines().filter(line => line.starts_with("  --"))
    expect options.size >= 3
    for line in options {
      [option, value, ..] = line.words().list() else panic("an option takes a value")
      expect run_command("transpose waltz {option} {values[value]}").exit_code == 0
      expect message.contains(option)
    }
  })
}

test "a move that can't be made is refused" with scenarios {
  with_tool(() => {
    expect run_command("transpose waltz --to Am")
      == refusal("staves: the tune is in G major, so the new key has to be major too")
    expect run_command("transpose waltz --by -2 --to A")
      == refusal("staves: --by -2 leads from G major to F major, not to A major")
    expect run_command("transpose waltz --by 50")
      == refusal("waltz:5:1: bar 1 would have G#9, which is outside MIDI's range")
    expect run_command("transpose waltz --by 49").exit_code == 0
    for (options, why) in [
      ("", "give at least one of --by, --to and --bars"),
      ("--to H", "--to must be a key of up to seven sharps or flats, such as Bb or F#m"),
      ("--by 128", "--by must be -127 to 127"),
      ("--by x", "--by has to be an integer"),
    ] {
      expect run_command("transpose waltz {options}") == refusal("staves: {why} (see --help)")
    }
  })
}

const no_staff =
  "there's no staff: a staff is five lines of dashes from the left margin, with a row between "
    + "each two"

test "input that can't be read ends with 2 and no output" with scenarios {
  with_tool(() => {
    expect run_command("notes bad") == refusal("bad:1:3: a filled head needs a stem")
    expect run_command("notes", input: "") == refusal("<stdin>:1:1: {no_staff}")
    expect run_command("notes x") == refusal("staves: \"x\": no such file or folder")
    expect run_command("sing") == refusal("staves: unknown command sing (see --help)")
  })
}

test "a reader that goes away ends the tool with 141" with scenarios {
  with_tool(() => {
    process = start_command("notes waltz")
    process.close_output()
    expect process.wait_for_exit(1m) == 141
  })
}
