// Runs the real main on a simulated machine. This file tests the command line, and has the helpers
// for end_to_end/, where each subject has a file of its own.
import server/scenarios { CommandResult, run_command, start_command }
import ./end_to_end/tunes { amazing_grace }
import ./pictures { on_staff }
import ./theory { Heard }
import ./typist { BarCount, type_tune }

pub const waltz = """
  key: G
  time: 3/4
  tempo: 90

  |--@-----------|-------||
  |  |           |       ||
  |--|-----------|-------||
  |  |       |   |   |   ||
  |-----r4---|---|---|---||
  |          @   |   |   ||
  |--------------|---O.--||
  |              |       ||
  |--------------|-------||
  """

const heading = "voice\tbar\tstart\tlength\tpitch\tmidi\tstart_s\tend_s\n"

// Turns rows whose cells are separated by spaces into a note list.
pub fn list_of(rows: [Str]) -> Text {
  heading + rows.map(row => "{row.replace(" ", "\t")}\n").join("")
}

// A refused run writes one line on standard error, and no output.
pub fn refusal(line: Str) -> CommandResult { CommandResult { exit_code: 2, stderr: "{line}\n" } }

pub const every_command: List<Text> = ["notes", "check", "transpose --by 2"]

// The machine has two files: "waltz", and "bad", which can't be read as a tune.
pub fn with_tool(scene: fn()) {
  scenarios.run(main, autostart: false, files: [("waltz", waltz), ("bad", on_staff(["@"]))], scene)
}

test "notes lists a file or standard input" with scenarios {
  stdout = list_of([
    "1 1 0 1/4 F#5 78 0.000 0.667",
    "1 1 1/2 1/4 A4 69 1.333 2.000",
    "1 2 3/4 3/4 G4 67 2.000 4.000",
  ])

  with_tool(() => {
    expect run_command("notes waltz") == CommandResult { stdout }
    expect run_command("notes", input: waltz) == CommandResult { stdout }
    expect run_command("notes -", input: "\u{feff}{waltz.replace("\n", "\r\n")}")
      == CommandResult { stdout }
  })
}

test "transpose draws a tune whose notes have all moved" with scenarios {
  stdout = list_of([
    "1 1 0 1/4 A5 81 0.000 0.667",
    "1 1 1/2 1/4 C5 72 1.333 2.000",
    "1 2 3/4 3/4 Bb4 70 2.000 4.000",
  ])

  options: Str = each("--by 3", "--to Bb", "--by 3 --to Bb")
  with_tool(() => {
    moved = run_command("transpose waltz {options}")
    expect moved.exit_code == 0 and moved.stdout.contains("key: Bb major\n")
    expect run_command("notes", input: moved.stdout) == CommandResult { stdout }
  })
}

fn list_heard(sounds: [Heard], tempo: Int) -> Text {
  heading + sounds.map(sound => sound.columns(tempo).join("\t") + "\n").join("")
}

test "notes and check print what the typist meant" (seed: u32, bars: BarCount) with scenarios {
  typed = type_tune(seed, bars)
  stdout = list_heard(typed.heard, typed.tempo)
  stderr = typed.complaints
  exit_code = if stderr.is_empty() { 0 } else { 1 }
  with_tool(() => {
    expect run_command("notes", input: typed.text) == CommandResult { exit_code, stdout, stderr }
    expect run_command("check", input: typed.text) == CommandResult { exit_code, stderr }
  })
}

// The typist's rows leave this much room in MIDI's range.
type SmallMove = Int where -22 <= it <= 22

fn expect_moved(list: Str, sounds: [Heard], tempo: Int, semitones: Int) {
  rows = list.lines()[1..].map(row => row.split('\t').map(cell => "{cell}"))
  expect rows.size == sounds.size
  for index, sound in sounds {
    var expected = sound.columns(tempo)
    expected[4] = rows[index][4]  // The spelling has its own tests.
    expected[5] = "{sound.midi() + semitones}"
    expect rows[index] == expected
  }
}

test "transpose moves what the typist meant, and flags the same bars" (
  seed: u32,
  bars: BarCount,
  semitones: SmallMove,
  is_crowded: Bool,
) with scenarios {
  typed = type_tune(seed, bars, is_crowded)
  with_tool(() => {
    moved = run_command("transpose --by {semitones}", input: typed.text)
    expect moved.stderr == typed.complaints
    expect moved.exit_code == if typed.complaints.is_empty() { 0 } else { 1 }

    listed = run_command("notes", input: moved.stdout)
    expect listed.exit_code == moved.exit_code
    expect_moved(listed.stdout, typed.heard, typed.tempo, semitones)
  })
}

test "a passage is listed and drawn as the typist meant, with its ties told and all bars flagged" (
  seed: u32,
  one: BarCount,
  two: BarCount,
  three: BarCount,
  semitones: SmallMove,
  is_crowded: Bool,
) with scenarios {
  [first, last, bars] = [one, two, three].sorted() else panic("there are three")
  typed = type_tune(seed, bars, is_crowded)
  stdout = list_heard(typed.heard_in(first, last), typed.tempo)
  stderr = typed.tie_notices(first, last, is_drawn: false) + typed.complaints
  exit_code = if typed.complaints.is_empty() { 0 } else { 1 }
  with_tool(() => {
    expect run_command("notes --bars {first}-{last}", input: typed.text)
      == CommandResult { exit_code, stdout, stderr }

    moved = run_command("transpose --bars {first}-{last} --by {semitones}", input: typed.text)
    expect moved.exit_code == exit_code
    expect moved.stderr == typed.tie_notices(first, last, is_drawn: true) + typed.complaints
    expect moved.stdout.contains("pickup:") == (first == 1 and typed.text.contains("pickup:"))
    listed = run_command("notes", input: moved.stdout)
    expect_moved(listed.stdout, typed.heard_alone(first, last), typed.tempo, semitones)
  })
}

const ode_to_joy = """
  title: Ode to Joy
  key: D major
  time: 4/4

  |-------------------|-------------------|-------------------|-------------------||
  |                   |                   |                   |                   ||
  |-------------------|-------------------|-------------------|-------------------||
  |              |    |  |                |                   |                   ||
  |----------|---|----|--|---|------------|-------------------|-------------------||
  |  |   |   |   @    |  @   |   |        |              |    |  |                ||
  |--|---|---@--------|------@---|---|----|----------|---|----|--|----|\\--|-------||
  |  @   @            |          @   |    |  |   |   |   @    |  @.   |   |       ||
  |-------------------|--------------@----|--|---|---@--------|-------@---O-------||
                                             @   @
  """

test "notes --bars times a passage from its beginning, and keeps its bars' numbers" with scenarios {
  stdout = list_of([
    "1 3 0 1/4 D4 62 0.000 0.500",
    "1 3 1/4 1/4 D4 62 0.500 1.000",
    "1 3 1/2 1/4 E4 64 1.000 1.500",
    "1 3 3/4 1/4 F#4 66 1.500 2.000",
    "1 4 1 3/8 F#4 66 2.000 2.750",
    "1 4 11/8 1/8 E4 64 2.750 3.000",
    "1 4 3/2 1/2 E4 64 3.000 4.000",
  ])

  with_tool(() => {
    expect run_command("notes --bars 3-4", input: ode_to_joy) == CommandResult { stdout }
    expect run_command("notes --bars 1-4", input: ode_to_joy)
      == run_command("notes", input: ode_to_joy)
  })
}

test "one number is that bar alone, and a pickup is bar 1" with scenarios {
  stdout = list_of([
    "1 2 0 1/2 G4 67 0.000 1.500",
    "1 2 1/2 1/12 B4 71 1.500 1.750",
    "1 2 7/12 1/12 A4 69 1.750 2.000",
    "1 2 2/3 1/12 G4 67 2.000 2.250",
  ])

  with_tool(() => {
    expect run_command("notes --bars 2", input: amazing_grace) == CommandResult { stdout }
  })
}

const short_first_bar = """
  time: 2/4
  tempo: 60
  voices: 2

     |          |     |        |
  |--|-------|--|-----|-----|--|--------||
  |  |       |  |     |     |  |        ||
  |--@-------|--|-----@-----|--O--------||
  |          | #@           |           ||
  |----------|--------------|-----------||
  |          |              |           ||
  |--@-------|--------@-----|--O--------||
  |  |       |  r4    |     |  |        ||
  |--|-------|--------|-----|--|--------||
  """

test "a wrong bar is flagged even if it's outside the passage" with scenarios {
  stdout = list_of([
    "1 2 0 1/4 C#5 73 0.000 1.000",
    "1 2 1/4 1/4 D5 74 1.000 2.000",
    "2 2 1/4 1/4 G4 67 1.000 2.000",
    "1 3 1/2 1/2 D5 74 2.000 4.000",
    "2 3 1/2 1/2 G4 67 2.000 4.000",
  ])

  stderr = "<stdin>:6:1: bar 1, voice 1 lasts 1/4, but should last 1/2\n"
    + "<stdin>:6:1: bar 1, voice 2 lasts 1/4, but should last 1/2\n"
  with_tool(() => {
    expect run_command("notes --bars 2-3", input: short_first_bar)
      == CommandResult { exit_code: 1, stdout, stderr }
  })
}

test "transpose --bars alone moves nothing, and drops a pickup that's left behind" with scenarios {
  drawn = """
    title: Amazing Grace
    clef: treble
    key: G major
    time: 3/4
    tempo: 80

             [----3----]
    |---------------------|---------------||
    |         |===|===|   |               ||
    |---------|---|---|---|---------|-----||
    |  |      |   |   |   |         |     ||
    |--|------@---|---|---|--O------|-----||
    |  |          @   |   |  |      @     ||
    |--O--------------@---|--|------------||
    |                     |  |            ||
    |---------------------|---------------||
    """

  with_tool(() => {
    expect run_command("transpose --bars 2-3", input: amazing_grace)
      == CommandResult { stdout: "{drawn}\n" }
  })
}

test "a passage that begins at bar 1 keeps the pickup" with scenarios {
  drawn = """
    title: Amazing Grace
    clef: treble
    key: A major
    time: 3/4
    pickup: 1/4
    tempo: 80

                      [----3----]
    |--------|---------------------||
    |        |                     ||
    |--------|--|------------------||
    |        |  |      @           ||
    |--------|--|------|---@-------||
    |  |     |  O      |   |   @   ||
    |--|-----|---------|---|---|---||
    |  |     |         |   |   |   ||
    |--@-----|---------|===|===|---||
    """

  with_tool(() => {
    expect run_command("transpose --bars 1-2 --to A", input: amazing_grace)
      == CommandResult { stdout: "{drawn}\n" }
  })
}

test "transpose --bars moves a single bar" with scenarios {
  drawn = """
    title: Ode to Joy
    clef: treble
    key: C major
    time: 4/4
    tempo: 120

    |--------------------------||
    |                          ||
    |--------------------------||
    |  |                       ||
    |--|-----|-----------------||
    |  |     |     |           ||
    |--@-----|-----|-----|-----||
    |        @     |     |     ||
    |--------------@-----|-----||
                         @
    """

  with_tool(() => {
    expect run_command("transpose --by -2 --bars 2", input: ode_to_joy)
      == CommandResult { stdout: "{drawn}\n" }
  })
}

test "a short last bar is drawn as it stands, with or without the pickup" with scenarios {
  input = "time: 3/4\npickup: 1/4\n" + on_staff(["r4 ! r1 ! r2"])
  with_tool(() => {
    expect run_command("transpose --bars 1-3", input: input)
      == run_command("transpose --by 0", input: input)
    drawn = run_command("transpose --bars 2-3", input: input)
    expect drawn.exit_code == 0
    expect run_command("check", input: drawn.stdout).stderr
      .ends_with("bar 2 lasts 1/2, but should last 3/4\n")
  })
}

test "only the passage has to stay in range, and its bars keep their numbers" with scenarios {
  with_tool(() => {
    expect run_command("transpose waltz --bars 2 --by 60").exit_code == 0
    expect run_command("transpose waltz --bars 2 --by 61")
      == refusal("waltz:5:16: bar 2 would have Ab9, which is outside MIDI's range")
  })
}

const malformed_range =
  "staves: --bars must be a bar or a range of bars, such as 3 or 3-5, from 1 up and with the "
    + "lower first (see --help)"

test "a range that's malformed or goes past the end is refused" with scenarios {
  command: Str = each("notes", "transpose")
  with_tool(() => {
    for bars in ["3-5", "5", "1-9223372036854775807"] {
      expect run_command("{command} --bars {bars}", input: ode_to_joy)
        == refusal("staves: the tune has 4 bars")
    }

    expect run_command("{command} --bars 2", input: on_staff(["r2"]))
      == refusal("staves: the tune has 1 bar")
    for bars in ["3-2", "0", "0-2", "-2", "2-", "1-2-3", "+2", "1-+2", "1.5", "1,2", "x", ""] {
      expect run_command("{command} --bars={bars}", input: ode_to_joy) == refusal(malformed_range)
    }
  })
}

test "a tune is refused for what's outside the passage" with scenarios {
  command: Str = each("notes", "transpose")
  with_tool(() => {
    expect run_command("{command} --bars 1", input: on_staff(["O ! @"]))
      == refusal("<stdin>:1:7: a filled head needs a stem")
  })
}

test "the help shows --bars, which check doesn't take" with scenarios {
  with_tool(() => {
    expect run_command("--help").stdout.contains("--bars")
    expect run_command("notes --help").stdout.contains("--bars A-B")
    expect run_command("transpose --help").stdout.contains("--bars A-B")
    expect run_command("check waltz --bars 1")
      == refusal("staves: unknown option --bars (see --help)")
  })
}

test "a bare transpose names --bars too" with scenarios {
  with_tool(() => {
    expect run_command("transpose waltz")
      == refusal("staves: give at least one of --by, --to and --bars (see --help)")
  })
}

test "a bare transpose names each option in its help, and any one of them is enough"
    with scenarios {
  values: Map<Text, Text> = Map.of_pairs([("N", "2"), ("KEY", "A"), ("A-B", "1-2")])
  with_tool(() => {
    message = run_command("transpose waltz").stderr
    help = run_command("transpose --help").stdout
    options = help.lines().filter(line => line.starts_with("  --"))
    expect options.size >= 3
    for line in options {
      [option, value, ..] = line.words().list() else panic("an option takes a value")
      expect run_command("transpose waltz {option} {values[value]}").exit_code == 0
      expect message.contains(option)
    }
  })
}

test "a move that can't be made is refused" with scenarios {
  with_tool(() => {
    expect run_command("transpose waltz --to Am")
      == refusal("staves: the tune is in G major, so the new key has to be major too")
    expect run_command("transpose waltz --by -2 --to A")
      == refusal("staves: --by -2 leads from G major to F major, not to A major")
    expect run_command("transpose waltz --by 50")
      == refusal("waltz:5:1: bar 1 would have G#9, which is outside MIDI's range")
    expect run_command("transpose waltz --by 49").exit_code == 0
    for (options, why) in [
      ("", "give at least one of --by, --to and --bars"),
      ("--to H", "--to must be a key of up to seven sharps or flats, such as Bb or F#m"),
      ("--by 128", "--by must be -127 to 127"),
      ("--by x", "--by has to be an integer"),
    ] {
      expect run_command("transpose waltz {options}") == refusal("staves: {why} (see --help)")
    }
  })
}

const no_staff =
  "there's no staff: a staff is five lines of dashes from the left margin, with a row between "
    + "each two"

test "input that can't be read ends with 2 and no output" with scenarios {
  with_tool(() => {
    expect run_command("notes bad") == refusal("bad:1:3: a filled head needs a stem")
    expect run_command("notes", input: "") == refusal("<stdin>:1:1: {no_staff}")
    expect run_command("notes x") == refusal("staves: \"x\": no such file or folder")
    expect run_command("sing") == refusal("staves: unknown command sing (see --help)")
  })
}

test "a reader that goes away ends the tool with 141" with scenarios {
  with_tool(() => {
    process = start_command("notes waltz")
    process.close_output()
    expect process.wait_for_exit(1m) == 141
  })
}
