// Runs the real main on a simulated machine. This file tests the command line, and has the helpers
// for end_to_end/, where each subject has a file of its own.
import server/scenarios { CommandResult, run_command, start_command }
import ./pictures { on_staff }

pub const waltz = """
  key: G
  time: 3/4
  tempo: 90

  |--@-----------|-------||
  |  |           |       ||
  |--|-----------|-------||
  |  |       |   |   |   ||
  |-----r4---|---|---|---||
  |          @   |   |   ||
  |--------------|---O.--||
  |              |       ||
  |--------------|-------||
  """

pub const heading = "voice\tbar\tstart\tlength\tpitch\tmidi\tstart_s\tend_s\n"

// Turns rows whose cells are separated by spaces into a note list.
pub fn list_of(rows: [Str]) -> Text {
  heading + rows.map(row => "{row.replace(" ", "\t")}\n").join("")
}

// A refused run writes one line on standard error, and no output.
pub fn refusal(line: Str) -> CommandResult { CommandResult { exit_code: 2, stderr: "{line}\n" } }

pub const every_command: List<Text> = ["notes", "check", "transpose --by 2"]

// The machine has two files: "waltz", and "bad", which can't be read as a tune.
pub fn with_tool(scene: fn()) {
  scenarios.run(main, autostart: false, files: [("waltz", waltz), ("bad", on_staff(["@"]))], scene)
}

test "notes lists a file or standard input" with scenarios {
  stdout = list_of([
    "1 1 0 1/4 F#5 78 0.000 0.667",
    "1 1 1/2 1/4 A4 69 1.333 2.000",
    "1 2 3/4 3/4 G4 67 2.000 4.000",
  ])

  with_tool(() => {
    expect run_command("notes waltz") == CommandResult { stdout }
    expect run_command("notes", input: waltz) == CommandResult { stdout }
    expect run_command("notes -", input: "\u{feff}{waltz.replace("\n", "\r\n")}")
      == CommandResult { stdout }
  })
}

const no_staff =
  "there's no staff: a staff is five lines of dashes from the left margin, with a row between "
    + "each two"

test "input that can't be read ends with 2 and no output" with scenarios {
  with_tool(() => {
    expect run_command("notes bad") == refusal("bad:1:3: a filled head needs a stem")
    expect run_command("notes", input: "") == refusal("<stdin>:1:1: {no_staff}")
    expect run_command("notes x") == refusal("staves: \"x\": no such file or folder")
    expect run_command("sing") == refusal("staves: unknown command sing (see --help)")
  })
}

test "a reader that goes away ends the tool with 141" with scenarios {
  with_tool(() => {
    process = start_command("notes waltz")
    process.close_output()
    expect process.wait_for_exit(1m) == 141
  })
}

test "the help shows --bars, which check doesn't take" with scenarios {
  with_tool(() => {
    expect run_command("--help").stdout.contains("--bars")
    expect run_command("notes --help").stdout.contains("--bars A-B")
    expect run_command("transpose --help").stdout.contains("--bars A-B")
    expect run_command("check waltz --bars 1")
      == refusal("staves: unknown option --bars (see --help)")
  })
}

test "a bare transpose names --bars too" with scenarios {
  with_tool(() => {
    expect run_command("transpose waltz")
      == refusal("staves: give at least one of --by, --to and --bars (see --help)")
  })
}

test "a bare transpose names each option in its help, and any one of them is enough"
    with scenarios {
  values: Map<Text, Text> = Map.of_pairs([("N", "2"), ("KEY", "A"), ("A-B", "1-2")])
  with_tool(() => {
    message = run_command("transpose waltz").stderr
    help = run_command("transpose --help").stdout
    options = help.lines().filter(line => line.starts_with("  --"))
    expect options.size >= 3
    for line in options {
      [option, value, ..] = line.words().list() else panic("an option takes a value")
      expect run_command("transpose waltz {option} {values[value]}").exit_code == 0
      expect message.contains(option)
    }
  })
}
