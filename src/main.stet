// The command: reads a tune from a file or standard input, and writes what was asked for.
import cli
import io
import system
import ./bar_lengths { wrong_bars }
import ./problem { Problem }
import ./reader { read_tune }
import ./sounds { note_list }
import ./tune { Tune }

// Reads a tune that's typed on five-line staves, from FILE or standard input.
type Command =
  | notes(file: cli.FileOrDash?)  // write a timed list of the notes
  | check(file: cli.FileOrDash?)  // only flag the bars of the wrong length

Command is cli.Cli

const has_wrong_bars: u8 = 1
const refused: u8 = 2
const output_lost: u8 = 3

fn read_input(file: cli.FileOrDash?) -> Text {
  // What isn't UTF-8 becomes U+FFFD, which a staff refuses with its line and column.
  io.reader_or_stdin(file?.path()).read_all().utf8_lossy()
}

fn report(exit_code: u8, message: Str) -> u8 {
  io.report(exit_code, "{system.unquoted_line(message)}")
}

// Bars of the wrong length don't stop the output, since a test tune may have them on purpose.
fn run(file: cli.FileOrDash?, output_for: fn(Tune) -> Text) -> u8 {
  name: Str = file?.file()?.text() else "<stdin>"
  text = read_input(file) catch e { return report(refused, "staves: {e}") }
  tune = read_tune(text) catch Problem(problem) {
    return report(refused, "{name}:{problem.describe()}")
  }

  io.with_stdout(add => add(output_for(tune))) catch e {
    return report(output_lost, "staves: the output is incomplete: {e}")
  }

  var exit_code: u8 = 0
  for wrong in wrong_bars(tune) {
    exit_code = report(has_wrong_bars, "{name}:{wrong.problem(tune).describe()}")
  }

  exit_code
}

fn main() -> u8 {
  command = cli.read<Command>("staves") catch e { return cli.report(e) }
  match command {
    :notes(file) => run(file, note_list)
    :check(file) => run(file, _ => "")
  }
}
