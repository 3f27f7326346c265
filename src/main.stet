// The command: reads a tune from a file or standard input, and writes what was asked for.
import cli
import io
import system
import ./problem { Problem }
import ./reader { read_tune }
import ./sounds { note_list }

// Reads a tune that's typed on five-line staves, from FILE or standard input.
type Command =
  | notes(file: cli.FileOrDash?)  // write a timed list of the notes

Command is cli.Cli

const refused: u8 = 2
const output_lost: u8 = 3

fn read_input(file: cli.FileOrDash?) -> Text {
  // What isn't UTF-8 becomes U+FFFD, which a staff refuses with its line and column.
  io.reader_or_stdin(file?.path()).read_all().utf8_lossy()
}

fn report(exit_code: u8, message: Str) -> u8 {
  io.report(exit_code, "{system.unquoted_line(message)}")
}

fn run(file: cli.FileOrDash?) -> u8 {
  name: Str = file?.file()?.text() else "<stdin>"
  text = read_input(file) catch e { return report(refused, "staves: {e}") }
  tune = read_tune(text) catch Problem(problem) {
    return report(refused, "{name}:{problem.describe()}")
  }

  io.with_stdout(add => add(note_list(tune))) catch e {
    return report(output_lost, "staves: the output is incomplete: {e}")
  }

  0
}

fn main() -> u8 {
  command = cli.read<Command>("staves") catch e { return cli.report(e) }
  match command {
    :notes(file) => run(file)
  }
}
