// The command: reads a tune from a file or standard input, and writes what was asked for.
import cli
import io
import system
import ./bar_lengths { wrong_bars }
import ./crossings { tie_notices }
import ./drawing { draw }
import ./passage { Passage, PastTheEnd }
import ./pitch { Key }
import ./problem { Notice, Problem }
import ./reader { read_tune }
import ./sounds { note_list }
import ./transpose { Mismatch, Semitones, transpose, transpose_passage }
import ./tune { Tune }

// Reads a tune that's typed on five-line staves, from FILE or standard input.
type Command =
  | notes(file: cli.FileOrDash?, Listing)   // write a timed list of the notes, or of some --bars
  | check(file: cli.FileOrDash?)            // only flag the bars of the wrong length
  | transpose(file: cli.FileOrDash?, Move)  // redraw the tune, or some --bars, in another key

data Listing {
  bars: Passage?,  // list just bars A to B, or bar A alone, timed from the beginning of bar A
}

data Move {
  semitones: Semitones?,  // go up by N semitones, or down if N is negative
  key: Key?,  // go to this key, such as Bb or F#m, by the shorter way unless --by is given
  bars: Passage?,  // draw just bars A to B, or bar A alone, which needs no --by or --to
}
  where semitones is not none or key is not none or bars is not none,
    "give at least one of --by, --to and --bars"

Command is cli.Cli
Listing is cli.Cli { bars as "--bars A-B" }

Move is cli.Cli {
  semitones as "--by N", key as "--to KEY", bars as "--bars A-B"
}

const has_wrong_bars: u8 = 1
const refused: u8 = 2
const output_lost: u8 = 3

fn read_input(file: cli.FileOrDash?) -> Text {
  // What isn't UTF-8 becomes U+FFFD, which is refused with its place, unless it's in a comment.
  io.reader_or_stdin(file?.path()).read_all().utf8_lossy()
}

// A command's output, and what has to be said of it on standard error.
data Answer { output: Text, notices: List<Notice> = [] }

fn Listing.answer(self, tune: Tune) -> Answer {
  output = note_list(tune, @bars)
  passage = @bars else return Answer { output }
  Answer { output, notices: tie_notices(tune, passage, :list) }
}

fn Move.answer(self, tune: Tune) -> Answer {
  passage = @bars else return Answer { output: draw(transpose(tune, @semitones, @key)) }
  output = draw(transpose_passage(tune, passage, @semitones, @key))
  Answer { output, notices: tie_notices(tune, passage, :drawing) }
}

// Gives up, for a reason that has no place in the text.
fn report(exit_code: u8, message: Str) -> u8 {
  io.report(exit_code, system.unquoted_line("staves: {message}"))
}

fn tell(file_name: Str, notice: Notice) {
  Log.line(system.unquoted_line("{file_name}:{notice.describe()}"))
}

fn refuse(file_name: Str, problem: Problem) -> u8 {
  tell(file_name, problem.reason)
  refused
}

// Bars of the wrong length don't stop the output, since a test tune may have them on purpose.
fn run(
  file: cli.FileOrDash?,
  answer_for: fn(Tune) -> Answer fails Problem | Mismatch | PastTheEnd,
) -> u8 {
  name: Str = file?.file()?.text() else "<stdin>"
  text = read_input(file) catch e { return report(refused, "{e}") }
  tune = read_tune(text) catch problem { return refuse(name, problem) }
  answer = answer_for(tune) catch e {
    return match e {
      Problem(problem) => refuse(name, problem)
      Mismatch(mismatch) => report(refused, mismatch.message)
      PastTheEnd(past) => report(refused, past.message())
    }
  }

  io.with_stdout(add => add(answer.output)) catch e {
    return report(output_lost, "the output is incomplete: {e}")
  }

  for notice in answer.notices { tell(name, notice) }
  flagged = wrong_bars(tune)
  for wrong in flagged { tell(name, wrong.flag(tune)) }
  if flagged.is_empty() { 0 } else { has_wrong_bars }
}

fn main() -> u8 {
  command = cli.read<Command>("staves") catch e { return cli.report(e) }
  match command {
    :notes(file, listing) => run(file, tune => listing.answer(tune))
    :check(file) => run(file, _ => Answer { output: "" })
    :transpose(file, move) => run(file, tune => move.answer(tune))
  }
}
