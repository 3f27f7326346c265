import random
import ./helpers { pitches_in, refusal_of }
import ./pictures { on_staff }
import ./typist { BarCount, type_tune }

test "a lone CR doesn't end a line" {
  staff = on_staff(["O"])
  expect pitches_in("% In G\r\nkey: G\r\n{staff}") == "F#5"
  expect refusal_of("% In G\rkey: G\n{staff}").starts_with("1:7: this CR")
  expect refusal_of("\u{feff}title: É♯𝄞\r \rkey: G\n{staff}").starts_with("1:11: this CR")
  expect refusal_of("key: G\n{staff}".replace("\n", "\r")).starts_with("1:7: this CR")
}

test "a CR that only has white space after it hides nothing, and is taken as a tab would be" {
  end = "\r{each("\r", " ", "\t\r ")}\n"
  staff = on_staff(["O"])
  expect pitches_in("title: A{end}% B{end}{end}key: G{end}{staff}% C\r\u{a0}\n\r") == "F#5"
  expect refusal_of("{staff.trim_end()}{end}").starts_with("9:6: a staff can't hold a tab")
}

fn text_of(symbols: [Char]) -> Text { symbols.map(symbol => "{symbol}").join("") }

test "a CR is refused at its own place, on any line, just if it has something to hide" (
  seed: u32,
  bars: BarCount,
  title: Text,
) {
  var rng = random.new(seed)
  heading = "title: <{title.replace("\r", "").replace("\n", "")}>"
  lines = "{heading}\n{type_tune(seed, bars).text}\n% Fin ♪".lines()
  for index, line in lines {
    symbols = line.char_list()
    at = rng.below(symbols.size + 1)
    (before, after) = (text_of(symbols[..at]), text_of(symbols[at..]))
    var damaged = lines.map(kept => "{kept}")
    damaged[index] = "{before}\r{after}"
    problem = refusal_of(damaged.join("\n"))
    if after.is_blank() {
      expect not problem.contains("CR")
    } else {
      expect problem.starts_with("{index + 1}:{at + 1}: this CR")
    }
  }
}
