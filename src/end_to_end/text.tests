// Line ends, and the bytes that a title or a comment may hold.
import server/scenarios { run_command }
import /src/main { every_command, refusal, waltz, with_tool }
import ./tunes { whole_f }

const lone_cr = "this CR has no LF after it, so it doesn't end the line: use LF or CR LF"

test "a lone CR in a title or a comment can't hide the key" with scenarios {
  command = each(every_command)
  with_tool(() => {
    expect run_command(command, input: "title: A\rkey: D\n\n{whole_f}\n")
      == refusal("<stdin>:1:9: {lone_cr}")
    input = "time: 4/4\n% In G\rkey: G\n\n{whole_f}\n".replace("\n", "\r\n")
    expect run_command(command, input: input) == refusal("<stdin>:2:7: {lone_cr}")
  })
}

const bad_title = "<stdin>:1:1: title has to be some text, in UTF-8"

test "a title that isn't UTF-8 is refused, though a comment needn't be" with scenarios {
  latin_1 = concat(["F", [u8(0xfc)], "r Elise\n", waltz])
  with_tool(() => {
    expect run_command("transpose --by 2", input: concat(["title: ", latin_1]))
      == refusal(bad_title)
    expect run_command("transpose --by 2", input: concat(["% ", latin_1]))
      == run_command("transpose --by 2 waltz")
  })
}

test "a title is redrawn byte for byte, or else refused" (text: Text, raw: List<u8>)
    with scenarios {
  line = concat(["title: <", text, each([], raw), ">"]).filter(byte => byte != '\n')
  with_tool(() => {
    moved = run_command("transpose --by 2", input: concat([line, "\n", waltz]))
    if line.find('\r') is some(at) {
      column = line[..at].utf8_lossy().char_count() + 1
      expect moved == refusal("<stdin>:1:{column}: {lone_cr}")
    } else if line.utf8() is some(title) and not title.contains("\u{fffd}") {
      expect moved.exit_code == 0 and moved.stdout.starts_with("{title}\n")
    } else {
      expect moved == refusal(bad_title)
    }
  })
}
