// Moving a whole tune to another key.
import server/scenarios { CommandResult, run_command }
import /src/main { list_of, refusal, with_tool }

test "transpose draws a tune whose notes have all moved" with scenarios {
  stdout = list_of([
    "1 1 0 1/4 A5 81 0.000 0.667",
    "1 1 1/2 1/4 C5 72 1.333 2.000",
    "1 2 3/4 3/4 Bb4 70 2.000 4.000",
  ])

  options: Str = each("--by 3", "--to Bb", "--by 3 --to Bb")
  with_tool(() => {
    moved = run_command("transpose waltz {options}")
    expect moved.exit_code == 0 and moved.stdout.contains("key: Bb major\n")
    expect run_command("notes", input: moved.stdout) == CommandResult { stdout }
  })
}

test "a move that can't be made is refused" with scenarios {
  with_tool(() => {
    expect run_command("transpose waltz --to Am")
      == refusal("staves: the tune is in G major, so the new key has to be major too")
    expect run_command("transpose waltz --by -2 --to A")
      == refusal("staves: --by -2 leads from G major to F major, not to A major")
    expect run_command("transpose waltz --by 50")
      == refusal("waltz:5:1: bar 1 would have G#9, which is outside MIDI's range")
    expect run_command("transpose waltz --by 49").exit_code == 0
    for (options, why) in [
      ("", "give at least one of --by, --to and --bars"),
      ("--to H", "--to must be a key of up to seven sharps or flats, such as Bb or F#m"),
      ("--by 128", "--by must be -127 to 127"),
      ("--by x", "--by has to be an integer"),
    ] {
      expect run_command("transpose waltz {options}") == refusal("staves: {why} (see --help)")
    }
  })
}

const sharps_in_a_minor = """
  key: Am
  time: 3/4

  |------------------||
  |                  ||
  |--|----|-----|----||
  |  |    |     |    ||
  |--|----|-----|----||
  |  @    |    x@    ||
  |------#@----------||
  |                  ||
  |------------------||
  """

test "a note that would need a triple sharp is drawn on the next letter" with scenarios {
  drawn = """
    clef: treble
    key: A# minor
    time: 3/4
    tempo: 120

    |---------------------||
    |                     ||
    |--|------------------||
    |  |      |           ||
    |--|------|-----@-----||
    |  @      |     |     ||
    |--------x@-----|-----||
    |               |     ||
    |---------------------||
    """

  with_tool(() => {
    expect run_command("transpose --to A#m", input: sharps_in_a_minor)
      == CommandResult { stdout: "{drawn}\n" }
  })
}

test "a move in a minor key is refused as one in a major key is" with scenarios {
  with_tool(() => {
    expect run_command("transpose --by 1 --to Bm", input: sharps_in_a_minor)
      == refusal("staves: --by 1 leads from A minor to Bb minor, not to B minor")
    expect run_command("transpose --by 57", input: sharps_in_a_minor)
      == refusal("<stdin>:4:1: bar 1 would have G#9, which is outside MIDI's range")
  })
}
