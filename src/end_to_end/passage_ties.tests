// Ties that cross an end of a passage, and what's said of them.
import server/scenarios { CommandResult, run_command }
import /src/main { list_of, refusal, with_tool }

// The sharp is tied over two bar lines, and doesn't reach the last note.
const long_tie = """
  time: 2/4

  |-----------|------|------------||
  |           |      |            ||
  |--@--------|------|------------||
  |  |  #@~~~~|~~O~~~|~~@    @    ||
  |--|---|----|--|---|--|----|----||
  |  |   |    |  |   |  |    |    ||
  |------|----|--|---|--|----|----||
  |           |      |            ||
  |-----------|------|------------||
  """

test "a tied sound is listed whole, and only in the passage where it starts" with scenarios {
  (bars, stdout, stderr) = each(
    (
      "1",
      list_of(["1 1 0 1/4 D5 74 0.000 0.500", "1 1 1/4 1 C#5 73 0.500 2.500"]),
      "<stdin>:3:1: bar 1 has a tie out of the passage: its sound is listed whole\n",
    ),
    (
      "2",
      list_of([]),
      "<stdin>:3:13: bar 2 has a tie into the passage: its sound is left out\n"
        + "<stdin>:3:13: bar 2 has a tie out of the passage: its sound is left out\n",
    ),
    (
      "2-3",
      list_of(["1 3 3/4 1/4 C5 72 1.500 2.000"]),
      "<stdin>:3:13: bar 2 has a tie into the passage: its sound is left out\n",
    ),
  )

  with_tool(() => {
    expect run_command("notes --bars {bars}", input: long_tie) == CommandResult { stdout, stderr }
  })
}

test "a drawn passage cuts the ties at its ends, and keeps their pitches" with scenarios {
  (bars, stdout, stderr) = each(
    (
      "1",
      list_of(["1 1 0 1/4 D5 74 0.000 0.500", "1 1 1/4 1/4 C#5 73 0.500 1.000"]),
      "<stdin>:3:1: bar 1 has a tie out of the passage: its sound is cut\n",
    ),
    (
      "2",
      list_of(["1 1 0 1/2 C#5 73 0.000 1.000"]),
      "<stdin>:3:13: bar 2 has a tie into the passage: its sound is cut\n"
        + "<stdin>:3:13: bar 2 has a tie out of the passage: its sound is cut\n",
    ),
    (
      "2-3",
      list_of(["1 1 0 3/4 C#5 73 0.000 1.500", "1 2 3/4 1/4 C5 72 1.500 2.000"]),
      "<stdin>:3:13: bar 2 has a tie into the passage: its sound is cut\n",
    ),
    (
      "3",
      list_of(["1 1 0 1/4 C#5 73 0.000 0.500", "1 1 1/4 1/4 C5 72 0.500 1.000"]),
      "<stdin>:3:20: bar 3 has a tie into the passage: its sound is cut\n",
    ),
  )

  with_tool(() => {
    drawn = run_command("transpose --bars {bars}", input: long_tie)
    expect drawn.exit_code == 0 and drawn.stderr == stderr
    expect run_command("notes", input: drawn.stdout) == CommandResult { stdout }
  })
}

test "a passage that only holds a longer sound lists nothing" with scenarios {
  input = """
    time: 2/4

    |------|------|------||
    |      |      |      ||
    |--O~~~|~~O~~~|~~O---||
    |  |   |  |   |  |   ||
    |--|---|--|---|--|---||
    |      |      |      ||
    |------|------|------||
    |      |      |      ||
    |------|------|------||
    """

  stderr = "<stdin>:3:8: bar 2 has a tie into the passage: its sound is left out\n"
    + "<stdin>:3:8: bar 2 has a tie out of the passage: its sound is left out\n"
  with_tool(() => {
    expect run_command("notes --bars 2", input: input)
      == CommandResult { stdout: list_of([]), stderr }
  })
}

const little_duet = """
  title: Little duet
  key: G major
  time: 3/4
  tempo: 90
  voices: 2

             |===|===|===|
     |       |   |   |   |      |       |
  |--|-------|---|---|---|---|--|-------|----||
  |  |       |   |   |   |   |  |       |    ||
  |--@-------|---|---|---@~~~|~~O-------|----||
  |         #@   |   @       |          @    ||
  |--------------@-----------|---------------||
  |                          |               ||
  |--O---------------@-------|---------------||
  |  |               |       |  O.           ||
  |--|---------------|-------|--|------------||
     |               |          |
  """

test "notes says that a sound that's tied into the passage is left out" with scenarios {
  stdout = list_of(["2 2 0 3/4 F#4 66 0.000 2.000", "1 2 1/2 1/4 C5 72 1.333 2.000"])
  stderr = "<stdin>:9:28: bar 2, voice 1 has a tie into the passage: its sound is left out\n"
  with_tool(() => {
    expect run_command("notes --bars 2", input: little_duet) == CommandResult { stdout, stderr }
  })
}

const tied_sharp = """
  time: 2/4

  |------------|------------||
  |            |            ||
  |--|-----|---|--|-----|---||
  |  |     |   |  |     |   ||
  |--|-----|---|--|-----|---||
  |  |    #@~~~|~~@     |   ||
  |--@---------|--------@---||
  |            |            ||
  |------------|------------||
  """

test "transpose says that a sound that's tied out of the passage is cut" with scenarios {
  drawn = """
    clef: treble
    key: C major
    time: 2/4
    tempo: 120

    |---------------||
    |               ||
    |---------|-----||
    |  |      |     ||
    |--|------|-----||
    |  |     #@     ||
    |--@------------||
    |               ||
    |---------------||
    """

  stderr = "<stdin>:3:1: bar 1 has a tie out of the passage: its sound is cut\n"
  with_tool(() => {
    expect run_command("transpose --bars 1", input: tied_sharp)
      == CommandResult { stdout: "{drawn}\n", stderr }
  })
}

test "a refused run says nothing of ties" with scenarios {
  with_tool(() => {
    expect run_command("{each("notes", "transpose")} --bars 2-3", input: tied_sharp)
      == refusal("staves: the tune has 2 bars")
    expect run_command("transpose --bars 2 --by 60", input: tied_sharp)
      == refusal("<stdin>:3:14: bar 2 would have A#9, which is outside MIDI's range")
  })
}

// Voice 1 holds one sound throughout, and voice 2 begins a new one in bar 3. Bar 4 is too short.
const tied_duet = """
  time: 2/4
  voices: 2

     |      |      |         |
  |--|---|--|---|--|------|--|---||
  |  O~~~|~~O~~~|~~O~~~~~~|~~O   ||
  |------|------|---------|------||
  |      |      |         |      ||
  |------|------|---------|------||
  |  O~~~|~~O~~~|~~@   @~~|~~@   ||
  |--|---|--|---|--|---|--|--|---||
  |  |   |  |   |  |   |  |  |   ||
  |------|------|---------|------||
  """

test "a passage's start is told of first, then its end, and then the flags" with scenarios {
  stderr = """
    <stdin>:5:8: bar 2, voice 1 has a tie into the passage: its sound is left out
    <stdin>:5:8: bar 2, voice 2 has a tie into the passage: its sound is left out
    <stdin>:5:15: bar 3, voice 1 has a tie out of the passage: its sound is left out
    <stdin>:5:15: bar 3, voice 2 has a tie out of the passage: its sound is listed whole
    <stdin>:5:25: bar 4, voice 2 lasts 1/4, but should last 1/2
    """

  stdout = list_of(["2 3 3/4 1/2 A4 69 1.500 2.500"])
  with_tool(() => {
    expect run_command("notes --bars 2-3", input: tied_duet)
      == CommandResult { exit_code: 1, stdout, stderr: "{stderr}\n" }
  })
}
