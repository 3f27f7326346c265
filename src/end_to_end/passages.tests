// Listing and drawing just some of the bars. Ties that cross an end are in passage_ties.tests.
import server/scenarios { CommandResult, run_command }
import /src/main { list_of, refusal, with_tool }
import /src/pictures { on_staff }
import ./tunes { amazing_grace }

const ode_to_joy = """
  title: Ode to Joy
  key: D major
  time: 4/4

  |-------------------|-------------------|-------------------|-------------------||
  |                   |                   |                   |                   ||
  |-------------------|-------------------|-------------------|-------------------||
  |              |    |  |                |                   |                   ||
  |----------|---|----|--|---|------------|-------------------|-------------------||
  |  |   |   |   @    |  @   |   |        |              |    |  |                ||
  |--|---|---@--------|------@---|---|----|----------|---|----|--|----|\\--|-------||
  |  @   @            |          @   |    |  |   |   |   @    |  @.   |   |       ||
  |-------------------|--------------@----|--|---|---@--------|-------@---O-------||
                                             @   @
  """

test "notes --bars times a passage from its beginning, and keeps its bars' numbers" with scenarios {
  stdout = list_of([
    "1 3 0 1/4 D4 62 0.000 0.500",
    "1 3 1/4 1/4 D4 62 0.500 1.000",
    "1 3 1/2 1/4 E4 64 1.000 1.500",
    "1 3 3/4 1/4 F#4 66 1.500 2.000",
    "1 4 1 3/8 F#4 66 2.000 2.750",
    "1 4 11/8 1/8 E4 64 2.750 3.000",
    "1 4 3/2 1/2 E4 64 3.000 4.000",
  ])

  with_tool(() => {
    expect run_command("notes --bars 3-4", input: ode_to_joy) == CommandResult { stdout }
    expect run_command("notes --bars 1-4", input: ode_to_joy)
      == run_command("notes", input: ode_to_joy)
  })
}

test "one number is that bar alone, and a pickup is bar 1" with scenarios {
  stdout = list_of([
    "1 2 0 1/2 G4 67 0.000 1.500",
    "1 2 1/2 1/12 B4 71 1.500 1.750",
    "1 2 7/12 1/12 A4 69 1.750 2.000",
    "1 2 2/3 1/12 G4 67 2.000 2.250",
  ])

  with_tool(() => {
    expect run_command("notes --bars 2", input: amazing_grace) == CommandResult { stdout }
  })
}

test "transpose --bars alone moves nothing, and drops a pickup that's left behind" with scenarios {
  drawn = """
    title: Amazing Grace
    clef: treble
    key: G major
    time: 3/4
    tempo: 80

             [----3----]
    |---------------------|---------------||
    |         |===|===|   |               ||
    |---------|---|---|---|---------|-----||
    |  |      |   |   |   |         |     ||
    |--|------@---|---|---|--O------|-----||
    |  |          @   |   |  |      @     ||
    |--O--------------@---|--|------------||
    |                     |  |            ||
    |---------------------|---------------||
    """

  with_tool(() => {
    expect run_command("transpose --bars 2-3", input: amazing_grace)
      == CommandResult { stdout: "{drawn}\n" }
  })
}

test "transpose --bars moves a single bar" with scenarios {
  drawn = """
    title: Ode to Joy
    clef: treble
    key: C major
    time: 4/4
    tempo: 120

    |--------------------------||
    |                          ||
    |--------------------------||
    |  |                       ||
    |--|-----|-----------------||
    |  |     |     |           ||
    |--@-----|-----|-----|-----||
    |        @     |     |     ||
    |--------------@-----|-----||
                         @
    """

  with_tool(() => {
    expect run_command("transpose --by -2 --bars 2", input: ode_to_joy)
      == CommandResult { stdout: "{drawn}\n" }
  })
}

test "a passage that begins at bar 1 keeps the pickup" with scenarios {
  drawn = """
    title: Amazing Grace
    clef: treble
    key: A major
    time: 3/4
    pickup: 1/4
    tempo: 80

                      [----3----]
    |--------|---------------------||
    |        |                     ||
    |--------|--|------------------||
    |        |  |      @           ||
    |--------|--|------|---@-------||
    |  |     |  O      |   |   @   ||
    |--|-----|---------|---|---|---||
    |  |     |         |   |   |   ||
    |--@-----|---------|===|===|---||
    """

  with_tool(() => {
    expect run_command("transpose --bars 1-2 --to A", input: amazing_grace)
      == CommandResult { stdout: "{drawn}\n" }
  })
}

test "a short last bar is drawn as it stands, with or without the pickup" with scenarios {
  input = "time: 3/4\npickup: 1/4\n" + on_staff(["r4 ! r1 ! r2"])
  with_tool(() => {
    expect run_command("transpose --bars 1-3", input: input)
      == run_command("transpose --by 0", input: input)
    drawn = run_command("transpose --bars 2-3", input: input)
    expect drawn.exit_code == 0
    expect run_command("check", input: drawn.stdout).stderr
      .ends_with("bar 2 lasts 1/2, but should last 3/4\n")
  })
}

const short_first_bar = """
  time: 2/4
  tempo: 60
  voices: 2

     |          |     |        |
  |--|-------|--|-----|-----|--|--------||
  |  |       |  |     |     |  |        ||
  |--@-------|--|-----@-----|--O--------||
  |          | #@           |           ||
  |----------|--------------|-----------||
  |          |              |           ||
  |--@-------|--------@-----|--O--------||
  |  |       |  r4    |     |  |        ||
  |--|-------|--------|-----|--|--------||
  """

test "a wrong bar is flagged even if it's outside the passage" with scenarios {
  stdout = list_of([
    "1 2 0 1/4 C#5 73 0.000 1.000",
    "1 2 1/4 1/4 D5 74 1.000 2.000",
    "2 2 1/4 1/4 G4 67 1.000 2.000",
    "1 3 1/2 1/2 D5 74 2.000 4.000",
    "2 3 1/2 1/2 G4 67 2.000 4.000",
  ])

  stderr = "<stdin>:6:1: bar 1, voice 1 lasts 1/4, but should last 1/2\n"
    + "<stdin>:6:1: bar 1, voice 2 lasts 1/4, but should last 1/2\n"
  with_tool(() => {
    expect run_command("notes --bars 2-3", input: short_first_bar)
      == CommandResult { exit_code: 1, stdout, stderr }
  })
}

test "a tune is refused for what's outside the passage" with scenarios {
  command: Str = each("notes", "transpose")
  with_tool(() => {
    expect run_command("{command} --bars 1", input: on_staff(["O ! @"]))
      == refusal("<stdin>:1:7: a filled head needs a stem")
  })
}

test "only the passage has to stay in range, and its bars keep their numbers" with scenarios {
  with_tool(() => {
    expect run_command("transpose waltz --bars 2 --by 60").exit_code == 0
    expect run_command("transpose waltz --bars 2 --by 61")
      == refusal("waltz:5:16: bar 2 would have Ab9, which is outside MIDI's range")
  })
}

const malformed_range =
  "staves: --bars must be a bar or a range of bars, such as 3 or 3-5, from 1 up and with the "
    + "lower first (see --help)"

test "a range that's malformed or goes past the end is refused" with scenarios {
  command: Str = each("notes", "transpose")
  with_tool(() => {
    for bars in ["3-5", "5", "1-9223372036854775807"] {
      expect run_command("{command} --bars {bars}", input: ode_to_joy)
        == refusal("staves: the tune has 4 bars")
    }

    expect run_command("{command} --bars 2", input: on_staff(["r2"]))
      == refusal("staves: the tune has 1 bar")
    for bars in ["3-2", "0", "0-2", "-2", "2-", "1-2-3", "+2", "1-+2", "1.5", "1,2", "x", ""] {
      expect run_command("{command} --bars={bars}", input: ode_to_joy) == refusal(malformed_range)
    }
  })
}
