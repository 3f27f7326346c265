// Pickups that have a tuplet's length.
import server/scenarios { CommandResult, run_command }
import /src/main { every_command, list_of, refusal, with_tool }

const triplet_pickup = """
  time: 2/4
  pickup: 1/12
  tempo: 60

    [3]                  [-3-]
  |-------|--------|-----------||
  |       |        |           ||
  |-------|--|-----|--|--------||
  |  |\\   |  |     |  |    |   ||
  |--|----|--|-----|--|----|---||
  |  |    |  O     |  @    |   ||
  |--@----|--------|-------@---||
  |       |        |           ||
  |-------|--------|-----------||
  """

test "a pickup may be one triplet eighth, and the last bar short by as much" with scenarios {
  stdout = list_of([
    "1 1 0 1/12 G4 67 0.000 0.333",
    "1 2 1/12 1/2 A4 69 0.333 2.333",
    "1 3 7/12 1/4 A4 69 2.333 3.333",
    "1 3 5/6 1/6 G4 67 3.333 4.000",
  ])

  with_tool(() => {
    expect run_command("notes", input: triplet_pickup) == CommandResult { stdout }
  })
}

test "a pickup that no tuplet can give is refused for its lower number" with scenarios {
  with_tool(() => {
    expect run_command(each(every_command), input: triplet_pickup.replace("1/12", "1/11"))
      == refusal("<stdin>:2:1: pickup's lower number has to divide 645120, as in 1/8 or 1/12")
  })
}

test "silent bars and passages go by a tuplet's pickup" with scenarios {
  input = """
    time: 2/4
    pickup: 2/24
    voices: 2

                        [3]
    |------|--|---|--|---|---|
    |  r1  |  O   |  @   @   |
    |------|------|----------|
    |      |      |          |
    |------|------|----------|
    |      |      |          |
    |------|------|--r1------|
    |      |      |          |
    |------|------|----------|
    """

  stdout = list_of([
    "1 2 1/12 1/2 E5 76 0.167 1.167",
    "1 3 7/12 1/4 E5 76 1.167 1.667",
    "1 3 5/6 1/6 E5 76 1.667 2.000",
  ])

  with_tool(() => {
    expect run_command("notes", input: input) == CommandResult { stdout }
    drawn = run_command("transpose --bars 1-3", input: input).stdout
    expect drawn.contains("\npickup: 2/24\n")
    expect run_command("notes", input: drawn) == CommandResult { stdout }
    expect run_command("notes --bars 2", input: input)
      == CommandResult { stdout: list_of(["1 2 0 1/2 E5 76 0.000 1.000"]) }
  })
}

test "transpose writes a tuplet's pickup again" with scenarios {
  input = """
    time: 2/4
    pickup: 1/6

      [-3-]
    |---------|--------||
    |         |        ||
    |---------|--|-----||
    |   |     |  |     ||
    |---|-----|--|-----||
    |   |     |  O     ||
    |---@-----|--------||
    |         |        ||
    |---------|--------||
    """

  drawn = """
    clef: treble
    key: D major
    time: 2/4
    pickup: 1/6
    tempo: 120

      [-3-]
    |--------|---------||
    |        |         ||
    |--|-----|---------||
    |  |     |         ||
    |--|-----|--O------||
    |  @     |  |      ||
    |--------|--|------||
    |        |  |      ||
    |--------|---------||
    """

  with_tool(() => {
    expect run_command("transpose --by 2", input: input) == CommandResult { stdout: "{drawn}\n" }
  })
}
