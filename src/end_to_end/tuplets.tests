// Tuplets, and the brackets that are refused.
import server/scenarios { CommandResult, run_command }
import /src/main { every_command, list_of, refusal, with_tool }
import ./tunes { amazing_grace, whole_f }

test "a triplet's notes last two thirds of their written length" with scenarios {
  stdout = list_of([
    "1 1 0 1/4 D4 62 0.000 0.750",
    "1 2 1/4 1/2 G4 67 0.750 2.250",
    "1 2 3/4 1/12 B4 71 2.250 2.500",
    "1 2 5/6 1/12 A4 69 2.500 2.750",
    "1 2 11/12 1/12 G4 67 2.750 3.000",
    "1 3 1 1/2 B4 71 3.000 4.500",
    "1 3 3/2 1/4 A4 69 4.500 5.250",
  ])

  with_tool(() => {
    expect run_command("notes", input: amazing_grace) == CommandResult { stdout }
  })
}

const tied_tuplets = """
  time: 2/4

    [---3---]   [---------5---------]
  |-------------------------------------|--------||
  |               |===|===|===|===|     |        ||
  |---------------|===|===|===|===|-----|--------||
  |  r8    |      |   |   |   |   |     |  |     ||
  |--------|------|---|---@---|---|-----|--|-----||
  |        |      |   @       @   |     |  |     ||
  |--------@~~~~~~@---------------@~~~~~|~~O-----||
  |                                     |        ||
  |-------------------------------------|--------||
  """

test "ties run into, out of and between tuplets" with scenarios {
  stdout = list_of([
    "1 1 1/12 13/60 G4 67 0.167 0.600",
    "1 1 3/10 1/20 A4 69 0.600 0.700",
    "1 1 7/20 1/20 B4 71 0.700 0.800",
    "1 1 2/5 1/20 A4 69 0.800 0.900",
    "1 1 9/20 11/20 G4 67 0.900 2.000",
  ])

  with_tool(() => {
    expect run_command("notes", input: tied_tuplets) == CommandResult { stdout }
  })
}

const in_six_eight = """
  time: 6/8

  |----------------------------|-------|--------||
  |                            |       |        ||
  |----------------------------|-------|--------||
  |   |===|      |      |      |  r1   |  |     ||
  |---|---|------|------|------|-------|--|-----||
  |   |   @      |      @      |       |  |     ||
  |---@----------@.------------|-------|--O.----||
  |                            |       |        ||
  |----------------------------|-------|--------||
     [  2  ]    [5:3-----]
  """

test "a bracket may be below the staff, and have spaces or a ratio" with scenarios {
  stdout = list_of([
    "1 1 0 3/16 G4 67 0.000 0.375",
    "1 1 3/16 3/16 A4 69 0.375 0.750",
    "1 1 3/8 9/40 G4 67 0.750 1.200",
    "1 1 3/5 3/20 A4 69 1.200 1.500",
    "1 3 3/2 3/4 G4 67 3.000 4.500",
  ])

  with_tool(() => {
    expect run_command("notes", input: in_six_eight) == CommandResult { stdout }
  })
}

const duet_with_tuplets = """
  time: 2/4
  voices: 2

    [-------3-------]
     |       |      |              |
  |--|-------|------|----|---------|----------||
  |  |       |      @    |         |          ||
  |--|-------@-----------|---------@----------||
  |  |                   |                    ||
  |--@-------------------|--r4----------------||
  |  |                   |                    ||
  |--|-----------@-------|-------@------@-----||
  |  |           |       |       |      |     ||
  |--|-----------|-------|-------|------|-----||
                           [------3------]
  """

test "a tuplet in one voice leaves the other alone" with scenarios {
  stdout = list_of([
    "1 1 0 1/6 B4 71 0.000 0.333",
    "2 1 0 1/4 B4 71 0.000 0.500",
    "1 1 1/6 1/6 D5 74 0.333 0.667",
    "2 1 1/4 1/4 G4 67 0.500 1.000",
    "1 1 1/3 1/6 E5 76 0.667 1.000",
    "2 2 2/3 1/6 G4 67 1.333 1.667",
    "1 2 3/4 1/4 D5 74 1.500 2.000",
    "2 2 5/6 1/6 G4 67 1.667 2.000",
  ])

  with_tool(() => {
    expect run_command("notes", input: duet_with_tuplets) == CommandResult { stdout }
  })
}

const wrong_tuplets = """
  time: 2/4

    [--3--]                  [-3-]
  |-----------------------|---------|--------||
  |  |===|===|            |         |        ||
  |--|---|---|-----|------|---------|--------||
  |  |   |   |     |      |   r1    |  |     ||
  |--@---|---|-----|------|---------|--|-----||
  |      @   |     |      |         |  |     ||
  |----------@-----@------|---------|--O-----||
  |                       |         |        ||
  |-----------------------|---------|--------||
  """

test "bars are judged by real lengths, and a covered r1 isn't a silent bar" with scenarios {
  stdout = list_of([
    "1 1 0 1/12 B4 71 0.000 0.167",
    "1 1 1/12 1/12 A4 69 0.167 0.333",
    "1 1 1/6 1/8 G4 67 0.333 0.583",
    "1 1 7/24 1/4 G4 67 0.583 1.083",
    "1 3 29/24 1/2 G4 67 2.417 3.417",
  ])

  stderr = "<stdin>:4:1: bar 1 lasts 13/24, but should last 1/2\n"
    + "<stdin>:4:25: bar 2 lasts 2/3, but should last 1/2\n"
  with_tool(() => {
    expect run_command("notes", input: wrong_tuplets)
      == CommandResult { exit_code: 1, stdout, stderr }
  })
}

test "a tune with tuplets comes back from another key with the same list" with scenarios {
  input = each(amazing_grace, tied_tuplets, in_six_eight, duet_with_tuplets, wrong_tuplets)
  with_tool(() => {
    moved = run_command("transpose --by 12", input: input).stdout
    back = run_command("transpose --by -12", input: moved).stdout
    expect back.count("[") == input.count("[")
    expect run_command("notes", input: back).stdout == run_command("notes", input: input).stdout
  })
}

const over_a_bar_line = """
  time: 2/4

          [-------3-------]
  |-------------------|---------------||
  |                   |               ||
  |--|-----|-----|----|--|------|-----||
  |  |     |     |    |  |      |     ||
  |--@-----|-----|----|--|------|-----||
  |        @     |    |  @      |     ||
  |--------------@----|---------@-----||
  |                   |               ||
  |-------------------|---------------||
  """

const nested_tuplets = """
  time: 2/4

    [-------------3-------------]
  |---------------------------------||
  |                |===|===|        ||
  |--|------|------|---|---|--------||
  |  |      |      |   |   |        ||
  |--@------|------|---|---@--------||
  |         @      |   @            ||
  |----------------@----------------||
  |                                 ||
  |---------------------------------||
                  [----3----]
  """

test "every command refuses tuplets that cross a bar line, or nest" with scenarios {
  command = each(every_command)
  with_tool(() => {
    expect run_command(command, input: over_a_bar_line)
      == refusal("<stdin>:3:9: a bracket can't span a bar line's column")
    expect run_command(command, input: nested_tuplets) == refusal(
      "<stdin>:13:17: two brackets of one voice can't share a column, so tuplets can't nest"
    )
  })
}

test "a bracket over the very start of the top line is refused at its '['" with scenarios {
  with_tool(() => {
    expect run_command(each(every_command), input: "[-3-]{whole_f[5..]}\n")
      == refusal("<stdin>:1:1: a bracket has to be above the top line or below the bottom one")
  })
}
