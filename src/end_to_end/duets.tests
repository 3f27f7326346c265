// Two voices, whose accidentals have to agree on the page and in time.
import server/scenarios { CommandResult, run_command }
import /src/main { every_command, list_of, refusal, with_tool }

// Voice 2's half note is on beat 1, but is typed to the right of the sharp on beat 3.
const sharp_too_early = """
  voices: 2

     |   |   |   |
  |--|---|---|---|------------|
  |  |   |   |   |            |
  |--@---|---|---@------------|
  |      @  #@       O        |
  |------------------|---O----|
  |                  |   |    |
  |------------------|---|----|
  |                      |    |
  |---------------------------|
  """

// Voice 2's sharp is on beat 1, but is typed to the right of the C on beat 2.
const sharp_too_late = """
  voices: 2

             |   |
  |--|---|---|---|------------|
  |  |   |   |   |            |
  |--|---|---@---|------------|
  |  @   @       @  #O        |
  |------------------|---O----|
  |                  |   |    |
  |------------------|---|----|
  |                      |    |
  |---------------------------|
  """

const mistimed =
  "this note's pitch depends on whether accidentals go by the page or by the timing: "
    + "line the voices up, or give the note its own accidental"

test "a duet is refused if the page and the timing give a note different pitches" with scenarios {
  (input, place) = each((sharp_too_early, "7:20"), (sharp_too_late, "7:8"))
  with_tool(() => {
    expect run_command(each(every_command), input: input) == refusal("<stdin>:{place}: {mistimed}")
  })
}

test "voices needn't be lined up if no pitch depends on it" with scenarios {
  stdout = list_of([
    "1 1 0 1/4 D5 74 0.000 0.500",
    "2 1 0 1/2 C5 72 0.000 1.000",
    "1 1 1/4 1/4 C5 72 0.500 1.000",
    "1 1 1/2 1/4 C#5 73 1.000 1.500",
    "2 1 1/2 1/2 B4 71 1.000 2.000",
    "1 1 3/4 1/4 D5 74 1.500 2.000",
  ])

  with_tool(() => {
    expect run_command("notes", input: sharp_too_early.replace("#@       O", "#@      nO"))
      == CommandResult { stdout }
  })
}

test "voices of different lengths are flagged, and their accidentals go by the page"
    with scenarios {
  stdout = list_of([
    "1 1 0 1/4 D5 74 0.000 0.500",
    "2 1 0 1/2 C#5 73 0.000 1.000",
    "1 1 1/4 1/4 C5 72 0.500 1.000",
    "1 1 1/2 1/4 C#5 73 1.000 1.500",
    "2 1 1/2 1/4 B4 71 1.000 1.500",
    "1 1 3/4 1/4 D5 74 1.500 2.000",
  ])

  stderr = "<stdin>:4:1: bar 1, voice 2 lasts 3/4, but should last 1\n"
  with_tool(() => {
    expect run_command("notes", input: sharp_too_early.replace("|---O", "|---@"))
      == CommandResult { exit_code: 1, stdout, stderr }
  })
}

// Voice 2's C starts at 1/4, but is typed to the left of a sharp that really starts at 1/6.
const sharp_in_a_triplet = """
  time: 2/4
  voices: 2

    [---------3---------]
     |           |     |
  |--|-----------|-----|----||
  |  |           |     |    ||
  |--@-----------|-----@----||
  |        @    #@          ||
  |--------|----------------||
  |        |                ||
  |--@-----|----------------||
  |  |                      ||
  |--|----------------------||
  """

test "a duet's accidentals are checked against its real starts and lengths" with scenarios {
  with_tool(() => {
    expect run_command(each(every_command), input: sharp_in_a_triplet)
      == refusal("<stdin>:9:10: {mistimed}")
  })
}
