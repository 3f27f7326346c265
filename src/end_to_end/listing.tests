// The note list of a whole tune, in the clefs other than treble.
import server/scenarios { CommandResult, run_command }
import /src/main { list_of, with_tool }

test "short, dotted and doubly altered notes are listed in the bass clef" with scenarios {
  input = """
    clef: bass
    key: Gm
    time: 2/4

    |-------------------|-------------------||
    |                   |                   ||
    |--------|\\---|\\----|--------|====|-----||
    |  |     |\\   |\\    |  |     |=   |     ||
    |--|-----|\\---|\\----|--|-----|----|-----||
    |  |     |    |     |  |     |  bb@.    ||
    |--@..--n@----@-----|--@----x@----------||
    |                   |                   ||
    |-------------------|-------------------||
    """

  stdout = list_of([
    "1 1 0 7/16 Bb2 46 0.000 0.875",
    "1 1 7/16 1/32 B2 47 0.875 0.938",
    "1 1 15/32 1/32 B2 47 0.938 1.000",
    "1 2 1/2 1/4 Bb2 46 1.000 1.500",
    "1 2 3/4 1/16 B##2 49 1.500 1.625",
    "1 2 13/16 3/16 Cbb3 46 1.625 2.000",
  ])

  with_tool(() => {
    expect run_command("notes", input: input) == CommandResult { stdout }
  })
}

test "a tie goes on to the next staff in the alto clef" with scenarios {
  input = """
    clef: alto
    time: 2/4
    tempo: 60

    |-------------|
    |             |
    |--|-----|----|
    |  |     |    |
    |--@-----|----|
    |       #@~~~~|
    |-------------|
    |             |
    |-------------|

    % The tie goes on to this staff.

    |-----------|--------||
    |           |        ||
    |--|---|----|--------||
    |  |   |    |        ||
    |--|---|----|--------||
    |  @   @    |        ||
    |-----------|--------||
    |           |  |     ||
    |-----------|--|-----||
                   |
                  -O-
    """

  stdout = list_of([
    "1 1 0 1/4 C4 60 0.000 1.000",
    "1 1 1/4 1/2 B#3 60 1.000 3.000",
    "1 2 3/4 1/4 B3 59 3.000 4.000",
    "1 3 1 1/2 D3 50 4.000 6.000",
  ])

  with_tool(() => {
    expect run_command("notes", input: input) == CommandResult { stdout }
  })
}

test "whole notes and a shared head are listed by voice in the tenor clef" with scenarios {
  input = """
    clef: tenor
    voices: 2

    |--:------|---|---------||
    |  O      |   |         ||
    |---------|---O---------||
    |         |   |         ||
    |---------|---|----r2---||
    |         |             ||
    |--O------|-------------||
    |  :      |             ||
    |---------|-------------||
    """

  stdout = list_of([
    "1 1 0 1 D4 62 0.000 2.000",
    "2 1 0 1 F3 53 0.000 2.000",
    "1 2 1 1/2 C4 60 2.000 3.000",
    "2 2 1 1/2 C4 60 2.000 3.000",
  ])

  with_tool(() => {
    expect run_command("notes", input: input) == CommandResult { stdout }
  })
}
