// Bars of the wrong length, and silent bars.
import server/scenarios { CommandResult, run_command }
import /src/main { list_of, with_tool }
import /src/pictures { on_staff }

test "a bar of the wrong length is flagged, and lasts as long as it's written" with scenarios {
  input = on_staff(["r2 ! O"])
  stderr = "<stdin>:1:1: bar 1 lasts 1/2, but should last 1\n"
  stdout = list_of(["1 2 1/2 1 F5 77 1.000 3.000"])
  with_tool(() => {
    expect run_command("check waltz") == CommandResult {}
    expect run_command("check", input: input) == CommandResult { exit_code: 1, stderr }
    expect run_command("notes", input: input) == CommandResult { exit_code: 1, stdout, stderr }
  })
}

test "an empty bar is flagged" with scenarios {
  input = """
    time: 3/4

    |-------|-----|-------||
    |       |     |       ||
    |--O.---|-----|--O.---||
    |  |    |     |  |    ||
    |--|----|-----|--|----||
    |       |     |       ||
    |-------|-----|-------||
    |       |     |       ||
    |-------|-----|-------||
    """

  stderr = "<stdin>:3:9: bar 2 lasts 0, but should last 3/4\n"
  with_tool(() => {
    expect run_command("check", input: input) == CommandResult { exit_code: 1, stderr }
  })
}

// Expects a tune with no flags, which is redrawn with its whole rests and no other kind.
fn expect_kept_silent(input: Str, stdout: Str) {
  expect run_command("notes", input: input) == CommandResult { stdout }
  drawn = run_command("transpose --by 0", input: input).stdout
  expect run_command("notes", input: drawn) == CommandResult { stdout }
  expect drawn.contains("r1") and not ["r1.", "r2", "r4"].any(rest => drawn.contains(rest))
}

test "a lone r1 is a silent bar in 3/4" with scenarios {
  input = """
    time: 3/4

    |---------|---------|---------|
    |         |         |         |
    |---------|---r1----|--|------|
    |  |      |         |  |      |
    |--|------|---------|--|------|
    |  |      |         |  O.     |
    |--O.-----|---------|---------|
    |         |         |         |
    |---------|---------|---------|
    """

  stdout = list_of(["1 1 0 3/4 G4 67 0.000 1.500", "1 3 3/2 3/4 A4 69 3.000 4.500"])
  with_tool(() => expect_kept_silent(input, stdout))
}

test "a lone r1 fills a long bar, but one beside a note doesn't" with scenarios {
  input = """
    time: 3/2

    |---------|------------|---------|
    |         |            |         |
    |---r1----|--r1--------|---------|
    |         |        |   |         |
    |---------|--------|---|---------|
    |         |        |   |  O.     |
    |---------|--------O---|---------|
    |         |            |         |
    |---------|------------|---------|
    """

  stdout = list_of(["1 2 5/2 1/2 G4 67 5.000 6.000", "1 3 3 3/2 A4 69 6.000 9.000"])
  with_tool(() => expect_kept_silent(input, stdout))
}

test "a silent bar may be a pickup, a short last bar, or in one voice" with scenarios {
  input = """
    time: 3/4
    pickup: 1/4
    voices: 2

       |                          |
    |--|-----|--------|--------|--|-----|
    |  |     |        |  r1    |  |     |
    |--@-----|--------|--------|--|-----|
    |        |        |        |  O     |
    |--------|--r1----|--------|--------|
    |        |        |        |        |
    |--------|--------|--O.----|--------|
    |  r1    |        |  |     |  r1    |
    |--------|--------|--|-----|--------|
                         |
    """

  stdout = list_of([
    "1 1 0 1/4 D5 74 0.000 0.500",
    "2 3 1 3/4 G4 67 2.000 3.500",
    "1 4 7/4 1/2 C5 72 3.500 4.500",
  ])
  with_tool(() => expect_kept_silent(input, stdout))
}

test "an r1 that has a dot, or shares its bar, keeps its length" with scenarios {
  input = """
    time: 3/4

    |---------|------------|---------|
    |         |            |         |
    |---r1.---|--r1--------|--|------|
    |         |        |   |  |      |
    |---------|--------|---|--|------|
    |         |        |   |  O.     |
    |---------|--------@---|---------|
    |         |            |         |
    |---------|------------|---------|
    """

  stdout = list_of(["1 2 5/2 1/4 G4 67 5.000 5.500", "1 3 11/4 3/4 A4 69 5.500 7.000"])
  stderr = "<stdin>:3:1: bar 1 lasts 3/2, but should last 3/4\n"
    + "<stdin>:3:11: bar 2 lasts 5/4, but should last 3/4\n"
  with_tool(() => {
    expect run_command("notes", input: input) == CommandResult { exit_code: 1, stdout, stderr }
  })
}
