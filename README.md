# Melodies on Typed Staves

`staves` reads a tune that's typed as sheet music in a text file. It writes a timed list of the
notes, flags bars of the wrong length, and redraws the tune in another key.

Build it with `stet release -o out/staves`. This is examples/duet.txt:

```
title: Little duet
key: G major
time: 3/4
tempo: 90
voices: 2

           |===|===|===|
   |       |   |   |   |      |       |
|--|-------|---|---|---|---|--|-------|----||
|  |       |   |   |   |   |  |       |    ||
|--@-------|---|---|---@~~~|~~O-------|----||
|         #@   |   @       |          @    ||
|--------------@-----------|---------------||
|                          |               ||
|--O---------------@-------|---------------||
|  |               |       |  O.           ||
|--|---------------|-------|--|------------||
   |               |          |
```

```
$ out/staves notes examples/duet.txt
voice	bar	start	length	pitch	midi	start_s	end_s
1	1	0	1/4	D5	74	0.000	0.667
2	1	0	1/2	G4	67	0.000	1.333
1	1	1/4	1/8	C#5	73	0.667	1.000
1	1	3/8	1/8	B4	71	1.000	1.333
1	1	1/2	1/8	C#5	73	1.333	1.667
2	1	1/2	1/4	G4	67	1.333	2.000
1	1	5/8	5/8	D5	74	1.667	3.333
2	2	3/4	3/4	F#4	66	2.000	4.000
1	2	5/4	1/4	C5	72	3.333	4.000
```

The columns are separated by tabs. `start` and `length` are exact fractions of a whole note, and
`start_s` and `end_s` are seconds, to the nearest millisecond.

```
out/staves check examples/joy.txt                # only flag bars of the wrong length
out/staves transpose examples/joy.txt --by -3    # down three semitones
out/staves transpose examples/joy.txt --to Bb    # to a key, by the shorter way
out/staves transpose examples/joy.txt --to Bb --by 8 | out/staves notes
```

With no file, it reads standard input. Every command flags wrong bars on standard error, as in
`tune.txt:5:21: bar 2 lasts 3/4, but should last 1`, still writes its output, and exits with 1. It
exits with 2 if the tune or the command line is refused, and with 3 if output was lost.

## Just some of the bars

`notes` and `transpose` take `--bars A-B`, for bars A to B, or `--bars A` for one bar. Bars are
numbered as in the note list, and times count from the beginning of bar A:

```
$ out/staves notes examples/grace.txt --bars 3
voice	bar	start	length	pitch	midi	start_s	end_s
1	3	0	1/2	B4	71	0.000	1.500
1	3	1/2	1/4	A4	69	1.500	2.250
```

```
out/staves transpose examples/joy.txt --bars 3-4           # draw them as a tune of their own
out/staves transpose examples/joy.txt --bars 3-4 --by -2   # and move them down a tone
```

The whole tune is still read, so its refusals and wrong bars are reported wherever they are. A range
that goes past the end is refused. The drawing keeps `pickup:` only if A is 1.

If a tie crosses an end of the passage, `notes` lists its sound whole if it starts in the passage,
and otherwise leaves it out, even if it crosses both ends. `transpose` draws just the notes that are
inside, at the same pitch, and so cuts the sound. Both say so on standard error, which doesn't
change the exit code. There's a line for each voice at the start, then for each at the end, before
any flags:

```
$ out/staves notes examples/duet.txt --bars 2 > list
examples/duet.txt:9:28: bar 2, voice 1 has a tie into the passage: its sound is left out
```

## The notation

Settings come first, and each may be left out. A line that begins with `%` is a comment. It may be
above, between or below the staves, but it's refused among a staff's rows, which include the notes
above and below its lines.

A line ends with LF or CR LF, and never with a lone CR. One that has anything but white space after
it on its line is refused, even in a title or a comment.

| Setting | Values | Default |
|-|-|-|
| `title:` | any text, in UTF-8 | |
| `clef:` | `treble`, `alto`, `tenor` or `bass` | `treble` |
| `key:` | `Bb`, `D major`, `F# minor`, `F#m` … | `C` |
| `time:` | `3/4`, `6/8` … | `4/4` |
| `pickup:` | the length of a short first bar, such as `1/4` or `1/12` | |
| `tempo:` | quarter notes a minute | `120` |
| `voices:` | `1` or `2` | `1` |

A pickup is any fraction above 0 that's shorter than a bar. Its upper number is at most a billion,
and its lower number has to divide 645120, so that every tuplet fits. `transpose` writes the same
two numbers again. The lower number of `time:` is 1, 2, 4, 8, 16, 32 or 64.

A staff is five lines of `-` from the left margin, with a row for each space between them. Rows
above and below go on in the same way, and their ledger lines are optional. Leave blank lines
between staves: more of them in a row than either staff has among its own rows. The widest gap
divides two staves, so a note that's nearer to the next staff is read on that one. Columns only give
the order of the notes, so space them as you like. An indented staff isn't a staff: its lines are
read as ledger lines, and its notes as those of a neighboring staff.

| Mark | How to type it |
|-|-|
| Head | `@` or `*` is filled, and `O` or `o` is hollow. Hollow is a whole note, or with a stem a half. Filled with a stem is a quarter. |
| Stem | `\|` straight up or down from the head, of any length |
| Flag | `\` or `/` just right of the stem. Each row that has a flag or a beam halves the note, down to a 64th. |
| Beam | `=` from stem to stem, between them or over their ends. One or two `=` on a single stem are a stub. |
| Dots | `.` or `..` just after the head or rest |
| Accidental | `#`, `b`, `n`, `bb`, and `x` or `##`, just before the head |
| Tie | `~` just after the head and its dots. It may run on to the next note, behind bar lines and stems. |
| Rest | `r1`, `r2`, `r4`, `r8`, `r16`, `r32` or `r64` |
| Silent bar | `r1` alone in its voice's bar and in no tuplet, in any time. It lasts what that bar should. |
| Tuplet | A bracket such as `[---3---]`, `[  5  ]` or `[-5:3-]`, on any row above the top line or below the bottom one |
| Bar line | `\|` from the top line to the bottom one. It may be doubled. |

With `voices: 2`, stems up are voice 1, stems down are voice 2, and a head with both is in both. A
whole note takes a `:` where its stem would begin. A rest above the middle line is in voice 1, one
below it is in voice 2, and one on it is in both.

A `~` just after a head always ties that head. So stop a tie at the other voice's head, and don't
type it on beyond, or that voice is tied too.

An accidental holds for the notes to its right in both voices. If the two have the same length in a
bar, and taking their notes in order of time would give one another pitch, the tune is refused. Line
the voices up, or give that note its own accidental.

### Triplets and other tuplets

In examples/grace.txt, each of the three eighths lasts `1/12`:

```
title: Amazing Grace
key: G
time: 3/4
pickup: 1/4
tempo: 80

                   [---3---]
|-------|------------------------|---------------||
|       |          |===|===|     |               ||
|-------|----------|---|---|-----|--|-------|----||
|       |  |       |   |   |     |  |       |    ||
|-------|--|-------@---|---|-----|--O-------|----||
|       |  |           @   |     |          @    ||
|--|----|--O---------------@-----|---------------||
|  |    |                        |               ||
|--|----|------------------------|---------------||
   @
```

A bracket covers each note and rest of its voice whose head or `r` is in the columns from `[` to
`]`. `N:M` means N in the time of M, so each of them lasts M/N of its written length. They may be
any mix of values, and there needn't be N of them. N and M are different digits from 2 to 9, and a
number alone is short for 2:3, 3:2, 4:3, 5:4, 6:4, 7:4, 8:6 or 9:8.

With `voices: 2`, a bracket above the staff is voice 1's, and one below is voice 2's. Tuplets can't
nest or cross a bar line, but ties and beams may run into and out of them.

[NOTES.md](NOTES.md) has the finer rules.

## What's proved, and what's tested

The proofs begin once the notes, rests, brackets and bar lines have been found on a staff. They end
before a row of the list is written out, or a staff is drawn. They don't rule out a crash.

**Proved, of reading:**
- On a staff that isn't refused, each note and rest goes into one bar, the one between its bar
  lines. In a bar, each voice gets just its own, in order and with their lengths and tuplets, and
  none is left out.
- A bracket's tuplet has just the notes and rests of its voice that are in its columns. A bracket
  that's correctly typed is refused if it covers nothing, spans a bar line, or shares a column with
  another of its voice, and only then.
- The clefs put G4, F3 and middle C on their lines, and each row is the next white key. MIDI numbers
  count the piano's keys from middle C, which is 60. A key's sharps or flats come in the usual
  order.
- A note takes the nearest accidental to its left on its row in its bar, or else the key's, unless
  it ends a tie. Then it has the pitch of the note that it's tied to. No tie is left open.
- If two voices' notes and rests add up to the same length in a bar that's accepted, no note would
  have another pitch if the accidentals went by the timing and not by the page. A bar is only
  refused for its timing if one would.

**Proved, of a tune that has been read:**
- Dots, time signatures and pickups give exact lengths. A note or rest in a tuplet of N:M lasts
  exactly M/N of its written length, and everything below goes by those real lengths.
- Each chain of tied notes becomes one sound, whose length is the sum of theirs, and each other note
  is a sound by itself. The whole tune's list has one row for each sound and no others, in order of
  their starts.
- A sound has the voice, bar and pitch of its first note. It starts just when the earlier bars, and
  its voice's earlier notes and rests in that bar, have ended. No voice has two sounds at once.
- A time is rounded to the nearest millisecond.
- A bar is flagged if a voice has the wrong length there, or if the two voices differ in length, and
  only then. A voice that's left out of a bar isn't flagged, as long as the other is there.
- A silent bar's `r1` lasts what its bar should, and is never flagged. A bar with no flag moves the
  later notes on by just the time signature's length, or the pickup's.
- Transposing moves every note, and the key, by the same number of semitones. It leaves lengths,
  rests, ties, beams, tuplets, bars and voices as they were. It's refused if a note would leave
  MIDI's range, or if the move can't lead to the key that was asked for, and only then.

**Proved, of `--bars`, once the whole tune has been read:**
- `notes` lists just the sounds that start in those bars, in the same order. So it leaves out a note
  that's tied in from an earlier bar. Only the starts change: they count from the beginning of bar
  A, and none is negative.
- `transpose` keeps just those bars. It drops only a tie that crosses either end, and the pickup
  unless A is 1. No tie is left open, and each bar starts as long after bar A as it did.
- Each note that `transpose` keeps has the pitch that it has in the whole tune, moved by just the
  semitones that were asked for.
- Each tie that crosses an end of the passage is found once, and no other: the start's first, and
  each end's in order of voice. If none is found, the last bar loses no tie.
- Both refuse a range that goes past the end. `transpose` also refuses a move as it does for a whole
  tune, but only those bars have to stay in MIDI's range. Neither refuses anything else.

**Checked on every run:** a character of a staff that wasn't read as part of a mark is refused,
unless it's a space or a dash. `transpose` reads its drawing back, as `notes` would, and stops with
no output unless it's the transposed tune, with the same tuplets.

**Only tested:**
- Refusing a lone CR, reading the settings, and how many sharps or flats a key's name stands for, in
  `key:` or `--to`.
- Finding the staves and their bar lines, each mark's row, length, direction, accidental, tie and
  beams, and each bracket's ends, side and ratio. So it's only tested that no mark is ignored, that
  a valid text is accepted, and that a refusal names the right place.
- That every bar of every staff reaches the tune, with its brackets and under the tune's clef and
  key, and that an empty bar is kept.
- Writing a sound as a row of the list: which value goes in each column, including its end time, and
  how note names, fractions and seconds are written.
- How transposed notes and keys are spelled, where brackets are drawn, and that every tune can be
  drawn.
- The command line, including the text after `--bars`. Printing the output, each flag and each line
  about a tie, the words and bar numbers of messages, and exit codes. That includes whether a tied
  sound is said to be left out, listed whole or cut.

The tests have two models that share no code with the program. A typist (src/typist.tests) types
random tunes in every clef and key, and says exactly what should be printed for them and their
passages. A plain second reader (src/plain_reader.tests) has to agree with the program on typed,
drawn and damaged tunes, and on each mark added to each cell of one tune. Both follow this page, so
they can't show that the notation itself is what's wanted. A tune of 4,000 dense bars also goes
through the built program, and so do one of 40,000 silent bars, one sound that's tied through as
many, and a single bar of 28,000 tuplets.
