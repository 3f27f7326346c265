# Melodies on Typed Staves

`staves` is a command for developers of music software who want test tunes that look like sheet
music inside a text file. You type the notes on five lines of dashes. It works out their pitches
and lengths, writes them as a timed list, and flags any bar of the wrong length. It can also redraw
the tune in another key.

## A first run

Build the program from this folder:

```
stet release -o out/staves
```

The file examples/duet.txt holds this tune, and the `notes` command lists what it sounds like:

```
title: Little duet
key: G major
time: 3/4
tempo: 90
voices: 2

           |===|===|===|
   |       |   |   |   |      |       |
|--|-------|---|---|---|---|--|-------|----||
|  |       |   |   |   |   |  |       |    ||
|--@-------|---|---|---@~~~|~~O-------|----||
|         #@   |   @       |          @    ||
|--------------@-----------|---------------||
|                          |               ||
|--O---------------@-------|---------------||
|  |               |       |  O.           ||
|--|---------------|-------|--|------------||
   |               |          |
```

```
$ out/staves notes examples/duet.txt
voice	bar	start	length	pitch	midi	start_s	end_s
1	1	0	1/4	D5	74	0.000	0.667
2	1	0	1/2	G4	67	0.000	1.333
1	1	1/4	1/8	C#5	73	0.667	1.000
1	1	3/8	1/8	B4	71	1.000	1.333
1	1	1/2	1/8	C#5	73	1.333	1.667
2	1	1/2	1/4	G4	67	1.333	2.000
1	1	5/8	5/8	D5	74	1.667	3.333
2	2	3/4	3/4	F#4	66	2.000	4.000
1	2	5/4	1/4	C5	72	3.333	4.000
```

Each row is one sound, so tied notes share a row, in the bar where they start. The columns are
separated by tabs. `start` and `length` are exact fractions of a whole note, and `start_s` and
`end_s` are seconds, to the nearest millisecond.

## Typing a tune

A tune is a few settings, and then one or more staves. [NOTES.md](NOTES.md) has the finer rules.

### Notes and rests

A staff is five lines of `-` from the left margin, with a row for each space between them. A note's
row gives its pitch, and its head and stem give its length. Rows above and below the staff go on in
the same way, and their ledger lines are optional. Columns only give the order of the notes, so
space them as you like.

| Mark | How to type it |
|-|-|
| Head | `@` or `*` is filled, and `O` or `o` is hollow. Hollow is a whole note, or with a stem a half. Filled with a stem is a quarter. |
| Stem | `\|` straight up or down from the head, of any length |
| Flag | `\` or `/` just right of the stem. Each row that has a flag or a beam halves the note, down to a 64th. |
| Beam | `=` from stem to stem, between them or over their ends. One or two `=` on a single stem are a stub. |
| Dots | `.` or `..` just after the head or rest |
| Accidental | `#`, `b`, `n`, `bb`, and `x` or `##`, just before the head |
| Tie | `~` just after the head and its dots. It may run on to the next note, behind bar lines and stems. |
| Rest | `r1`, `r2`, `r4`, `r8`, `r16`, `r32` or `r64` |
| Silent bar | `r1` alone in its voice's bar and in no tuplet, in any time. It lasts what that bar should. |
| Tuplet | A bracket such as `[---3---]`, `[  5  ]` or `[-5:3-]`, on any row above the top line or below the bottom one |
| Bar line | `\|` from the top line to the bottom one. It may be doubled. |

### Settings

Each setting is a line above the first staff, and may be left out.

| Setting | Values | Default |
|-|-|-|
| `title:` | any text, in UTF-8 | |
| `clef:` | `treble`, `alto`, `tenor` or `bass` | `treble` |
| `key:` | `Bb`, `D major`, `F# minor`, `F#m` … | `C` |
| `time:` | `3/4`, `6/8` … | `4/4` |
| `pickup:` | the length of a short first bar, such as `1/4` or `1/12` | |
| `tempo:` | quarter notes a minute | `120` |
| `voices:` | `1` or `2` | `1` |

The lower number of `time:` is 1, 2, 4, 8, 16, 32 or 64. A pickup is any fraction above 0 that's
shorter than a bar. Its upper number is at most a billion, and its lower number has to divide
645120, so that every tuplet fits. `transpose` writes the same two numbers again.

### Several staves, and comments

Leave blank lines between staves: more of them in a row than either staff has among its own rows.
The widest gap divides two staves, so a note that's nearer to the next staff is read on that one. An
indented staff isn't a staff: its lines are read as ledger lines, and its notes as those of a
neighboring staff.

A line that begins with `%` is a comment. It may be above, between or below the staves, but it's
refused among a staff's rows, which include the notes above and below its lines.

A line ends with LF or CR LF, and never with a lone CR. One that has anything but white space after
it on its line is refused, even in a title or a comment.

### Two voices

Stems only separate voices under `voices: 2`. Then stems up are voice 1, stems down are voice 2, and
a head with both is in both. A whole note takes a `:` where its stem would begin. A rest above the
middle line is in voice 1, one below it is in voice 2, and one on it is in both. One voice may be
left out of a bar.

A `~` just after a head always ties that head. So stop a tie at the other voice's head, and don't
type it on beyond, or that voice is tied too.

An accidental holds for the notes to its right in both voices. If the two have the same length in a
bar, and taking their notes in order of time would give one another pitch, the tune is refused. Line
the voices up, or give that note its own accidental.

### Triplets and other tuplets

In examples/grace.txt, each of the three eighths lasts `1/12`:

```
title: Amazing Grace
key: G
time: 3/4
pickup: 1/4
tempo: 80

                   [---3---]
|-------|------------------------|---------------||
|       |          |===|===|     |               ||
|-------|----------|---|---|-----|--|-------|----||
|       |  |       |   |   |     |  |       |    ||
|-------|--|-------@---|---|-----|--O-------|----||
|       |  |           @   |     |          @    ||
|--|----|--O---------------@-----|---------------||
|  |    |                        |               ||
|--|----|------------------------|---------------||
   @
```

A bracket covers each note and rest of its voice whose head or `r` is in the columns from `[` to
`]`, and has to cover at least one. `N:M` means N in the time of M, so each of them lasts M/N of its
written length, and bars are measured by those real lengths. They may be any mix of values, and
there needn't be N of them. N and M are different digits from 2 to 9, and a number alone is short
for 2:3, 3:2, 4:3, 5:4, 6:4, 7:4, 8:6 or 9:8.

With `voices: 2`, a bracket above the staff is voice 1's, and one below is voice 2's. Tuplets can't
nest, and a bracket can't span a bar line's column. Ties and beams may run into, out of and between
tuplets.

## The commands

```
out/staves notes examples/joy.txt                # list the notes
out/staves check examples/joy.txt                # only flag bars of the wrong length
out/staves transpose examples/joy.txt --by -3    # redraw it three semitones down
out/staves transpose examples/joy.txt --to Bb    # redraw it in a key, by the shorter way
out/staves transpose examples/joy.txt --to Bb --by 8 | out/staves notes
```

With no file, a command reads standard input. Every command flags wrong bars on standard error, as
in `tune.txt:5:21: bar 2 lasts 3/4, but should last 1`, still writes its output, and exits with 1.
It exits with 2 if the tune or the command line is refused, and with 3 if output was lost.

### Just some of the bars

`notes` and `transpose` take `--bars A-B`, for the passage from bar A to bar B, or `--bars A` for
one bar. Bars are numbered as in the note list, and times count from the beginning of bar A:

```
$ out/staves notes examples/grace.txt --bars 3
voice	bar	start	length	pitch	midi	start_s	end_s
1	3	0	1/2	B4	71	0.000	1.500
1	3	1/2	1/4	A4	69	1.500	2.250
```

```
out/staves transpose examples/joy.txt --bars 3-4           # draw them as a tune of their own
out/staves transpose examples/joy.txt --bars 3-4 --by -2   # and move them down a tone
```

The whole tune is still read, so its refusals and wrong bars are reported wherever they are. A range
that goes past the end is refused. The drawing keeps `pickup:` only if A is 1.

If a tie crosses an end of the passage, `notes` lists its sound whole if it starts in the passage,
and otherwise leaves it out, even if it crosses both ends. `transpose` draws just the notes that are
inside, at the same pitch, and so cuts the sound. Both say so on standard error, which doesn't
change the exit code. There's a line for each voice at the start, then for each at the end, before
any flags:

```
$ out/staves notes examples/duet.txt --bars 2 > list
examples/duet.txt:9:28: bar 2, voice 1 has a tie into the passage: its sound is left out
```

## What's proved, and what's only tested

In short, the rules below about pitch and time are proved, and reading and writing the text is only
tested. The proofs begin once the notes, rests, brackets and bar lines have been found on a staff.
They end before a row of the list is written or a staff is drawn, and they don't rule out a crash.

### Proved

- **Bars and voices.** On a staff that's accepted, each note and rest goes into the bar between its
  bar lines. Each voice there gets just its own, in order, and none is left out.
- **Pitch.** A note has the letter and octave that its row and the clef give it, and the right MIDI
  number. It takes the nearest accidental to its left on its row in its bar, or else the key's,
  unless a tie brings it a pitch. Two voices of equal length are refused for their timing just when
  that would give a note another pitch than the page does.
- **Lengths.** Dots, tuplets, time signatures and pickups give exact lengths. A tuplet has just the
  notes and rests that its bracket covers. A correctly typed bracket is refused just when it covers
  nothing, spans a bar line, or shares a column with another of its voice.
- **Sounds.** No tie is left open, and tied notes become one sound whose length is the sum of
  theirs. A sound starts just when the earlier bars, and what comes before it in its voice and bar,
  have ended. The list has one row for each sound, in order of their starts, and a time is rounded
  to the nearest millisecond.
- **Flags.** A bar is flagged just when it's empty, one of its voices has the wrong length, or they
  differ in length. A voice that's left out doesn't count. A silent bar's `r1` is never flagged, and
  a bar with no flag makes no later note early or late.
- **Transposing.** Every note, and the key, moves by the same number of semitones, and the rhythm
  stays as it was. A move is refused just when a note would leave MIDI's range, or it can't lead to
  the key that was asked for.
- **Passages.** `notes` lists just the sounds that start in the passage, timed from its beginning.
  `transpose` keeps just its bars, and each note has its pitch from the whole tune, moved only as
  far as was asked. Each tie that crosses an end is found once, and no other. A passage that goes
  past the end is refused, and only its own bars have to stay in MIDI's range when it's moved.

### Checked on every run

A character of a staff that wasn't read as part of a mark is refused, unless it's a space or a dash.
`transpose` reads its drawing back, as `notes` would, and stops with no output unless it shows the
transposed tune.

### Only tested

- **Reading the text.** This covers line ends, settings and the names of keys, finding the staves
  and each mark on them, and that every bar reaches the tune with its brackets, clef and key. So
  it's only tested that a valid text is accepted, that no mark is ignored, and that a refusal names
  the right place.
- **Writing the output.** This covers what goes in each column of the list and how it's written, how
  transposed notes and keys are spelled, the layout of a drawing, and that every tune can be drawn.
- **The command itself.** This covers its options and exit codes, and that the output, each flag and
  each line about a tie is printed, with the right words and bar number.

The tests compare the program with three models that share no code with it:

- A typist (src/typist.tests) types random tunes in every clef and key, and says exactly what should
  be printed for them and their passages.
- A plain second reader (src/plain_reader.tests) has to agree with the program on typed, drawn and
  damaged tunes.
- A small model (in src/sounds.tests) types duets one note at a time, and keeps what they should
  sound like.

The models follow the same description as the program, so they can't show that the notation itself
is what's wanted. A script (test/large.py) also runs four very large tunes through the built
program.
