# Melodies on Typed Staves

`staves` reads a tune that's typed as sheet music in a text file. It writes a timed list of the
notes, flags bars of the wrong length, and redraws the tune in another key.

Build it with `stet release -o out/staves`. This is examples/duet.txt:

```
title: Little duet
key: G major
time: 3/4
tempo: 90
voices: 2

           |===|===|===|
   |       |   |   |   |      |       |
|--|-------|---|---|---|---|--|-------|----||
|  |       |   |   |   |   |  |       |    ||
|--@-------|---|---|---@~~~|~~O-------|----||
|         #@   |   @       |          @    ||
|--------------@-----------|---------------||
|                          |               ||
|--O---------------@-------|---------------||
|  |               |       |  O.           ||
|--|---------------|-------|--|------------||
   |               |          |
```

```
$ out/staves notes examples/duet.txt
voice	bar	start	length	pitch	midi	start_s	end_s
1	1	0	1/4	D5	74	0.000	0.667
2	1	0	1/2	G4	67	0.000	1.333
1	1	1/4	1/8	C#5	73	0.667	1.000
1	1	3/8	1/8	B4	71	1.000	1.333
1	1	1/2	1/8	C#5	73	1.333	1.667
2	1	1/2	1/4	G4	67	1.333	2.000
1	1	5/8	5/8	D5	74	1.667	3.333
2	2	3/4	3/4	F#4	66	2.000	4.000
1	2	5/4	1/4	C5	72	3.333	4.000
```

The columns are separated by tabs. `start` and `length` are exact fractions of a whole note, and
`start_s` and `end_s` are seconds, to the nearest millisecond.

```
out/staves check examples/joy.txt                # only flag bars of the wrong length
out/staves transpose examples/joy.txt --by -3    # down three semitones
out/staves transpose examples/joy.txt --to Bb    # to a key, by the shorter way
out/staves transpose examples/joy.txt --to Bb --by 8 | out/staves notes
```

With no file, it reads standard input. Every command flags wrong bars on standard error, as in
`tune.txt:5:21: bar 2 lasts 3/4, but should last 1`, still writes its output, and exits with 1. It
exits with 2 if the tune or the command line is refused, and with 3 if output was lost.

## The notation

Settings come first, and each may be left out. A line that begins with `%` is a comment. It may be
above, between or below the staves, but it's refused among a staff's rows, which include the notes
above and below its lines.

| Setting | Values | Default |
|-|-|-|
| `title:` | any text | |
| `clef:` | `treble`, `alto`, `tenor` or `bass` | `treble` |
| `key:` | `Bb`, `D major`, `F# minor`, `F#m` … | `C` |
| `time:` | `3/4`, `6/8` … | `4/4` |
| `pickup:` | the length of a short first bar, such as `1/4` | |
| `tempo:` | quarter notes a minute | `120` |
| `voices:` | `1` or `2` | `1` |

A staff is five lines of `-` from the left margin, with a row for each space between them. Rows above
and below go on in the same way, and their ledger lines are optional. Leave blank lines between
staves: more of them in a row than either staff has among its own rows. Columns only give the
order of the notes, so space them as you like.

| Mark | How to type it |
|-|-|
| Head | `@` or `*` is filled, and `O` or `o` is hollow. Hollow is a whole note, or with a stem a half. Filled with a stem is a quarter. |
| Stem | `\|` straight up or down from the head, of any length |
| Flag | `\` or `/` just right of the stem. Each row that has a flag or a beam halves the note, down to a 64th. |
| Beam | `=` from stem to stem, between them or over their ends. One or two `=` on a single stem are a stub. |
| Dots | `.` or `..` just after the head or rest |
| Accidental | `#`, `b`, `n`, `bb`, and `x` or `##`, just before the head |
| Tie | `~` just after the head and its dots. It may run on to the next note, behind bar lines and stems. |
| Rest | `r1`, `r2`, `r4`, `r8`, `r16`, `r32` or `r64` |
| Bar line | `\|` from the top line to the bottom one. It may be doubled. |

With `voices: 2`, stems up are voice 1, stems down are voice 2, and a head with both is in both. A
whole note takes a `:` where its stem would begin. A rest above the middle line is in voice 1, one
below it is in voice 2, and one on it is in both. [NOTES.md](NOTES.md) has the finer rules.

## What's proved, and what's tested

Proved, for every call that returns:
- A note takes the latest accidental at its staff position in its bar, or else the key's, before ties
  are applied. Keys follow the order of sharps and flats.
- Dots give exact lengths. Each chain of tied notes becomes one sound, whose length is the sum of
  theirs.
- A voice's bar is picked for flagging if its length is wrong, and only then.
- A transposition that isn't refused moves every MIDI number by the same semitones, and leaves
  lengths, rests, ties, beams, bars and voices as they were.

Checked on every run of `transpose`: the drawing is read back, and the program stops with no output
unless it's the transposed tune.

Only tested: finding the marks in the text, sorting them into bars and voices, carrying a tie's
pitch to its second note, each clef's rows, MIDI numbers and note names, a time signature's length,
start times, how transposed notes are spelled, which moves are refused, and all that's printed. The
tests include a separate model on generated tunes, damaged input, and a tune of 4,000 dense bars
through the built program.
