# Notes

## Open questions
- **Should a pickup's upper number be allowed above a billion?** It keeps that limit, as was asked,
  and that's the one exception to rule 15. It takes a first bar of over 1,550 whole notes to meet
  it, and the refusal then only says that a pickup has to be shorter than a bar.

## Rules that must always hold
1. A note sounds at the pitch that its row, the clef and the key give it.
2. An accidental holds for its staff position until the bar ends, and changes nothing else.
3. Tied notes become one sound, whose length is the exact sum of theirs.
4. Every bar of the wrong length is flagged, and no other.
5. Transposing moves every pitch by the same number of semitones, and leaves the rhythm unchanged.
6. A staff that the program draws reads back as the tune that it was meant to show.
7. No mark that I typed is silently ignored. If it can't be read, I'm told where it is.
8. In a bar that's accepted without a flag, an accidental never changes a note that starts before
   it. It reaches every later note on its row up to the next accidental there, unless that note ends
   a tie.
9. A silent bar's `r1` is never flagged, and never makes another note early or late.
10. Whatever `transpose` draws is accepted, with the same tuplets, starts and lengths.
11. A note or rest that a tuplet's bracket covers lasts exactly M/N of its written length. Only the
    seconds are ever rounded, so later notes never drift, however long the tune is.
12. A note in a passage has the pitch that it has in the whole tune, moved only by the semitones
    that I asked for.
13. Whenever a tie crosses an end of the passage, I'm told, and never otherwise.
14. No setting or note is hidden behind a lone CR.
15. Any length that the notes and rests of a short first bar add up to can be declared as its
    pickup, and that bar then isn't flagged.

## Other rules
- Chords, repeats, and changes of clef, key or time are refused.
- Stems separate voices only under `voices: 2`.
- An accidental reaches both voices. A tie carries it over the bar line for that note alone.
- Ledger lines are optional, and the widest gap divides two staves.
- A blank staff, or an empty stretch at either end of one, isn't a bar.
- A lone CR that hides something is reported before any other fault. White space after one is
  whatever a blank line may hold, which includes Unicode's spaces. A byte order mark has no column.
- The end of a staff ends its last bar, with or without a bar line. A tie may go on to the next
  staff.
- A title is refused if it isn't UTF-8, or has the U+FFFD that stands for a lost character. A
  comment may hold any bytes, apart from a lone CR that hides something.
- A comment among a staff's rows is refused.
- A comment may be indented. Between two staves, comments only choose between gaps that have the
  same number of blank lines, and a comment alone is enough of a gap.
- A tie has to end on the next thing in its voice, on the same row. An accidental there has to agree
  with the first note, and then holds for its bar like any other. How far the `~` runs makes no
  difference, even if it stops at the other voice's head.
- Two voices of the same length are refused if the timing would give a note another pitch than the
  page, even if that length is wrong. Notes that start together are taken from left to right, and a
  head that's in both voices has a start in each. The message points to the head of the leftmost
  such note, and to the upper of two in a column.
- If two voices differ in length, the bar is flagged, and its accidentals go by the page alone.
- A beam joins neighboring notes of one voice and bar, and may pass over rests. If it's drawn over
  a stem's end, it also joins a stem that it touches in the next column.
- A mark that only repeats what's there is accepted, and changes nothing: a needless accidental, a
  second flag or stub on one row of a stem, or a whole note's one colon in a tune that has one
  voice.
- A bracket's row belongs to a staff as a note's does. Its dashes aren't a ledger line, and the `:`
  of its ratio isn't a whole note's.
- A head or rest that's in both voices is judged in each separately, so a bracket may cover it in
  just one. Ties and beams may run into, out of and between tuplets.
- Bars, flags and the timing of a duet's accidentals all go by real starts and lengths.
- A bracket is refused at its `[` if it isn't closed, has anything between its ends but dashes,
  spaces and one valid number or ratio, is on a row from the top line to the bottom one, spans a bar
  line's column, or covers nothing. One that meets another `[` before its `]` isn't closed.
- A bracket that hides all the dashes of a top line, on a staff with no bar line at the margin,
  looks like one above a staff that lacks a line, and the refusal is for that.
- If two brackets of one voice share a column, the message points to the one that begins further
  right, or to the lower if they begin together.
- A `]`, a number or a dash that's outside any bracket is judged by itself, at its own place.
- A bar lasts as long as its longer voice, even if that's wrong, and both voices start it together.
- One voice may be left out of a bar. A bar with nothing between its two bar lines is flagged.
- A pickup's lower number is judged as it's typed, so `11/22` is refused. If it's wrong, even as 0,
  the message says that, whatever else is wrong with the pickup.
- With a pickup, the first bar is bar 1, and the last may be full or short by the pickup. If one
  voice fills it, the other has to as well.
- An `r1` with no dots and no bracket that's the only thing in its voice's bar is a silent bar. It
  lasts the time signature's length, or the pickup's in bar 1. One on the middle line is judged in
  each voice separately. Any other `r1`, and any whole note, lasts as any other value does.
- In a last bar that may be short by the pickup, a silent bar is short if the other voice is short
  by just that much, and is otherwise full.
- A tied sound is listed in the bar where it starts. Sounds that start together are listed by voice.
- A time that's halfway between two milliseconds goes to the even one.
- Pitches have to be in MIDI's range, C-1 to G9, before and after transposing. With `--bars`, only
  the passage has to stay in it, and the message has the whole tune's bar number.
- A tempo or a number of beats is at most a billion, and `--by` is at most 127 either way.
- `--by` chooses a key of at most five flats or six sharps, but keeps the key for whole octaves.
  `--to` goes up if both ways are six semitones. Given together, they have to agree, and neither
  changes major to minor.
- A transposed note that would need a triple sharp or flat takes a neighboring letter.
- Redrawing keeps the settings, the beams and a silent bar's `r1`, but not comments, spacing, double
  bars, needless accidentals or a lone voice's stem directions. Staves wrap between bars at 80
  columns.
- A redrawn bracket has dashes, and its number near the middle, in the short form if there is one.
  Voice 2's are below the staff and all others above, on the nearest row that clears everything in
  their columns. Neighboring tuplets stay separate.
- `--bars` takes digits alone, with no sign or spaces. A range that goes past the end is refused
  once the tune has been read, and as with any refusal, no bars are flagged.
- A drawn passage keeps `pickup:` only if it begins at bar 1. A short last bar is drawn as it stands
  either way, so with no pickup it's flagged when the drawing is read.
- A drawn passage has every note of its bars, at its written length. One that was tied from before
  the passage gets any accidental that it needs, and a tie out of the passage is left off.
- The lines about a passage's ties are written after the output, as flags are, so a run whose output
  is lost has neither.
- Only the first thing that can't be read is reported.
