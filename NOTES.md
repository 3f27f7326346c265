# Notes

## Rules that must always hold
1. **Pitch.** A note sounds at the pitch that its row, the clef and the key give it.
2. **Accidentals.** An accidental holds for its staff position until the bar ends, and changes
   nothing else. In a bar that's accepted without a flag, it never changes a note that starts before
   it, and reaches every later note on its row up to the next accidental there, unless that note
   ends a tie.
3. **Lengths.** Tied notes become one sound, whose length is the exact sum of theirs. A note or rest
   that a tuplet's bracket covers lasts exactly M/N of its written length. Only the seconds are ever
   rounded, so later notes never drift, however long the tune is.
4. **Flags.** Every bar of the wrong length is flagged, and no other. A silent bar's `r1` is never
   flagged, and never makes another note early or late.
5. **Pickups.** Any length that the notes and rests of a short first bar add up to can be declared
   as its pickup, as long as its upper number is at most a billion. That bar then isn't flagged.
6. **Transposing.** Every pitch moves by the same number of semitones, and the rhythm is unchanged.
7. **Drawing.** Whatever `transpose` draws is accepted, and reads back as the tune that it was meant
   to show, with the same tuplets, starts and lengths.
8. **Passages.** A note in a passage has the pitch that it has in the whole tune, moved only by the
   semitones that I asked for. Whenever a tie crosses an end of the passage, I'm told, and never
   otherwise.
9. **Nothing is ignored.** No mark that I typed is silently ignored, and no setting or note is
   hidden behind a lone CR. If something can't be read, I'm told where it is.

## Other rules
These are the ones that neither SPEC.md nor README.md gives.

### Text and settings
- Only the first thing that can't be read is reported, and a lone CR that hides something comes
  before any other fault. White space after a CR is whatever a blank line may hold, which includes
  Unicode's spaces. A byte order mark has no column.
- A title is refused if it has the U+FFFD that stands for a lost character. A comment needn't be
  UTF-8.
- A comment may be indented. Between two staves, comments only choose between gaps that have the
  same number of blank lines, and a comment alone is enough of a gap.
- A tempo or a number of beats is at most a billion.
- A pickup's lower number is judged as it's typed, so `11/22` is refused. If it's wrong, even as 0,
  the message says that, whatever else is wrong with the pickup.

### Marks
- Chords, repeats, and changes of clef, key or time are refused.
- A tie has to end on the next thing in its voice, on the same row, which may be on the next staff.
  How far the `~` runs makes no difference. It carries an accidental over a bar line for that note
  alone. An accidental on the second note has to agree with the first, and then holds for its bar
  like any other.
- A beam joins neighboring notes of one voice and bar, and may pass over rests. If it's drawn over
  a stem's end, it also joins a stem that it touches in the next column.
- A mark that only repeats what's there is accepted, and changes nothing: a needless accidental, a
  second flag or stub on one row of a stem, or a whole note's one colon in a tune that has one
  voice.

### Brackets
- A bracket's row belongs to a staff as a note's does. Its dashes aren't a ledger line, and the `:`
  of its ratio isn't a whole note's. A `]`, a number or a dash that's outside any bracket is judged
  by itself, at its own place.
- A bracket is refused at its `[`. It has to be closed before any other `[`, and may hold only
  dashes, spaces and one number or ratio. If two brackets of one voice share a column, the one
  that's refused begins further right, or is the lower if they begin together.
- A bracket that hides all the dashes of a top line, on a staff with no bar line at the margin,
  looks like one above a staff that lacks a line, and the refusal is for that.

### Two voices
- A head or rest that's in both voices is judged in each separately. So it has a start in each, a
  bracket may cover it in just one, and an `r1` may be a silent bar in just one.
- Accidentals are checked against the timing whenever the voices' real lengths are equal, even if
  they're wrong. Notes that start together are taken from left to right. The message points to the
  head of the leftmost note that's in doubt, and to the upper of two in a column. If the lengths
  differ, accidentals go by the page alone.

### Bars and times
- The end of a staff ends its last bar, with or without a bar line. A blank staff, or an empty
  stretch at either end of one, isn't a bar. An empty stretch between two bar lines is, and is
  flagged.
- A bar lasts as long as its longer voice, even if that's wrong, and both voices start it together.
- With a pickup, the first bar is bar 1, and the last may be full or short by the pickup. If one
  voice fills it, the other has to as well. A silent voice there is short if the other is short by
  just that much, and is otherwise full.
- An `r1` that has a dot isn't a silent bar, and nor is a whole note.
- Sounds that start together are listed by voice. A time that's halfway between two milliseconds
  goes to the even one.

### Transposing and passages
- Pitches have to be in MIDI's range, C-1 to G9, before transposing as well as after. The message
  about a passage that leaves it has the whole tune's bar number.
- `--by` is at most 127 either way. It chooses a key of at most five flats or six sharps, but keeps
  the key for whole octaves. `--to` goes up if both ways are six semitones. Given together, they
  have to agree, and neither changes major to minor.
- A transposed note that would need a triple sharp or flat takes a neighboring letter.
- Redrawing keeps the settings, the beams and a silent bar's `r1`, but not comments, spacing, double
  bars, needless accidentals or a lone voice's stem directions. Staves wrap between bars at 80
  columns.
- A redrawn bracket has dashes, and its number near the middle, in the short form if there is one.
  Voice 2's are below the staff and all others above, on the nearest row that clears everything in
  their columns. Neighboring tuplets stay separate.
- `--bars` takes digits alone, with no sign or spaces. A range that goes past the end is only
  refused once the tune has been read.
- A drawn passage has every note of its bars at its written length, and one that was tied from
  before gets any accidental that it needs. A short last bar is drawn as it stands, so if the pickup
  was left behind, that bar is flagged when the drawing is read.
- Flags and the lines about ties are written after the output. A run that's refused, or whose output
  is lost, has neither.
