# Reviews

## 2027-01-09, after `--bars` was added

**No bug found.**

Tried, on the built program:
- 8,000 random tunes against a model written for this review. They had every clef and key, crossing
  voices, ties, beams, tuplets, pickups, and silent, empty and wrong bars. Each was listed and
  transposed, both whole and as a passage, and every answer agreed. Damaged copies of the drawings
  never made it panic.
- Both ends of MIDI's range in each clef, odd and repeated options, odd titles, a byte order mark,
  CR LF, a tune typed twice or inside comments, and a full or closed output.
- The three examples cut short at every byte. Each was refused, or gave the whole tune's list.
- 100,000 wrong bars, tied bars, beamed notes, rests under one beam and rows of one stem, and
  millions of blank lines. None took more than a second.

### For the owner to decide
README.md or NOTES.md allows each of these, but they could surprise a user.

1. **`notes --bars` leaves out a note that's tied into the passage, with no warning.** This is the
   open question in NOTES.md. `notes examples/duet.txt --bars 2` has no row for the D5 that sounds
   for the first half note of that bar, though `transpose --bars 2` draws it. A bar that only holds
   a tied note lists nothing, and exits with 0. And `--bars 1` lists that D5 as ending at 3.333 s,
   though the bar ends at 2.000 s. Should the list cut ties, as the drawing does?
2. **A note that's nearer to another staff is read on that one, and in a duet that can go
   unflagged.** Here the upper whole note is meant as C6, in bar 2. It's listed as B3, in bar 1, with
   exit code 0, since a voice may be left out of a bar. With one voice, the bars' lengths gave it
   away. Should a note with no ledger lines be refused when blank rows part it from both staves?

   ```
   voices: 2
   |---------|
   |         |
   |---------|
   |         |
   |---------|
   |  O      |
   |--:------|
   |         |
   |---------|

         :
         O



   |---------|
   |         |
   |---------|
   |         |
   |---------|
   |  O      |
   |--:------|
   |         |
   |---------|
   ```
3. **A staff with no bar lines that's indented by a space is read as ledger lines of its
   neighbor.** Of two such staves, each with a whole A4 and with a blank line between them, I
   indented the second. Its note was listed as E3, in bar 1. The only warning was "bar 1 lasts 2, but
   should last 1", which doesn't point to the cause. Should five long indented lines be refused?
