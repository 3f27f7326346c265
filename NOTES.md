# Notes

## Open questions
SPEC.md gives no notation, so the whole of it is our choice. These choices matter most:
- **Does a stem's direction always choose the voice?** A single melody turns its stems at the middle
  line, and guessing would hide bars of the wrong length. So stems separate voices only in a tune
  that says `voices: 2`.
- **Does an accidental end at the bar line if its note is tied over it?** The tied note keeps its
  pitch, since it's one sound. Later notes in the new bar go back to the key.
- **Does an accidental reach the other voice?** Yes, since SPEC.md gives it to the staff position.
- **Are chords, triplets, repeats, or changes of clef, key or time wanted?** SPEC.md names none of
  them, so they're refused.

## Rules that must always hold
1. A note sounds at the pitch that its row, the clef and the key give it.
2. An accidental holds for its staff position until the bar ends, and changes nothing else.
3. Tied notes become one sound, whose length is the exact sum of theirs.
4. Every bar of the wrong length is flagged, and no other.
5. Transposing moves every pitch by the same number of semitones, and leaves the rhythm unchanged.
6. A staff that the program draws reads back as the tune that it was meant to show.
7. No mark that I typed is silently ignored. If it can't be read, I'm told where it is.
