#!/usr/bin/env python3
# Runs very large tunes of four kinds through the built program.
import os
import random
import subprocess
import sys
from fractions import Fraction

BARS = int(sys.argv[1]) if len(sys.argv) > 1 else 4000
TOP, BOTTOM = 19, -11  # Stems end here, in positions up from the bottom line.

# Each beat is its tuplet's number, if any, and a list of (flags, dots). It lasts a quarter.
BEATS = [
    ("", [(0, 0)]),
    ("", [(1, 0), (1, 0)]),
    ("", [(1, 1), (2, 0)]),
    ("", [(2, 0), (1, 0), (2, 0)]),
    ("", [(1, 2), (3, 0)]),
    ("", [(4, 0), (3, 1), (2, 0), (1, 0)]),
    ("3", [(1, 0), (1, 0), (1, 0)]),
    ("5", [(1, 1), (1, 0)]),
    ("7", [(1, 2), (1, 2)]),
    ("9", [(1, 0), (1, 0), (3, 0)]),
    ("6:4", [(0, 1)]),
]


def type_staff(bars, rng):
    """Returns a staff's text, and the number of sounds on it."""
    cells, column, sounds = {}, 3, 0

    def write(position, at, text):
        cells.update({(position, at + offset): symbol for offset, symbol in enumerate(text)})

    for _ in range(bars):
        heads = []
        for tip, toward_head in [(TOP, -1), (BOTTOM, 1)] * 4:
            (number, beat), previous_stem, tied_row = rng.choice(BEATS), None, None
            if number:
                write(tip - toward_head, column, f"[{number:-^{8 * len(beat) - 3}}]")
            for index, (flags, dots) in enumerate(beat):
                if tied_row is None and rng.random() < 0.15:
                    write(4 - 3 * toward_head, column, f"r{4 << flags}{'.' * dots}")
                    column += 8
                    continue

                row, sign = tied_row, ""
                if row is None:
                    row, sign = rng.randint(-5, 13), rng.choice(["", "", "#", "b", "n", "x", "bb"])
                    heads.append((row, tip, column, sign))
                    sounds += 1

                tied_row = row if index + 1 < len(beat) and rng.random() < 0.3 else None
                tie = "" if tied_row is None else "~"
                write(row, column - len(sign), f"{sign}@{'.' * dots}{tie}")
                for level, position in enumerate(range(tip, row, toward_head)):
                    write(position, column, "|=" if level < flags else "|")
                if previous_stem is not None:
                    write(tip, previous_stem + 1, "=" * (column - previous_stem - 1))
                previous_stem, column = column, column + 8

        # The voices aren't lined up within a beat, so on a row that both use and that has an
        # accidental, every note gets its own.
        signed = {row for row, _, _, sign in heads if sign}
        used = {(row, tip) for row, tip, _, _ in heads}
        for row, _, at, sign in heads:
            if not sign and row in signed and {(row, TOP), (row, BOTTOM)} <= used:
                write(row, at - 1, "n")

        for position in range(9):
            write(position, column, "|")
        column += 4

    rows = []
    for position in range(TOP + 1, BOTTOM - 2, -1):
        blank = "-" if position in (0, 2, 4, 6, 8) else " "
        rows.append("".join(cells.get((position, at), blank) for at in range(column)).rstrip())
    return "\n".join(rows), sounds


def run(text, *arguments, exit_code=0):
    """Returns the finished process, with its stdout and stderr."""
    command = [os.environ["PROGRAM"], *arguments]
    done = subprocess.run(command, input=text, capture_output=True, text=True)
    assert done.returncode == exit_code, done.stderr
    return done


def sounds_in(text, semitones, *options):
    rows = [line.split("\t") for line in run(text, "notes", *options).stdout.splitlines()[1:]]
    return [(*row[:4], int(row[5]) + semitones, *row[6:]) for row in rows]


def staff_of(bars):
    """Returns a staff that has each bar's text in the space for C5, and no closing bar line."""
    lines = "".join("|" + "-" * len(bar) for bar in bars)
    spaces = "".join("|" + " " * len(bar) for bar in bars)
    marks = "".join("|" + bar for bar in bars)
    return "\n".join([lines, spaces, lines, marks, lines, spaces, lines, spaces, lines])


def check_passage(duet, whole_moved):
    """Each bar lasts a whole note and holds its own ties, so a passage's rows are only earlier."""
    first, last = BARS // 4, BARS - 1
    expected = [
        (voice, int(bar), Fraction(start) - (first - 1), length, midi)
        for voice, bar, start, length, midi, *_ in whole_moved
        if first <= int(bar) <= last
    ]
    listed = sounds_in(duet, 6, "--bars", f"{first}-{last}")
    drawn = sounds_in(run(duet, "transpose", "--bars", f"{first}-{last}", "--by", "6").stdout, 0)
    for rows, skipped in (listed, 0), (drawn, first - 1):
        found = [(row[0], int(row[1]) + skipped, Fraction(row[2]), *row[3:5]) for row in rows]
        assert found == expected


def check_dense_duet():
    """Half of the bars are on one very wide staff."""
    rng = random.Random(1)
    staves = [type_staff(bars, rng) for bars in [BARS // 2] + [2] * (BARS // 4)]
    duet = "key: Eb\nvoices: 2\n" + ("\n" * 20).join(text for text, _ in staves)

    assert run(duet, "check").stdout == ""
    expected = sounds_in(duet, 6)
    assert len(expected) == sum(sounds for _, sounds in staves)
    assert all(Fraction(sound[2]) // 1 == int(sound[1]) - 1 for sound in expected)
    moved = run(duet, "transpose", "--by", "6").stdout
    assert sounds_in(moved, 0) == expected and moved.count("[") == duet.count("[")
    check_passage(duet, expected)


def check_long_silence():
    """The note after these silent bars is flagged, and starts later than 2^63 ms."""
    count = 10 * BARS
    tune = "time: 1000000000/1\ntempo: 1\n" + staff_of(["r1"] * count + ["O"])
    moved = run(tune, "transpose", "--by", "2", exit_code=1).stdout
    assert moved.count("r1") == count
    for text, pitch in (tune, "C5\t72"), (moved, "D5\t74"):
        whole = run(text, "notes", exit_code=1).stdout
        assert whole.split("\t")[-2] == f"{count * 240 * 10**9}.000"
        alone = run(text, "notes", "--bars", str(count + 1), exit_code=1).stdout
        assert alone.endswith(f"\n1\t{count + 1}\t0\t1\t{pitch}\t0.000\t240.000\n")


def check_bar_of_tuplets():
    """One bar may hold any number of tuplets, and its last note is still on time."""
    count = 7 * BARS
    tune = f"time: {4 * BARS}/1\n {'[7] ' * count}\n" + staff_of([" O  " * count])
    for text in tune, run(tune, "transpose", "--by", "2").stdout:
        assert sounds_in(text, 0)[-1][2:4] == (str(Fraction(4, 7) * (count - 1)), "4/7")


def check_long_tie():
    """One sound may be tied through any number of bars, after the shortest pickup."""
    count = 10 * BARS
    tune = "pickup: 1/645120\n" + staff_of(["r1"] + ["O~"] * (count - 1) + ["O "])
    for command, first, fates in [
        ("notes", 1, ["listed whole"]),
        ("notes", 3, ["left out"] * 2),
        ("transpose", 3, ["cut"] * 2),
    ]:
        done = run(tune, command, "--bars", f"{first}-{count}")
        assert [line.split(" sound is ")[1] for line in done.stderr.splitlines()] == fates
        assert (f"\t1/645120\t{count}\tC5\t" in done.stdout) == (first == 1)


if __name__ == "__main__":
    check_dense_duet()
    check_long_silence()
    check_bar_of_tuplets()
    check_long_tie()
