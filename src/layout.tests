import ./pictures { on_staff }
import ./reader { read_tune }

fn glyphs_in(text: Str) -> List<Glyph> {
  tune = read_tune(text)
  var open_ties = List.filled(tune.settings.voices, false)
  tune.bars.flat_map(bar => lay_out(bar, tune.settings, edit open_ties).glyphs)
}

fn symbols_in(text: Str) -> Text {
  glyphs_in(text).map(glyph => glyph.sign + glyph.symbol()).join(" ")
}

test "an accidental is only drawn where the pitch changes" {
  expect symbols_in("key: G\n{on_staff(["#O nO. nO r8 ##O ! nO"])}") == "O nO. O r8 xO nO"
}

test "the end of a tie has no accidental, and the next note on its row has one" {
  expect symbols_in(on_staff(["#O~ ! #O #O"])) == "#O~ O #O"
  expect symbols_in(on_staff(["#O~ ! O O"])) == "#O~ O nO"
}

test "voices share a column unless they meet or cross" {
  staff = on_staff(["|  |  r4  ", "@  |", "@  @     @", "|  |     |"])
  expect glyphs_in("voices: 2\n{staff}").map(glyph => (glyph.cell.column, glyph.cell.position))
    == [(3, 7), (3, 6), (9, 6), (12, 6), (18, 8), (18, 6)]
}

test "two voices are laid out in order of their real starts" {
  staff = on_staff(["|  |  |      ", "@  @  @", "", "         @  @", "         |  |"])
  expect glyphs_in("voices: 2\n  [--3--]\n{staff}").map(glyph => (glyph.voice, glyph.cell.column))
    == [(0, 3), (1, 3), (0, 8), (1, 12), (0, 16)]
}
