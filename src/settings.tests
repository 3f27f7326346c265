fn problem_in(text: Str) -> Text {
  _ = read_settings(text.lines()) catch problem { return problem.describe() }
  "no problem"
}

test "every setting has a default" {
  (settings, first_row) = read_settings(["|----|"])
  expect settings.clef == :treble and settings.key.name() == "C major"
  expect settings.time.name() == "4/4" and settings.tempo == 120
  expect first_row == 0
}

test "settings are read up to the music" {
  text = "% A waltz\ntitle: No. 1: Slow\nclef: bass\n\nkey:Gm\ntime: 3/4 \ntempo: 72\n\n   :\n"
  expected = Settings {
    title: "No. 1: Slow",
    clef: :bass,
    key: Key { fifths: -2, mode: :minor },
    time: Meter { beats: 3, unit: :quarter },
    tempo: 72,
  }

  expect read_settings(text.lines()) == (expected, 8)
}

test "a bad setting is refused" {
  expect problem_in("clef: soprano") == "1:1: clef has to be treble, alto, tenor or bass"
  expect problem_in("key: C\nkey: D") == "2:1: key is set twice"
  expect problem_in("voices: 3") == "1:1: voices has to be 1 or 2"
  expect problem_in("pickup: 3/4\ntime: 6/8").starts_with("1:1: pickup has to be a length")
  expect problem_in("title:") == "1:1: title has to be some text, in UTF-8"
  expect problem_in("tempo: 0").starts_with("1:1: tempo has to be a whole number")
  expect problem_in("\nspeed: 3").starts_with("2:1: a setting is one of title, clef, key")
}

test "settings are written as they're read" {
  text = "title: A\nclef: alto\nkey: F# minor\ntime: 6/8\npickup: 1/8\ntempo: 80\nvoices: 2\n"
  expect read_settings(text.lines()).0.text() == text
}
