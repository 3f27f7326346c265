import ./helpers { refusal_of }
import ./pictures { on_staff }

test "every setting has a default" {
  (settings, first_row) = read_settings(["|----|"])
  expect settings.clef == :treble and settings.key.name() == "C major"
  expect settings.time.name() == "4/4" and settings.tempo == 120
  expect first_row == 0
}

test "settings are read up to the music" {
  text = "% A waltz\ntitle: No. 1: Slow\nclef: bass\n\nkey:Gm\ntime: 3/4 \ntempo: 72\n\n   :\n"
  expected = Settings {
    title: "No. 1: Slow",
    clef: :bass,
    key: Key { fifths: -2, mode: :minor },
    time: Meter { beats: 3, unit: :quarter },
    tempo: 72,
  }

  expect read_settings(text.lines()) == (expected, 8)
}

test "a bad setting is refused" {
  expect refusal_of("clef: soprano") == "1:1: clef has to be treble, alto, tenor or bass"
  expect refusal_of("key: C\nkey: D") == "2:1: key is set twice"
  expect refusal_of("voices: 3") == "1:1: voices has to be 1 or 2"
  expect refusal_of("pickup: 3/4\ntime: 6/8").starts_with("1:1: pickup has to be a length")
  expect refusal_of("title:") == "1:1: title has to be some text, in UTF-8"
  expect refusal_of("tempo: 0").starts_with("1:1: tempo has to be a whole number")
  expect refusal_of("\nspeed: 3").starts_with("2:1: a setting is one of title, clef, key")
}

test "settings are written as they're read" {
  text = "title: A\nclef: alto\nkey: F# minor\ntime: 6/8\npickup: 1/8\ntempo: 80\nvoices: 2\n"
  expect read_settings(text.lines()).0.text() == text
}

fn is_accepted(settings: Str) -> Bool {
  refusal_of("{settings}\n{on_staff(["O"])}") == "no problem"
}

const odd_pickup = "1:1: pickup's lower number has to divide 645120, as in 1/8 or 1/12"

test "a pickup's lower number is any that divides 645120, and a time signature's is a shape's" {
  for small in 1..=804 {
    for below in [small, 645120 / small, 645120 * small] {
      text = "pickup: 2/{below}\ntime: 3/1"
      if 645120 % below == 0 {
        expect read_settings(text.lines()).0.text().contains("\npickup: 2/{below}\n")
      } else {
        expect refusal_of(text) == odd_pickup
      }

      expect is_accepted("time: 3/{below}") == [1, 2, 4, 8, 16, 32, 64].has(below)
    }
  }

  expect refusal_of("pickup: {each("1/0", "2/22", "12/11", "1/99999999999999999999")}")
    == odd_pickup
}

test "a pickup is a fraction above 0 and shorter than a bar, of at most a billion parts" {
  expect is_accepted("pickup: 645119/645120")
  expect is_accepted("pickup: 1000000000/645120\ntime: 2000/1")
  for text in [
    "0/12",
    "12/12",
    "13/12",
    "1",
    "1/",
    "/12",
    "1/x",
    "1/-12",
    "1/12/2",
    "1000000001/645120\ntime: 2000/1",
  ] {
    expect refusal_of("pickup: {text}").starts_with("1:1: pickup has to be a length")
  }
}
