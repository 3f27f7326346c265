import ./pictures { on_staff }
import ./reader { read_tune }
import ./rhythm { Ratio, Value }
import ./theory { fraction_of, whole }

fn flagged(settings: Str, rows: [Str]) -> List<Text> {
  tune = read_tune("{settings}\n{on_staff(rows)}")
  wrong_bars(tune).map(wrong => wrong.flag(tune).describe())
}

test "short, long and empty bars are flagged" {
  expect flagged("time: 6/8", ["r2. ! r2 ! O !  ! r4. r4 r8"]) == [
    "2:7: bar 2 lasts 1/2, but should last 3/4",
    "2:12: bar 3 lasts 1, but should last 3/4",
    "2:16: bar 4 lasts 0, but should last 3/4",
  ]
}

test "only a declared pickup shortens the first bar and the last" {
  expect flagged("", ["r4 ! O ! r2."]).size == 2
  expect flagged("pickup: 1/4", [each("r4 ! O ! r2.", "r4 ! O ! O", "r4")]).is_empty()
  expect flagged("pickup: 1/4", ["O ! r2. ! r2"]) == [
    "2:1: bar 1 lasts 1, but should last 1/4",
    "2:5: bar 2 lasts 3/4, but should last 1",
    "2:11: bar 3 lasts 1/2, but should last 1 or 3/4",
  ]
}

test "each voice is measured by itself, unless it's left out" {
  expect flagged("voices: 2", ["r1 ! r1 !    ! r2", "", "", "", "", "r1   r2   r1   r1"]) == [
    "2:6: bar 2, voice 2 lasts 1/2, but should last 1",
    "2:16: bar 4, voice 1 lasts 1/2, but should last 1",
  ]
}

test "an r1 on the middle line is judged in each voice separately" {
  expect flagged("voices: 2\ntime: 3/4", ["   !    r4", "", "", "", "r1   r1"])
    == ["3:6: bar 2, voice 1 lasts 5/4, but should last 3/4"]
}

// Returns how long each voice lasts in the bar after a pickup, if the first is silent there.
fn beside_silence(other: Str, ending: Str = "") -> List<Text> {
  staff = on_staff(["r1 ! r1     {ending}", "", "", "", "", "r1   {other}"])
  tune = read_tune("voices: 2\ntime: 5/4\npickup: 1/4\n{staff}")
  tune.bars[1].voices.map(events => fraction(tune.voice_ticks(1, events)))
}

test "a silent last bar is only short if the other voice is short by the pickup" {
  expect beside_silence("r2 r2") == ["1", "1"]
  expect beside_silence("r1 r4") == ["5/4", "5/4"]
  expect beside_silence("r1") == ["5/4", "5/4"]
  expect beside_silence("r2") == ["5/4", "1/2"]
  expect beside_silence("") == ["5/4", "0"]
  expect beside_silence("r2 r2", ending: "! r1") == ["5/4", "1"]
}

test "beside a silent voice, the last bar may have either length" {
  settings = "voices: 2\npickup: 1/4"
  expect flagged(settings, ["r4 ! r1", "", "", "", "", each("r4   r2.", "r4   r2 r2")]).is_empty()
  expect flagged(settings, ["r4 ! r1", "", "", "", "", "r4   r2"])
    == ["3:6: bar 2, voice 2 lasts 1/2, but should last 1 or 3/4"]
}

test "after a pickup, a voice can't end short while the other fills the last bar" {
  settings = "voices: 2\npickup: 1/4"
  expect flagged(settings, ["r4 ! r2 r2", "", "", "", "", "r4   r2."])
    == ["3:6: bar 2, voice 2 lasts 3/4, but should last 1"]
  expect flagged(settings, ["r4 ! r2.", "", "", "", "", "r4   r2 r2"])
    == ["3:6: bar 2, voice 1 lasts 3/4, but should last 1"]
  expect flagged(settings, ["r4 ! r2.", "", "", "", "", each("r4   r2.", "r4")]).is_empty()
  expect flagged(settings, ["r4 ! r1", "", "", "", "", each("r4   r1", "r4")]).is_empty()
}

data Rest { value: Value, ratio: Ratio? }

test "whatever a short first bar adds up to can be its pickup" (first: Rest, others: List<Rest>) {
  var brackets = "", rests = "", length = 0
  for Rest { value, ratio } in [first] + others {
    brackets.add((ratio.map(its => "[{its.count}:{its.time}]") else "").pad_end(7))
    rests.add("r{value.shape.denominator}{".".repeat(value.dots)}".pad_end(7))
    written = whole / value.shape.denominator * [4, 6, 7][value.dots] / 4
    length += written * (ratio?.time else 1) / (ratio?.count else 1)
  }

  (above, below) = fraction_of(length).cut('/')
  settings = "time: {length / whole + 1}/1\npickup: {above}/{below else "1"}"
  tune = read_tune("{settings}\n{on_staff([brackets, rests], above: 1)}")
  expect wrong_bars(tune).is_empty() and tune.bar_ticks(0) == length
}
