// The run of bars that `--bars` asks for.
import ./settings { Settings }
import ./tune { Event, Tune }

// Bars count from 1, as in the note list.
pub type BarNumber = Int where it >= 1

// Both ends are included.
pub data Passage { first: BarNumber, last: BarNumber } where first <= last

fn parse_bar_number(digits: Str) -> BarNumber? { BarNumber.of(try digits.parse_digits(10)) }

pub Passage is Shown {
  fn text(self) -> Text { "{@first}-{@last}" }
}

pub Passage is FromText {
  misfit = "must be a bar or a range of bars, such as 3 or 3-5, from 1 up and with the lower first"
  fn read(text: Str) -> Passage? {
    (before, after) = text.cut('-')
    first = try parse_bar_number(before)
    last = try parse_bar_number(after else before)
    if first <= last { Passage { first, last } } else { none }
  }
}

pub data PastTheEnd { bar_count: Int }

pub fn PastTheEnd.message(self) -> Text {
  "the tune has {@bar_count} {if @bar_count == 1 { "bar" } else { "bars" }}"
}

pub fn Passage.check_fits(self, tune: Tune) {
  if @last > tune.bars.size { fail PastTheEnd { bar_count: tune.bars.size } }
}

fn untie_last(edit events: [Event]) {
  if events.is_empty() { return }
  if edit events[events.size - 1].note is some(note) { note.is_tied = false }
}

// Returns the passage as a tune of its own. A tie that leaves it has no note to end on, and is cut.
pub fn Passage.cut_from(self, tune: Tune) -> Tune {
  @check_fits(tune)
  var bars = copy tune.bars[@first - 1..@last]
  for edit events in bars[bars.size - 1].voices { untie_last(edit events) }
  pickup = if @first == 1 { tune.settings.pickup } else { none }
  Tune { settings: Settings { ..tune.settings, pickup }, bars }
}
