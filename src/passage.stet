// The run of bars that `--bars` asks for.
import ./tune { Tune }

// Bars count from 1, as in the note list.
pub type BarNumber = Int where it >= 1

// Both ends are included.
pub data Passage { first: BarNumber, last: BarNumber } where first <= last

fn parse_bar_number(digits: Str) -> BarNumber? { BarNumber.of(try digits.parse_digits(10)) }

pub Passage is Shown {
  fn text(self) -> Text { "{@first}-{@last}" }
}

pub Passage is FromText {
  misfit = "must be a bar or a range of bars, such as 3 or 3-5, from 1 up and with the lower first"
  fn read(text: Str) -> Passage? {
    (before, after) = text.cut('-')
    first = try parse_bar_number(before)
    last = try parse_bar_number(after else before)
    if first <= last { Passage { first, last } } else { none }
  }
}

pub data PastTheEnd { bar_count: Int }

pub fn PastTheEnd.message(self) -> Text {
  "the tune has {@bar_count} {if @bar_count == 1 { "bar" } else { "bars" }}"
}

pub fn Passage.check_fits(self, tune: Tune) {
  if @last > tune.bars.size { fail PastTheEnd { bar_count: tune.bars.size } }
}
