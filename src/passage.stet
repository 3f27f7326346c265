// The run of bars that `--bars` asks for.
import ./settings { Settings }
import ./tune { Bar, Event, Note, Tune, are_well_formed, held_after_bars, length_of_bar }

// Bars count from 1, as in the note list.
pub type BarNumber = Int where it >= 1

// Both ends are included.
pub data Passage { first: BarNumber, last: BarNumber } where first <= last

fn parse_bar_number(digits: Str) -> BarNumber? { BarNumber.of(try digits.parse_digits(10)) }

pub Passage is Shown {
  fn text(self) -> Text { "{@first}-{@last}" }
}

pub Passage is FromText {
  misfit = "must be a bar or a range of bars, such as 3 or 3-5, from 1 up and with the lower first"
  fn read(text: Str) -> Passage? {
    (before, after) = text.cut('-')
    first = try parse_bar_number(before)
    last = try parse_bar_number(after else before)
    if first <= last { Passage { first, last } } else { none }
  }
}

pub data PastTheEnd { bar_count: Int }

pub fn PastTheEnd.message(self) -> Text {
  "the tune has {@bar_count} {if @bar_count == 1 { "bar" } else { "bars" }}"
}

pub fn Passage.check_fits(self, tune: Tune) {
  claim succeeds == (@last <= tune.bars.size)

  if @last > tune.bars.size { fail PastTheEnd { bar_count: tune.bars.size } }
}

// Says that two events are the same, except that `after` has no tie if it `is_cut`.
spec fn is_kept_event(before: Event, after: Event, is_cut: Bool) -> Bool {
  if before.value != after.value or before.tuplet != after.tuplet { return false }
  was = before.note else return after.note is none
  after.note is some(now) and now == Note { ..was, is_tied: was.is_tied and not is_cut }
}

spec fn is_kept_voice(before: [Event], after: [Event], is_last: Bool) -> Bool {
  before.size == after.size and every at in 0..before.size {
    is_kept_event(before[at], after[at], is_last and at == before.size - 1)
  }
}

spec fn is_kept_bar(before: Bar, after: Bar, is_last: Bool) -> Bool {
  before.voices.size == after.voices.size and every voice in 0..before.voices.size {
    is_kept_voice(before.voices[voice], after.voices[voice], is_last)
  }
}

fn untie_last(edit events: [Event]) {
  claim is_kept_voice(old events, events, true)

  if events.is_empty() { return }
  if edit events[events.size - 1].note is some(note) { note.is_tied = false }
}

fn cut_ties(edit bar: Bar) {
  claim is_kept_bar(old bar, bar, true)

  for edit events in bar.voices { untie_last(edit events) }
}

// Returns the passage as a tune of its own. A tie that leaves it has no note to end on, and is cut.
pub fn Passage.cut_from(self, tune: Tune) -> Tune {
  claim succeeds == (@last <= tune.bars.size)

  // It has just those bars, and nothing in them changes but a tie that leaves the last.
  claim if succeeds {
    result.bars.size == @last - @first + 1 and every index in 0..result.bars.size {
      is_kept_bar(tune.bars[@first - 1 + index], result.bars[index], @first + index == @last)
    }
  }

  claim if succeeds {
    result.settings
      == Settings { ..tune.settings, pickup: if @first == 1 { tune.settings.pickup } else { none } }
  }

  // No tie is left without a note to end on.
  claim if succeeds and are_well_formed(tune.bars, tune.settings.voices) {
    are_well_formed(result.bars, tune.settings.voices)
      and every voice in 0..tune.settings.voices { held_after_bars(result.bars, voice) is none }
  }

  // No bar makes the later ones early or late, even if it's silent and the pickup is gone.
  claim if succeeds {
    every index in 0..result.bars.size - 1 {
      length_of_bar(result, index) == length_of_bar(tune, @first - 1 + index)
    }
  }

  @check_fits(tune)
  var bars = copy tune.bars[@first - 1..@last]
  cut_ties(edit bars[bars.size - 1])
  pickup = if @first == 1 { tune.settings.pickup } else { none }
  Tune { settings: Settings { ..tune.settings, pickup }, bars }
}
