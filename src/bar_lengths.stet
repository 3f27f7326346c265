// Finds the bars whose notes and rests don't add up to the time signature.
import ./problem { Notice }
import ./rhythm { fraction }
import ./tune { Bar, Event, Tune, events_of, is_lone_whole_rest, length_of_bar, time_taken }

// Both are indexes.
pub data WrongBar { bar: Int, voice: Int }

// A bar can't be short in one voice if the other fills it.
fn allowed_ticks(tune: Tune, bar: Int) -> List<Int> {
  due = tune.due_ticks(bar)
  short = due.short else return [due.usual]
  if tune.bars[bar].has_voice_lasting(due.usual) { [due.usual] } else { [due.usual, short] }
}

// As in printed music, one voice may be left out of a bar that the other has.
fn is_left_out(bar: Bar, voice: Int) -> Bool {
  bar.voices[voice].is_empty() and bar.voices.any(events => not events.is_empty())
}

spec fn is_wrong(tune: Tune, bar: Int, voice: Int) -> Bool {
  written = tune.bars.get(bar) else return false
  events = written.voices.get(voice) else return false
  if events.size == 0 and (any other in written.voices { other.size > 0 }) { return false }

  length = time_taken(tune, bar, events)
  full = tune.settings.time.ticks()
  is_filled = any other in written.voices { time_taken(tune, bar, other) == full }
  match tune.settings.pickup {
    some(pickup) if bar == 0 => length != pickup.ticks()
    some(pickup) if bar == tune.bars.size - 1 and not is_filled => length + pickup.ticks() != full
    else => length != full
  }
}

spec fn end_together(tune: Tune, bar: Int, first: [Event], second: [Event]) -> Bool {
  first.size == 0
    or second.size == 0
    or time_taken(tune, bar, first) == time_taken(tune, bar, second)
}

pub fn wrong_bars(tune: Tune) -> List<WrongBar> {
  // Every voice of every bar is flagged if its length is wrong, and only then.
  claim every which: WrongBar { result.has(which) == is_wrong(tune, which.bar, which.voice) }

  // Whatever lengths are allowed, two voices can't get out of step in a bar without a flag.
  claim every bar in 0..tune.bars.size {
    end_together(tune, bar, events_of(tune.bars[bar], 0), events_of(tune.bars[bar], 1))
      or result.has(WrongBar { bar, voice: 0 })
      or result.has(WrongBar { bar, voice: 1 })
  }

  // A silent bar is never flagged, whatever the other voice has.
  claim every which in result {
    tune.bars.get(which.bar) is some(bar)
      and (bar.voices.size > 2 or not is_lone_whole_rest(events_of(bar, which.voice)))
  }

  // A bar that has no flag, silent or not, makes no later note early or late.
  claim every bar in 0..tune.bars.size - 1 {
    full = tune.settings.time.ticks()
    due = if bar == 0 { tune.settings.pickup?.ticks() else full } else { full }
    tune.bars[bar].voices.size == 0
      or (any voice in 0..tune.bars[bar].voices.size { result.has(WrongBar { bar, voice }) })
      or length_of_bar(tune, bar) == due
  }

  var wrong = List<WrongBar>()
  for index, bar in tune.bars {
    allowed = allowed_ticks(tune, index)
    for voice, events in bar.voices {
      invariant every which: WrongBar {
        wrong.has(which)
          == ((which.bar < index or (which.bar == index and which.voice < voice))
            and is_wrong(tune, which.bar, which.voice))
      }

      if allowed.has(tune.voice_ticks(index, events)) or is_left_out(bar, voice) { continue }
      wrong.push(WrongBar { bar: index, voice })
    }
  }

  wrong
}

pub fn WrongBar.flag(self, tune: Tune) -> Notice {
  length = fraction(tune.voice_ticks(@bar, tune.bars[@bar].voices[@voice]))
  allowed = allowed_ticks(tune, @bar).map(ticks => fraction(ticks)).join(" or ")
  tune.notice_about(@bar, @voice, "lasts {length}, but should last {allowed}")
}
