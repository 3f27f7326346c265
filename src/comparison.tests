// Compares the program's reader with the plain one.
import ./plain_reader { PlainEvent, read_plainly }
import ./reader { read_tune }
import ./tune { Tune }

pub fn music_of(tune: Tune) -> List<List<List<PlainEvent>>> {
  tune.bars.map(bar => bar.voices.map(events => events.map(event => PlainEvent {
    length: event.ticks(),
    pitch: event.note?.pitch.name(),
    is_tied: event.note?.is_tied else false,
    is_beamed: event.note?.is_beamed else false,
    tuplet: event.tuplet.map(part => (Int(part.ratio.count), Int(part.ratio.time), part.is_last)),
  })))
}

// Expects both readers to refuse the text, or both to find the same music. Returns the tune if so.
pub fn expect_same_reading(text: Str) -> Tune? {
  tune: Tune? = (some(read_tune(text))) catch _ { none }
  plain: List<List<List<PlainEvent>>>? = (some(read_plainly(text))) catch _ { none }
  expect (text, tune.map(music_of)) == (text, plain)
  tune
}
