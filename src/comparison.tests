// Puts the program's tunes and the plain reader's in one form, so that they can be compared.
import ./plain_reader { PlainEvent, read_plainly }
import ./tune { Tune }

pub fn music_of(tune: Tune) -> List<List<List<PlainEvent>>> {
  tune.bars.map(bar => bar.voices.map(events => events.map(event => PlainEvent {
    length: event.value.ticks(),
    pitch: event.note?.pitch.name(),
    is_tied: event.note?.is_tied else false,
    is_beamed: event.note?.is_beamed else false,
  })))
}
