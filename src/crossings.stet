// Finds the ties that cross an end of a passage, and says what becomes of their sounds.
import ./passage { Passage }
import ./problem { Notice }
import ./tune { Tune, are_well_formed, events_of, held_after_bars }

table Way | words: Str {
  inward  | "into"
  outward | "out of"
}

// `voice` is an index.
data Crossing { way: Way, voice: Int }

// Says whether a voice is tied over the bar line that follows the first `count` bars.
fn is_tied_after(tune: Tune, count: Int, voice: Int) -> Bool {
  require 0 <= count <= tune.bars.size

  claim result == (held_after_bars(tune.bars[..count], voice) is not none)

  count > 0 and tune.bars[count - 1].voices[voice].last() is some(last) and last.is_tied()
}

spec fn crosses(tune: Tune, passage: Passage, crossing: Crossing) -> Bool {
  count = if crossing.way == :inward { passage.first - 1 } else { passage.last }
  0 <= crossing.voice < tune.settings.voices
    and count <= tune.bars.size
    and held_after_bars(tune.bars[..count], crossing.voice) is not none
}

fn crossings(tune: Tune, passage: Passage) -> List<Crossing> {
  require passage.last <= tune.bars.size

  // Each voice is there for each end that it's tied over, and only then.
  claim every crossing: Crossing { result.has(crossing) == crosses(tune, passage, crossing) }

  // None is there twice. The start's come first, and each end's are in order of voice.
  claim every later in 0..result.size {
    every earlier in 0..later {
      (Int(result[earlier].way), result[earlier].voice)
        < (Int(result[later].way), result[later].voice)
    }
  }

  // If there are none, cutting the passage out takes no tie from its last bar.
  claim if result.is_empty() and are_well_formed(tune.bars, tune.settings.voices) {
    every voice in 0..tune.settings.voices {
      events_of(passage.cut_from(tune).bars[passage.last - passage.first], voice)
        == events_of(tune.bars[passage.last - 1], voice)
    }
  }

  var found = List<Crossing>()
  for voice in 0..tune.settings.voices {
    if is_tied_after(tune, passage.first - 1, voice) {
      found.push(Crossing { way: :inward, voice })
    }
  }

  for voice in 0..tune.settings.voices {
    if is_tied_after(tune, passage.last, voice) { found.push(Crossing { way: :outward, voice }) }
  }

  found
}

// A list only has the sounds that start in the passage.
fn Crossing.is_listed(self, tune: Tune, passage: Passage) -> Bool {
  if @way == :inward { return false }
  is_held_throughout = is_tied_after(tune, passage.first - 1, @voice)
    and tune.bars[passage.first - 1..passage.last].all(
      bar => bar.voices[@voice].all(event => event.is_tied())
    )
  not is_held_throughout
}

// What a command makes of a passage.
pub type Form = list | drawing

// Returns a line about each tie that crosses an end of the passage, at the bar that's inside it.
pub fn tie_notices(tune: Tune, passage: Passage, form: Form) -> List<Notice> {
  crossings(tune, passage).map(crossing => {
    fate: Str = match form {
      :drawing => "cut"
      :list if crossing.is_listed(tune, passage) => "listed whole"
      :list => "left out"
    }

    bar = if crossing.way == :inward { passage.first } else { passage.last }
    message = "has a tie {crossing.way.words} the passage: its sound is {fate}"
    tune.notice_about(bar - 1, crossing.voice, message)
  })
}
