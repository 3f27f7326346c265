// The lines above the first staff, such as "clef: bass".
import ./lines { is_comment, line_start }
import ./pitch { Clef, Key }
import ./problem { Place, Problem }
import ./rhythm { Count, Meter, Pickup, fraction, parse_count, parse_divisor, ticks_per_whole }

pub type Voices = Int where 1 <= it <= 2

pub data Settings {
  title: Text? = none,
  clef: Clef = :treble,
  key: Key = Key { fifths: 0, mode: :major },
  time: Meter = Meter { beats: 4, unit: :quarter },
  pickup: Pickup? = none,
  tempo: Count = 120,
  voices: Voices = 1,
}

table Field | expected: Str {
  title     | "some text, in UTF-8"
  clef      | "treble, alto, tenor or bass"
  key       | "a key of up to seven sharps or flats, such as Bb or F# minor"
  time      | "a time signature, such as 3/4 or 6/8"
  pickup    | "a length that's shorter than a bar, such as 1/4"
  tempo     | "a whole number of quarter notes a minute, such as 120"
  voices    | "1 or 2"
}

// A setting's name is a word at the left margin, which no row of a staff has before a colon.
pub fn is_setting(line: Str) -> Bool {
  (name, value) = line.cut(':')
  value is not none and name.size > 1 and name.bytes.all(byte => byte.is_letter())
}

fn Field.misfit(self, place: Place) -> Problem { place.problem("{@name} has to be {@expected}") }

// U+FFFD stands for bytes that weren't UTF-8, so they couldn't be written out again.
fn parse_title(value: Str) -> Text? {
  if value.is_empty() or value.contains("\u{fffd}") { none } else { value }
}

fn parse_voices(value: Str) -> Voices? { Voices.of(try parse_count(value)) }

fn is_number(text: Str) -> Bool {
  not text.is_empty() and text.bytes.all(byte => byte.is_digit())
}

// A wrong lower number, of any size, is reported whatever else is wrong.
fn read_pickup(value: Str, place: Place) -> Pickup {
  (upper, some(lower)) = value.cut('/') else fail Field.pickup.misfit(place)
  if not is_number(lower) { fail Field.pickup.misfit(place) }
  below = parse_divisor(lower) else fail place.problem(
    "pickup's lower number has to divide {ticks_per_whole}, as in 1/8 or 1/12"
  )

  above = parse_count(upper) else fail Field.pickup.misfit(place)
  Pickup { above, below }
}

fn Settings.set(edit self, field: Field, value: Str, place: Place) {
  match field {
    :title => @title = parse_title(value) else fail field.misfit(place)
    :clef => @clef = Clef.from_name(value) else fail field.misfit(place)
    :key => @key = Key.from_name(value) else fail field.misfit(place)
    :time => @time = Meter.from_name(value) else fail field.misfit(place)
    :pickup => @pickup = read_pickup(value, place)
    :tempo => @tempo = parse_count(value) else fail field.misfit(place)
    :voices => @voices = parse_voices(value) else fail field.misfit(place)
  }
}

// Returns the settings, and the index of the first line of music.
pub fn read_settings(lines: [Str]) -> (Settings, Int) {
  first_row = lines.find_where(
    line => not (line.is_blank() or is_comment(line) or is_setting(line))
  ) else lines.size

  var settings = Settings {}, seen = Map<Field, Place>()
  for index, line in lines[..first_row] {
    if not is_setting(line) { continue }
    place = line_start(index)
    (name, some(value)) = line.cut(':') else panic("a setting has a colon")
    field = Field.from_name(name)
      else fail place.problem("a setting is one of {Field.all.map(known => known.name).join(", ")}")

    if seen.has(field) { fail place.problem("{name} is set twice") }
    seen[field] = place
    settings.set(field, value.trim(), place)
  }

  if settings.pickup is some(pickup) and pickup.ticks() >= settings.time.ticks() {
    fail Field.pickup.misfit(seen[:pickup])
  }

  (settings, first_row)
}

pub fn Settings.text(self) -> Text {
  var text = ""
  if @title is some(title) { text.add("title: {title}\n") }
  text.add("clef: {@clef.name}\nkey: {@key.name()}\ntime: {@time.name()}\n")
  if @pickup is some(pickup) { text.add("pickup: {pickup.name()}\n") }
  text.add("tempo: {@tempo}\n")
  if @voices > 1 { text.add("voices: {@voices}\n") }
  text
}
