// Note values, and the exact lengths that they stand for.

// Time is counted in ticks, so that nothing is ever rounded. The second dot adds a 256th to a 64th,
// and 2,520 is the least number that a tuplet can divide by each of 2 to 9.
pub const ticks_per_256th = 2520
pub const ticks_per_whole = 256 * ticks_per_256th

// Ticks since a tune began. A bar's fit in an Int, but those of many long silent bars don't.
pub type Time = i128

// `flags` is also the number of beams.
pub table Shape | denominator: Int | flags: Int {
  whole         | 1                | 0
  half          | 2                | 0
  quarter       | 4                | 0
  eighth        | 8                | 1
  sixteenth     | 16               | 2
  thirty_second | 32               | 3
  sixty_fourth  | 64               | 4
}

pub fn Shape.with_denominator(digits: Str) -> Shape? {
  denominator = try parse_count(digits)
  Shape.all.first_where(shape => shape.denominator == denominator)
}

pub fn Shape.ticks(self) -> Int { ticks_per_whole / @denominator }

pub type Dots = Int where 0 <= it <= 2
pub data Value { shape: Shape, dots: Dots = 0 }
pub type ValueTicks = Int where 0 < it < 2 * ticks_per_whole

pub fn Value.ticks(self) -> ValueTicks {
  // The length is exactly 1, 3/2 or 7/4 of the shape's fraction of a whole note.
  claim 4 * result * @shape.denominator == [4, 6, 7][@dots] * ticks_per_whole

  plain = @shape.ticks()
  2 * plain - (plain >> @dots)
}

pub type Term = Int where 2 <= it <= 9

// A tuplet's `count` in the time of `time`, where 6:4 isn't the same as 3:2.
pub data Ratio { count: Term, time: Term } where count != time

// What a number alone is in the time of.
table usual_time(count: Term) -> Term {
  2 or 4      => 3
  3           => 2
  5 or 6 or 7 => 4
  8           => 6
  9           => 8
}

pub fn Ratio.name(self) -> Text {
  if @time == usual_time(@count) { "{@count}" } else { "{@count}:{@time}" }
}

fn parse_term(digits: Str) -> Term? {
  if digits.size == 1 { Term.of(try digits.parse_digits(10)) } else { none }
}

pub fn Ratio.from_name(name: Str) -> Ratio? {
  (before, after) = name.cut(':')
  count = try parse_term(before)
  time = if after is some(digits) { try parse_term(digits) } else { usual_time(count) }
  if count == time { none } else { Ratio { count, time } }
}

// A note's or a rest's part in a tuplet. The next one in its voice and bar is in the same tuplet,
// unless this one `is_last`.
pub data Tuplet { ratio: Ratio, is_last: Bool }

pub type RealTicks = Int where 0 < it < 9 * ticks_per_whole

pub fn Value.real_ticks(self, tuplet: Tuplet?) -> RealTicks {
  // In a tuplet of N:M, it lasts exactly M/N of its written length, with nothing rounded off.
  claim result * (tuplet?.ratio.count else 1) == @ticks() * (tuplet?.ratio.time else 1)

  ratio = tuplet?.ratio else return @ticks()
  @ticks() / ratio.count * ratio.time
}

// Writes a time as a fraction of a whole note, in lowest terms, such as "3/8" or "2".
pub fn fraction(ticks: Time) -> Text {
  common = Int(ticks % ticks_per_whole).gcd(ticks_per_whole)
  if common == ticks_per_whole { return "{ticks / common}" }
  "{ticks / common}/{ticks_per_whole / common}"
}

pub type Count = Int where 1 <= it <= 1_000_000_000

// A length as a time signature gives it, where 6/8 isn't the same as 3/4.
pub data Meter { beats: Count, unit: Shape }

pub fn Meter.ticks(self) -> Int {
  // A bar of n/d lasts exactly that fraction of a whole note.
  claim result * @unit.denominator == @beats * ticks_per_whole

  @beats * @unit.ticks()
}

pub fn Meter.name(self) -> Text { "{@beats}/{@unit.denominator}" }

pub fn Meter.from_name(name: Str) -> Meter? {
  (above, some(below)) = name.cut('/') else return none
  Meter { beats: try parse_count(above), unit: try Shape.with_denominator(below) }
}

// Any notes and rests add up to a whole number of ticks, so their sum has such a lower number.
pub type Divisor = Int where 1 <= it <= ticks_per_whole and ticks_per_whole % it == 0

pub fn parse_divisor(digits: Str) -> Divisor? { Divisor.of(try digits.parse_digits(10)) }

// The length of a short first bar, as it was typed, where 2/24 isn't the same as 1/12.
pub data Pickup { above: Count, below: Divisor }

pub fn Pickup.ticks(self) -> Int {
  // It lasts exactly that fraction of a whole note.
  claim result > 0 and result * @below == @above * ticks_per_whole

  @above * (ticks_per_whole / @below)
}

pub fn Pickup.name(self) -> Text { "{@above}/{@below}" }

pub fn parse_count(digits: Str) -> Count? { Count.of(try digits.parse_digits(10)) }

// `tempo` is in quarter notes a minute. Long silent bars can take the answer beyond an Int.
fn to_milliseconds(ticks: Time, tempo: Count) -> i128 {
  // It's within half a millisecond of the exact time. At a tempo of 1, a whole note takes 4
  // minutes.
  claim 2 * (result * tempo * ticks_per_whole - ticks * 4 * 60_000).abs() <= tempo * ticks_per_whole

  (ticks * 60_000).div_round(tempo * Shape.quarter.ticks(), :half_even)
    else panic("a tempo is never 0")
}

// Writes a time in seconds, to the nearest millisecond.
pub fn seconds(ticks: Time, tempo: Count) -> Text {
  milliseconds = to_milliseconds(ticks, tempo)
  "{milliseconds / 1000}.{Int(milliseconds % 1000).zero_pad(3)}"
}
