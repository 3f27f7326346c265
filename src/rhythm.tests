test "each dot adds half as much again" {
  expect Shape.all.map(shape => fraction(Value { shape }.ticks())).join(" ")
    == "1 1/2 1/4 1/8 1/16 1/32 1/64"
  expect fraction(Value { shape: :quarter, dots: 1 }.ticks()) == "3/8"
  expect fraction(Value { shape: :sixty_fourth, dots: 2 }.ticks()) == "7/256"
}

test "a fraction is exact and in lowest terms" (ticks: u32) {
  text = fraction(ticks)
  (above, below) = text.cut('/')
  numerator = above.to_int() else panic("not a number")
  denominator = (below else "1").to_int() else panic("not a number")
  expect numerator * ticks_per_whole == Int(ticks) * denominator
  expect numerator.gcd(denominator) == 1
}

test "a number alone is short for its usual ratio" {
  for long in "2:3 3:2 4:3 5:4 6:4 7:4 8:6 9:8".words() {
    expect Ratio.from_name(long[..1]) == Ratio.from_name(long)
    expect Ratio.from_name(long)?.name() == long[..1]
  }

  expect Ratio.from_name("5:3") == Ratio { count: 5, time: 3 }
  expect Ratio.from_name("5:3")?.name() == "5:3"
}

test "a ratio is two different digits from 2 to 9" {
  (count, time) = (each(0..12), each(0..12))
  expect (Ratio.from_name("{count}:{time}") is not none)
    == (2 <= count <= 9 and 2 <= time <= 9 and count != time)
}

test "nothing else is a tuplet's number" {
  expect Ratio.from_name(each("", "0", "1", "10", "03", "+3", "3:", ":2", "3:02", "3:2:2", "3 :2"))
    is none
}

test "a tuplet scales a value exactly, dots included" {
  value = Value { shape: each(Shape.all), dots: each(0, 1, 2) }
  for count in 2..=9 {
    for time in 2..=9 {
      if count == time { continue }
      tuplet = Tuplet { ratio: Ratio { count, time }, is_last: true }
      expect value.real_ticks(tuplet) * count == value.ticks() * time
    }
  }
}

test "time signatures" {
  expect Meter.from_name("6/8")?.ticks() == ticks_per_whole * 3 / 4
  expect Meter.from_name("6/8")?.name() == "6/8"
  expect Meter.from_name(each("", "4", "0/4", "4/0", "4/3", "-1/4", "4/4/4", "99999999999/4"))
    is none
}

test "seconds follow the tempo" {
  expect seconds(0, 120) == "0.000"
  expect seconds(ticks_per_whole, 120) == "2.000"
  expect seconds(ticks_per_whole / 4, 90) == "0.667"
}

test "a time that's beyond an Int is still exact, even at the slowest tempo" {
  late = i128(Int.max_value()) * ticks_per_256th
  expect seconds(late, 1) == "8646911284551352319.062"
  expect fraction(late) == "9223372036854775807/256"
  expect fraction(late + ticks_per_256th) == "36028797018963968"
}
