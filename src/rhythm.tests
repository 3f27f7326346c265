test "each dot adds half as much again" {
  expect Shape.all.map(shape => fraction(Value { shape }.ticks())).join(" ")
    == "1 1/2 1/4 1/8 1/16 1/32 1/64"
  expect fraction(Value { shape: :quarter, dots: 1 }.ticks()) == "3/8"
  expect fraction(Value { shape: :sixty_fourth, dots: 2 }.ticks()) == "7/256"
}

test "a fraction is exact and in lowest terms" (ticks: u32) {
  text = fraction(ticks)
  (above, below) = text.cut('/')
  numerator = above.to_int() else panic("not a number")
  denominator = (below else "1").to_int() else panic("not a number")
  expect numerator * ticks_per_whole == Int(ticks) * denominator
  expect numerator.gcd(denominator) == 1
}

test "time signatures" {
  expect Meter.from_name("6/8")?.ticks() == ticks_per_whole * 3 / 4
  expect Meter.from_name("6/8")?.name() == "6/8"
  expect Meter.from_name(each("", "4", "0/4", "4/0", "4/3", "-1/4", "4/4/4", "99999999999/4"))
    is none
}

test "seconds follow the tempo" {
  expect seconds(0, 120) == "0.000"
  expect seconds(ticks_per_whole, 120) == "2.000"
  expect seconds(ticks_per_whole / 4, 90) == "0.667"
}

test "a time that's beyond an Int is still exact, even at the slowest tempo" {
  late = i128(Int.max_value()) * ticks_per_256th
  expect seconds(late, 1) == "8646911284551352319.062"
  expect fraction(late) == "9223372036854775807/256"
  expect fraction(late + ticks_per_256th) == "36028797018963968"
}
