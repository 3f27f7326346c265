import ./helpers { pitches_in }
import ./pictures { on_staff }
import ./reader { read_tune }

test "bar lines and the ends of staves divide the bars" {
  expect pitches_in(on_staff(["! O !! O !!"])) == "F5 | F5"
  expect pitches_in(on_staff(["! O !  ! O"])) == "F5 |  | F5"
  expect pitches_in("{on_staff(["O"])}\n{on_staff(["r1"])}") == "F5 | r"
  expect read_tune(on_staff(["O ! O"])).bars.map(bar => bar.place.column) == [1, 5]
}

test "a blank staff isn't a bar, and nor is an empty stretch at either end of one" {
  blank = on_staff([each("   ", "  !  ")])
  expect pitches_in("{blank}\n{on_staff(["    ! O !    "])}\n{blank}") == "F5"
}
