expect read("1.5") is :number(_)
expect read("error") is :error(_)
expect read("error:divide by 0") is :error(_)

test "a text that's neither a number nor an error isn't an answer" {
  expect Answer.of(each("", "NaN", "Error", "errors", "1.2.3", "error:{"x".repeat(195)}")) is none
}

test "a refinement goes on to a smaller place, from a reference that was rounded or cut off" {
  (was, now) = each(
    ("1.41", "1.4199"),
    ("1.42", "1.414"),
    ("1.5", "1.50"),
    ("141e-2", "1.414"),
    ("1.00", "9.996e-1"),
    ("-2e3", "-2049"),
    ("0", "-0.9"),
    ("5.", "+.59E1"),
    ("1.41", "1.41{"9".repeat(196)}"),
    ("1e9999", "1e-9999"),
  )
  expect refines(now, was) and not refines(was, now)
}

test "any other reference is a correction" {
  (was, now) = each(
    ("1.41", "1.420"),
    ("1.41", "1.400"),
    ("1.410", "1.4142"),
    ("-2000", "-2049.0"),
    ("1.41", "-1.414"),
    ("1.41", "141e-2"),
    ("1.41", "001.41"),
    ("1e9999", "-1e-9999"),
    ("error:domain", "error:domain2"),
    ("error", "1.0"),
  )
  expect not refines(now, was) and not refines(was, now)
}

type ExtraPlaces = Int where 0 <= it <= 4

test "refinements are told as whole numbers would be" (
  was: i8,
  off_by: i16,
  places: ExtraPlaces,
  exponent: i8,
) {
  scale = Int(10).pow(places)
  expect refines("{was * scale + off_by}e{exponent - places}", "{was}e{exponent}")
    == (places > 0 and Int(off_by).abs() < scale)
}
