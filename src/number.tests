fn number(text: Str) -> Number { parse(text) else panic("not a number") }

fn distance(a: Str, b: Str) -> Text { number(a).distance(number(b)).scientific() }

test "every way to write a number reads as its value" {
  half = each("0.5", ".5", "+0.50", "00.500", "5e-1", "5E-01", "5.e-1", "0.005e+2", "500E-3")
  expect number(half).scientific() == "5e-1"
}

expect number("-1200").scientific() == "-1.2e3"
expect number("-0.000e7").scientific() == "0"
expect number("10.01").scientific() == "1.001e1"

test "anything else is refused" {
  text = each(
    "",
    ".",
    "-",
    "+",
    "e5",
    "1e",
    "1e+",
    "1e1.5",
    "1e2e3",
    "1E2e3",
    "1.2.3",
    "--1",
    "+-1",
    "-+1",
    ".-5",
    "1.+5",
    " 1",
    "1 ",
    "1e 5",
    "1,5",
    "1_000",
    "1e1_0",
    "0x10",
    "inf",
    "NaN",
    "−1",
    "١",
    "1e10000",
    "1e-10000",
    "1e99999999999999999999",
    "1e-9223372036854775808",
  )
  expect parse(text) is none
}

test "a number may have 200 characters" {
  expect parse("1".repeat(200)) is not none and parse("1".repeat(201)) is none
  expect number(".{"0".repeat(192)}1e-9999").scientific() == "1e-10192"
}

test "differences that floating point would lose are kept" {
  expect distance("0.3", "0.1") == "2e-1"
  expect distance("9007199254740993", "9007199254740992") == "1e0"
  expect distance("1", "0.{"9".repeat(60)}") == "1e-60"
  expect distance("-1e-400", "1e-400") == "2e-400"
  expect distance("2.50", "25e-1") == "0"
}

test "the widest difference keeps all of its digits" {
  expect distance("1e9999", "1e-9999") == "9.{"9".repeat(19_997)}e9998"
}

type Places = Int where 0 <= it <= 8

// Writes a number in two ways, with a point and with an exponent, and checks it against whole
// numbers of hundred-millionths.
test "differences match those of whole numbers" (
  a: i32,
  a_places: Places,
  b: i32,
  b_places: Places,
) {
  scale = Int(10).pow(a_places)
  sign = if a < 0 { "-" } else { "" }
  fraction = if a_places == 0 { "" } else { (Int(a).abs() % scale).zero_pad(a_places) }
  x = number("{sign}{Int(a).abs() / scale}.{fraction}")
  y = number("{b}e-{b_places}")

  gap = Int(a) * Int(10).pow(8 - a_places) - Int(b) * Int(10).pow(8 - b_places)
  expect x.compare(y) == gap.sign()
  expect x.distance(y).scientific() == number("{gap.abs()}e-8").scientific()
  expect number(x.scientific()).compare(x) == 0
}

test "twice as far is judged exactly, on either side and across the widest gap" {
  (far, is_over) = each(("7", false), ("3", false), ("7.{"0".repeat(190)}1", true), ("2.9", true))
  expect number("5").is_over_twice_as_far(number(far), number(each("4", "6"))) == is_over
  expect number("1e-9999").is_over_twice_as_far(number("2e9999"), number("1e9999"))
  expect not number("-1e-9999").is_over_twice_as_far(number("2e9999"), number("1e9999"))
}

// The place of a number's first digit, and its first `count` digits.
fn Number.beginning(self, count: Size) -> (Int, Text)? {
  Digits { text, place } = try @digits()
  (place, text.first_bytes(count).pad_end(count, '0'))
}

type Apart = Int where -30 <= it <= 30
type Count = Int where 1 <= it <= 16

test "a rough distance begins as the true one does" (a: i16, b: i32, apart: Apart, count: Count) {
  (x, y) = (number("{a}e{apart}"), number("{b}"))
  expect x.rough_distance(y, count).beginning(count) == x.distance(y).beginning(count)
}

test "a rough distance is short, even across the widest gap" {
  (x, y) = (number(each("1e9999", "-1e9999", "0e9999")), number(each("9e-9999", "0e-9999")))
  expect x.rough_distance(y, 16).beginning(16) == x.distance(y).beginning(16)
  expect x.rough_distance(y, 16).coefficient.decimal().size < 20
}

test "a rough distance keeps a borrow that reaches its last digit" {
  (x, y) = (number("1"), number("{each(1, 9, 10, 11, 99)}e-{each(14..22)}"))
  expect x.rough_distance(y, 16).beginning(16) == x.distance(y).beginning(16)
}
