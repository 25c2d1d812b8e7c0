const ten_digits = Tolerance { digits: 10, ulps: "1" }

expect ten_digits.ulps_off("1.500000001", "1.5") == "1e0"
expect ten_digits.ulps_off("0.990000001", "0.99") == "1e1"
expect ten_digits.ulps_off("-4e9", "2.23606797749978969640") == "4.0000000022360679774997896964e18"
expect ten_digits.ulps_off("2.5e-3", "0.00250") == "0"

test "the unit comes from the reference's value, however it's written" {
  reference = each("100", "0100.000", "1e2", ".001e5", "+1000e-1")
  expect ten_digits.ulps_off("99.9999999", reference) == "1e0"
  expect ten_digits.ulps_off(reference, "99.9999999") == "1e1"
}

test "an answer right on the limit is within it, and one past it by any amount is over" {
  sign = each("", "-")
  (on, past) = each(
    ("1.500000001", "1.500000001{"0".repeat(180)}1"),
    ("1.499999999", "1.499999998{"9".repeat(180)}"),
  )
  tolerance = each(ten_digits, Tolerance { digits: 100, ulps: "0", absolute: "1e-9" })
  expect not tolerance.is_exceeded_by("{sign}{on}", "{sign}1.5")
  expect tolerance.is_exceeded_by("{sign}{past}", "{sign}1.5")
}

test "a reference of zero has no unit, so only `absolute` counts" {
  zero = each("0", "-0.00", "0e9999")
  tolerance = Tolerance { digits: 1, ulps: "1e9999", absolute: "1e-15" }
  expect not tolerance.is_exceeded_by("-1e-15", zero) and tolerance.is_exceeded_by("2e-15", zero)
  expect ten_digits.is_exceeded_by("1e-9999", zero) and not ten_digits.is_exceeded_by("0", zero)
  expect tolerance.ulps_off("1", zero) is none
}

test "an error is never over a limit" {
  (answer, reference) = each(("error", "1"), ("1", "error:domain"), ("error", "error:domain"))
  expect not ten_digits.is_exceeded_by(answer, reference)
  expect ten_digits.ulps_off(answer, reference) is none
}

test "units and counts of them may be far outside an answer's range" {
  least = ".{"0".repeat(192)}1e-9999"
  expect Tolerance { digits: 100, ulps: "1" }.ulps_off("1e9999", least)
    == "9.{"9".repeat(20_190)}e20289"
  expect Tolerance { digits: 100, ulps: least }.is_exceeded_by("0", least)
  expect not Tolerance { digits: 1, ulps: "1e9999" }.is_exceeded_by(least, "1e9999")
  expect Tolerance { digits: 1, ulps: "1" }.is_exceeded_by("-1e-9999", "1e9999")
}

test "an amount is a number that isn't below zero" {
  expect Amount.of(each("0", "-0", "+.5", "1E9999")) is not none
  expect Amount.of(each("-1e-9999", "error", "", "1e10000")) is none
}

type FewDigits = Int where 1 <= it <= 6

test "answers are judged as whole numbers would be" (
  answer: i16,
  reference: i16,
  digits: FewDigits,
  tenths: u8,
  absolute: u8,
  exponent: i8,
) {
  tolerance = Tolerance { digits, ulps: "{tenths}e-1", absolute: "{absolute}e{exponent}" }
  gap = (Int(answer) - reference).abs()
  width = "{Int(reference).abs()}".size
  is_past_ulps = reference == 0 or gap * Int(10).pow(digits + 1) > tenths * Int(10).pow(width)
  expect tolerance.is_exceeded_by("{answer}e{exponent}", "{reference}.0e{exponent}")
    == (is_past_ulps and gap > absolute)
}
