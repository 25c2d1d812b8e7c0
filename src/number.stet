// Decimal numbers with exact differences. Nothing here rounds.
import big { Integer, Nat }

part notation

// These limits on a number's text are far beyond a calculator's, and bound the work of a
// difference.
pub const max_length = 200
pub const max_written_exponent = 9_999

// No digit of a number is worth less than ten to this power.
const finest = -max_written_exponent - max_length

type Exponent = Int where finest <= it <= max_written_exponent

// coefficient × 10^exponent. A value has many forms, so use `compare` and not `==`.
pub type Number { coefficient: Integer, pub readonly exponent: Exponent }

// The exact value, as a whole number of the finest unit that there is. Claims compare these.
pub spec fn Number.value(self) -> Int { @coefficient.value() * big.power(10, @exponent - finest) }

// Reads a text such as "12", "-0.50", ".5" or "6.02E+23".
pub fn parse(text: Str) -> Number? {
  // It accepts every numeral that's within the limits, and nothing else.
  claim (result is not none)
    == (text.size <= max_length
      and numeral_of(text) is some(numeral)
      and numeral.exponent.abs() <= max_written_exponent)

  claim if result is some(number) { value_of(text) == number.value() }
  claim if result is some(number) { last_place_of(text) == number.exponent }

  if text.size > max_length { return none }

  (mantissa, exponent_text) = if text.has('E') { text.cut('E') } else { text.cut('e') }
  written_exponent = try (exponent_text else "0").to_int()
  if not -max_written_exponent <= written_exponent <= max_written_exponent { return none }

  is_negative = mantissa.starts_with("-")
  unsigned = if is_negative { mantissa.trim_prefix("-") } else { mantissa.trim_prefix("+") }
  (whole, after_point) = unsigned.cut('.')
  fraction = after_point else ""
  digits = try Nat.parse_decimal("{whole}{fraction}")
  Number {
    coefficient: Integer.from_sign_and_magnitude(is_negative, digits),
    exponent: written_exponent - fraction.size,
  }
}

fn with_zeros(whole: Integer, zeros: Size) -> Integer { whole.mul(Integer.from_int(10).pow(zeros)) }

// The number as a count of units of 10^unit.
fn Number.in_units(self, unit: Exponent) -> Integer {
  require unit <= @exponent
  claim result.value() * big.power(10, unit - finest) == @value()

  proof big.exponents_add(10, @exponent - unit, unit - finest)
  with_zeros(@coefficient, @exponent - unit)
}

// Returns -1, 0 or 1, as this number is less than, equal to or greater than `other`.
pub fn Number.compare(self, other: Number) -> Int {
  claim result == (@value() - other.value()).sign()

  unit = min(@exponent, other.exponent)
  @in_units(unit).compare(other.in_units(unit))
}

pub fn Number.is_negative(self) -> Bool {
  claim result == (@value() < 0)

  @coefficient.sign() < 0
}

// Whether this number is more than count × 10^unit, which may be outside a Number's range.
pub fn Number.exceeds(self, count: Number, unit: Int) -> Bool {
  claim result == is_more_than(@value(), count.value(), unit)

  spec (left, right) = (@exponent - finest, count.exponent - finest)
  proof big.exponents_add(10, left, max(-unit, 0))
  proof big.exponents_add(10, right, max(unit, 0))
  proof shared_zeros_cancel(
    @coefficient.value(),
    left + max(-unit, 0),
    count.coefficient.value(),
    right + max(unit, 0),
  )

  zeros = count.exponent + unit - @exponent
  if zeros < 0 {
    with_zeros(@coefficient, -zeros).compare(count.coefficient) > 0
  } else {
    @coefficient.compare(with_zeros(count.coefficient, zeros)) > 0
  }
}

proof fn shared_zeros_cancel(a: Int, a_zeros: Int, b: Int, b_zeros: Int) {
  require a_zeros >= 0, b_zeros >= 0

  claim (a * big.power(10, a_zeros) > b * big.power(10, b_zeros))
    == if b_zeros < a_zeros {
      a * big.power(10, a_zeros - b_zeros) > b
    } else {
      a > b * big.power(10, b_zeros - a_zeros)
    }
}

// The absolute difference.
pub fn Number.distance(self, other: Number) -> Number {
  claim result.value() == (@value() - other.value()).abs()

  unit = min(@exponent, other.exponent)
  Number { coefficient: @in_units(unit).sub(other.in_units(unit)).abs(), exponent: unit }
}

// Whether this number goes on to a smaller place than `other`, which could be it rounded or cut
// off.
pub fn Number.refines(self, other: Number) -> Bool {
  claim result
    == (@exponent < other.exponent
      and (@value() - other.value()).abs() < big.power(10, other.exponent - finest))

  one_in_last_place = Number { coefficient: Integer.from_int(1), exponent: other.exponent }
  @exponent < other.exponent and @distance(other).compare(one_in_last_place) < 0
}

// The first significant digit is worth ten to this power. Zero has none.
pub fn Number.first_place(self) -> Int? {
  claim result == first_place_of(@value())

  if @coefficient.is_zero() { return none }

  proof zeros_add_digits(@coefficient.magnitude.value(), @exponent - finest)
  @exponent + @coefficient.magnitude.decimal().size - 1
}

proof fn zeros_add_digits(whole: Int, zeros: Int) {
  require whole > 0, zeros >= 0

  claim decimal(whole * big.power(10, zeros)).size == decimal(whole).size + zeros

  if zeros > 0 { zeros_add_digits(whole, zeros - 1) }
}

// The digits of a number that isn't zero, with no zeros at either end. The first is worth 10^place.
pub data Digits { text: Text, place: Int }

pub fn Number.digits(self) -> Digits? {
  claim (result is none) == (@value() == 0)
  claim if result is some(Digits { text, place }) {
    zeros = place + 1 - text.size - finest
    text.size > 0
      and are_digits(text)
      and text[0] != '0'
      and text[text.size - 1] != '0'
      and zeros >= 0
      and value_of_digits(text, 10) * big.power(10, zeros) == @value().abs()
  }

  if @coefficient.is_zero() { return none }

  written = @coefficient.magnitude.decimal()
  Digits { text: written.trim_chars("0"), place: @exponent + written.size - 1 }
}

// Every digit, in scientific notation, as in "0", "1e-10" or "-2.5e3".
pub fn Number.scientific(self) -> Text {
  claim value_of(result) == @value()

  @scientific_count(0)
}

// The same, for how many times 10^unit the number is.
pub fn Number.scientific_count(self, unit: Int) -> Text {
  claim if @value() == 0 { result == "0" } else { value_of_count(result, unit) == @value() }

  Digits { text, place } = @digits() else return "0"
  sign = if @coefficient.negative { "-" } else { "" }
  point = if text.size > 1 { "." } else { "" }
  "{sign}{text[..1]}{point}{text[1..]}e{place - unit}"
}
