// Decimal numbers with exact differences. Only `rough_distance` isn't exact, and it's just for
// ranking.
import big { Integer, Nat }
import ./sums { Term }

part notation

// These limits on a number's text are far beyond a calculator's, and bound the work of a
// difference.
pub const max_length = 200
pub const max_written_exponent = 9_999

// No digit of a number is worth less than ten to this power.
const finest = -max_written_exponent - max_length

type Exponent = Int where finest <= it <= max_written_exponent

// coefficient × 10^exponent. A value has many forms, so use `compare` and not `==`.
pub type Number { coefficient: Integer, pub readonly exponent: Exponent }

// The exact value, as a whole number of the finest unit that there is. Claims compare these.
pub spec fn Number.value(self) -> Int { @coefficient.value() * big.power(10, @exponent - finest) }

// Reads a text such as "12", "-0.50", ".5" or "6.02E+23".
pub fn parse(text: Str) -> Number? {
  // It accepts every numeral that's within the limits, and nothing else.
  claim (result is not none)
    == (text.size <= max_length
      and numeral_of(text) is some(numeral)
      and numeral.exponent.abs() <= max_written_exponent)

  claim if result is some(number) { value_of(text) == number.value() }
  claim if result is some(number) { last_place_of(text) == number.exponent }

  if text.size > max_length { return none }

  (mantissa, exponent_text) = if text.has('E') { text.cut('E') } else { text.cut('e') }
  written_exponent = try (exponent_text else "0").to_int()
  if not -max_written_exponent <= written_exponent <= max_written_exponent { return none }

  is_negative = mantissa.starts_with("-")
  unsigned = if is_negative { mantissa.trim_prefix("-") } else { mantissa.trim_prefix("+") }
  (whole, after_point) = unsigned.cut('.')
  fraction = after_point else ""
  digits = try Nat.parse_decimal("{whole}{fraction}")
  Number {
    coefficient: Integer.from_sign_and_magnitude(is_negative, digits),
    exponent: written_exponent - fraction.size,
  }
}

// The number as a count of units of 10^unit.
fn Number.in_units(self, unit: Exponent) -> Integer {
  require unit <= @exponent
  claim result.value() * big.power(10, unit - finest) == @value()

  proof big.exponents_add(10, @exponent - unit, unit - finest)
  sums.with_zeros(@coefficient, @exponent - unit)
}

// The number's value, times factor × 10^zeros.
fn Number.term(self, factor: Int, zeros: Size = 0) -> Term {
  claim result.value() == factor * @value() * big.power(10, zeros)

  proof big.exponents_add(10, @exponent - finest, zeros)
  Term { coefficient: @coefficient.mul_int(factor), zeros: @exponent - finest + zeros }
}

// Returns -1, 0 or 1, as this number is less than, equal to or greater than `other`.
pub fn Number.compare(self, other: Number) -> Int {
  claim result == (@value() - other.value()).sign()

  // `sign_of` takes three terms. A zero in `other`'s own place gives it no further gap to cross.
  zero = other.term(0)
  sums.sign_of(@term(1), other.term(-1), zero)
}

pub fn Number.is_negative(self) -> Bool {
  claim result == (@value() < 0)

  @coefficient.sign() < 0
}

// Compares the distance from `other` with count × 10^unit, which may be outside a Number's range.
pub fn Number.compare_distance(self, other: Number, count: Number, unit: Int = 0) -> Int {
  spec gap = (@value() - other.value()).abs()
  claim (result > 0) == is_more_than(gap, count.value(), unit)
  claim if unit == 0 { result == (gap - count.value()).sign() }

  (side, left, right) = (@compare(other), max(-unit, 0), max(unit, 0))
  sums.sign_of(@term(side, left), other.term(-side, left), count.term(-1, right))
}

// Returns -1, 0 or 1, as this number is nearer to `target` than `other` is, as near, or farther.
pub fn Number.compare_nearness(self, other: Number, target: Number) -> Int {
  claim result
    == ((@value() - target.value()).abs() - (other.value() - target.value()).abs()).sign()

  // The larger of the two is the farther if their midpoint is above the target.
  @compare(other) * sums.sign_of(@term(1), other.term(1), target.term(-2))
}

// Whether this number is more than twice as far from `far` as it is from `near`.
pub fn Number.is_over_twice_as_far(self, far: Number, near: Number) -> Bool {
  claim result == ((@value() - far.value()).abs() > 2 * (@value() - near.value()).abs())

  // A difference times its own sign is a distance.
  (once, twice) = (@compare(far), 2 * @compare(near))
  sums.sign_of(@term(once - twice), far.term(-once), near.term(twice)) > 0
}

// The absolute difference.
pub fn Number.distance(self, other: Number) -> Number {
  claim result.value() == (@value() - other.value()).abs()

  unit = min(@exponent, other.exponent)
  Number { coefficient: @in_units(unit).sub(other.in_units(unit)).abs(), exponent: unit }
}

// A number whose first `count` digits are the distance's, in the same places. Its later digits may
// be wrong. It takes no longer for the zeros that lie between two far-apart numbers.
pub fn Number.rough_distance(self, other: Number, count: Size) -> Number {
  (high, low) = if @exponent < other.exponent { (other, self) } else { (self, other) }
  if high.coefficient.is_zero() { return low.abs() }

  // Once `low` is all below those digits, it makes no difference to them how far below.
  top = low.first_place() else return high.abs()
  spare = max(high.exponent - count - 1 - top, 0)
  high.distance(Number { ..low, exponent: low.exponent + spare })
}

fn Number.abs(self) -> Number { Number { ..self, coefficient: @coefficient.abs() } }

// Whether this number goes on to a smaller place than `other`, which could be it rounded or cut
// off.
pub fn Number.refines(self, other: Number) -> Bool {
  claim result
    == (@exponent < other.exponent
      and (@value() - other.value()).abs() < big.power(10, other.exponent - finest))

  one_in_last_place = Number { coefficient: Integer.from_int(1), exponent: other.exponent }
  @exponent < other.exponent and @compare_distance(other, one_in_last_place) < 0
}

// The first significant digit is worth ten to this power. Zero has none.
pub fn Number.first_place(self) -> Int? {
  claim result == first_place_of(@value())

  if @coefficient.is_zero() { return none }

  proof zeros_add_digits(@coefficient.magnitude.value(), @exponent - finest)
  @exponent + @coefficient.magnitude.decimal().size - 1
}

proof fn zeros_add_digits(whole: Int, zeros: Int) {
  require whole > 0, zeros >= 0

  claim decimal(whole * big.power(10, zeros)).size == decimal(whole).size + zeros

  if zeros > 0 { zeros_add_digits(whole, zeros - 1) }
}

// The digits of a number that isn't zero, with no zeros at either end. The first is worth 10^place.
pub data Digits { text: Text, place: Int }

pub fn Number.digits(self) -> Digits? {
  claim (result is none) == (@value() == 0)
  claim result?.place == first_place_of(@value())
  claim if result is some(Digits { text, place }) {
    zeros = place + 1 - text.size - finest
    text.size > 0
      and are_digits(text)
      and text[0] != '0'
      and text[text.size - 1] != '0'
      and zeros >= 0
      and value_of_digits(text, 10) * big.power(10, zeros) == @value().abs()
  }

  if @coefficient.is_zero() { return none }

  proof zeros_add_digits(@coefficient.magnitude.value(), @exponent - finest)
  written = @coefficient.magnitude.decimal()
  Digits { text: written.trim_chars("0"), place: @exponent + written.size - 1 }
}

// Every digit, in scientific notation, as in "0", "1e-10" or "-2.5e3".
pub fn Number.scientific(self) -> Text {
  claim value_of(result) == @value()

  @scientific_count(0)
}

// The same, for how many times 10^unit the number is.
pub fn Number.scientific_count(self, unit: Int) -> Text {
  claim if @value() == 0 { result == "0" } else { value_of_count(result, unit) == @value() }

  Digits { text, place } = @digits() else return "0"
  sign = if @coefficient.negative { "-" } else { "" }
  point = if text.size > 1 { "." } else { "" }
  "{sign}{text[..1]}{point}{text[1..]}e{place - unit}"
}
