// The sign of a sum of three numbers, which may be thousands of places apart. It's exact, and takes
// no longer for the zeros that lie between them, so a write has time to judge a full batch.
import big { Integer }

// coefficient × 10^zeros
pub data Term { coefficient: Integer, zeros: Size }

pub spec fn Term.value(self) -> Int { @coefficient.value() * big.power(10, @zeros) }

pub fn with_zeros(whole: Integer, zeros: Size) -> Integer {
  claim result.value() == whole.value() * big.power(10, zeros)

  whole.mul(Integer.from_int(10).pow(zeros))
}

// Returns -1, 0 or 1.
pub fn sign_of(take a: Term, take b: Term, take c: Term) -> Int {
  claim result == (a.value() + b.value() + c.value()).sign()

  var high = a, middle = b, low = c
  if high.zeros < middle.zeros { swap(edit high, edit middle) }
  if middle.zeros < low.zeros { swap(edit middle, edit low) }
  if high.zeros < middle.zeros { swap(edit high, edit middle) }

  spec (x, y, z) = (high.coefficient.value(), middle.coefficient.value(), low.coefficient.value())
  proof shared_zeros_cancel(x, high.zeros, y, middle.zeros, z, low.zeros)
  sign_across(
    high.coefficient,
    high.zeros - middle.zeros,
    middle.coefficient,
    middle.zeros - low.zeros,
    low.coefficient,
  )
}

// The sum where `a` is `upper` places above `b`, which is `lower` places above `c`.
spec fn sum_across(a: Int, upper: Int, b: Int, lower: Int, c: Int) -> Int {
  (a * big.power(10, upper) + b) * big.power(10, lower) + c
}

fn sign_across(a: Integer, upper: Size, b: Integer, lower: Size, c: Integer) -> Int {
  claim result == sum_across(a.value(), upper, b.value(), lower, c.value()).sign()

  // Across a gap of this many places, whatever is above outweighs all that's below. So a wider gap
  // gives the same sign.
  bits = max(b.magnitude.bit_length(), c.magnitude.bit_length())
  wide = bits / 3 + 1
  proof three_bits_fit_a_digit(b.magnitude.bit_length(), wide)
  proof three_bits_fit_a_digit(c.magnitude.bit_length(), wide)
  proof wide_gaps_close(a.value(), upper, b.value(), lower, c.value(), wide)

  sum = with_zeros(with_zeros(a, min(upper, wide)).add(b), min(lower, wide)).add(c)
  prove sum.value()
    == sum_across(a.value(), min(upper, wide), b.value(), min(lower, wide), c.value())
  sum.sign()
}

proof fn shared_zeros_cancel(a: Int, a_zeros: Int, b: Int, b_zeros: Int, c: Int, c_zeros: Int) {
  require a_zeros >= b_zeros >= c_zeros >= 0

  spec sum = a * big.power(10, a_zeros) + b * big.power(10, b_zeros) + c * big.power(10, c_zeros)
  claim sum.sign() == sum_across(a, a_zeros - b_zeros, b, b_zeros - c_zeros, c).sign()

  big.exponents_add(10, a_zeros - b_zeros, b_zeros)
  big.exponents_add(10, b_zeros - c_zeros, c_zeros)
  prove sum == sum_across(a, a_zeros - b_zeros, b, b_zeros - c_zeros, c) * big.power(10, c_zeros)
}

proof fn three_bits_fit_a_digit(bits: Int, digits: Int) {
  require digits > 0, bits < 3 * digits

  claim 2 * big.power(2, bits) <= big.power(10, digits)

  if digits > 1 { three_bits_fit_a_digit(bits - 3, digits - 1) }
}

proof fn wide_gaps_close(a: Int, upper: Int, b: Int, lower: Int, c: Int, wide: Int) {
  require upper >= 0, lower >= 0, wide >= 0
  require b.abs() + c.abs() < big.power(10, wide)

  claim sum_across(a, upper, b, lower, c).sign()
    == sum_across(a, min(upper, wide), b, min(lower, wide), c).sign()

  big.exponents_add(10, max(upper - wide, 0), wide)
  big.exponents_add(10, max(lower - wide, 0), wide)
}
