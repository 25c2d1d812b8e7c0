// The sign of a sum of three numbers, which may be thousands of places apart. It's exact, and takes
// no longer for the zeros that lie between them, so a write has time to judge a full batch.
import big { Integer }

// coefficient × 10^zeros
pub data Term { coefficient: Integer, zeros: Size }

pub spec fn Term.value(self) -> Int { @coefficient.value() * big.power(10, @zeros) }

pub fn with_zeros(whole: Integer, zeros: Size) -> Integer {
  whole.mul(Integer.from_int(10).pow(zeros))
}

// Returns -1, 0 or 1.
pub fn sign_of(a: Term, b: Term, c: Term) -> Int {
  claim result == (a.value() + b.value() + c.value()).sign()

  if a.zeros < b.zeros { return sign_of(b, a, c) }
  if b.zeros < c.zeros { return sign_of(a, c, b) }

  // Across a gap of this many places, whatever is above outweighs all that's below. So a wider gap
  // gives the same sign.
  bits = max(b.coefficient.magnitude.bit_length(), c.coefficient.magnitude.bit_length())
  wide = bits / 3 + 1
  upper = with_zeros(a.coefficient, min(a.zeros - b.zeros, wide)).add(b.coefficient)
  with_zeros(upper, min(b.zeros - c.zeros, wide)).add(c.coefficient).sign()
}
