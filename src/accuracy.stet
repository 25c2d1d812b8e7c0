// How near to its reference a function's answer has to be.
import json { Json }
import ./answers { Answer }
import ./number { Number }
import ./runs { Stamp }

pub type DigitCount = Int where 1 <= it <= 100

// It's kept as the text that was sent.
pub type Amount = Text
  where number.parse(it) is some(amount) and not amount.is_negative(),
    "must be a decimal number that isn't below zero, with an exponent from -9999 to 9999, in at most 200 bytes"

fn read(amount: Amount) -> Number {
  claim number.value_of(amount) == result.value() and result.value() >= 0

  number.parse(amount) else panic("every Amount can be read")
}

// An answer may be off by `ulps` units in its reference's significant digit number `digits`, or
// else by `absolute`.
pub data Tolerance is Json { digits: DigitCount, ulps: Amount, absolute: Amount = "0" }

// A function's tolerance, as a specialist set it. `version` goes up with each change.
pub data Limit { tolerance: Tolerance, version: Int, by: Stamp }

// Whether the two have the same values, however they're written.
pub fn Tolerance.is_same_as(self, other: Tolerance) -> Bool {
  claim result
    == (@digits == other.digits
      and number.value_of(@ulps) == number.value_of(other.ulps)
      and number.value_of(@absolute) == number.value_of(other.absolute))

  @digits == other.digits
    and read(@ulps).compare(read(other.ulps)) == 0
    and read(@absolute).compare(read(other.absolute)) == 0
}

// A test's unit is ten to this power. A reference of zero has no unit.
spec fn Tolerance.unit_of(self, reference: Int) -> Int? {
  (try number.first_place_of(reference)) - (@digits - 1)
}

// README's rule for being over a limit, for the texts as they were sent.
pub spec fn Tolerance.forbids(self, answer: Answer, reference: Answer) -> Bool {
  (some(now), some(exact)) = (number.value_of(answer), number.value_of(reference)) else return false
  (some(ulps), some(absolute)) =
    (number.value_of(@ulps), number.value_of(@absolute)) else return false

  distance = (now - exact).abs()
  distance > absolute
    and (@unit_of(exact) is not some(unit) or number.is_more_than(distance, ulps, unit))
}

pub spec fn is_over(limit: Limit?, answer: Answer, reference: Answer) -> Bool {
  limit is some(set) and set.tolerance.forbids(answer, reference)
}

// The text is exactly how many units the answer is from the reference. There's none unless both are
// numbers, and the reference has a unit.
pub spec fn Tolerance.is_ulps_off(self, shown: Text?, answer: Answer, reference: Answer) -> Bool {
  if number.value_of(answer) is some(now)
      and number.value_of(reference) is some(exact)
      and @unit_of(exact) is some(unit) {
    shown is some(text)
      and if now == exact {
        text == "0"
      } else {
        number.value_of_count(text, unit) == (now - exact).abs()
      }
  } else {
    shown is none
  }
}

fn Tolerance.unit(self, reference: Number) -> Int? {
  claim result == @unit_of(reference.value())

  (try reference.first_place()) + 1 - @digits
}

pub fn Tolerance.is_exceeded_by(self, answer: Answer, reference: Answer) -> Bool {
  claim result == @forbids(answer, reference)

  // The harm: the very reference is called inaccurate.
  claim if number.value_of(answer) == number.value_of(reference) { not result }

  (:number(now), :number(exact)) = (answers.read(answer), answers.read(reference)) else return false
  @is_too_far(now, exact)
}

// The same, for numbers that have been read already.
pub fn Tolerance.is_too_far(self, now: Number, exact: Number) -> Bool {
  if @unit(exact) is some(unit) and now.compare_distance(exact, read(@ulps), unit) <= 0 {
    return false
  }

  now.compare_distance(exact, read(@absolute)) > 0
}

pub fn Tolerance.ulps_off(self, answer: Answer, reference: Answer) -> Text? {
  claim @is_ulps_off(result, answer, reference)

  (:number(now), :number(exact)) = (answers.read(answer), answers.read(reference)) else return none
  unit = try @unit(exact)
  now.distance(exact).scientific_count(unit)
}
