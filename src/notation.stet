// What decimal text means. This is only for claims, and shares no code with the reader or the
// printer in number.stet.
part of number

// The parts of a text such as "-12.50e3". `whole` and `fraction` are the digits around its point.
pub spec data Numeral { is_negative: Bool, whole: List<u8>, fraction: List<u8>, exponent: Int }

spec fn are_digits(text: [u8]) -> Bool {
  every byte in text { '0' <= byte <= '9' }
}

// A numeral is an optional sign, at least one digit with at most one point, and then an optional
// `e` or `E` with a whole number. It may be of any length.
pub spec fn numeral_of(text: [u8]) -> Numeral? {
  marker = text.find_where(byte => byte == 'e' or byte == 'E') else text.size
  exponent = if marker == text.size { 0 } else { try parsed_int(text[marker + 1..]) }

  has_sign = marker > 0 and (text[0] == '-' or text[0] == '+')
  (whole, after_point) = text[Int(has_sign)..marker].cut('.')
  fraction = after_point else []
  if whole.size + fraction.size == 0 or not are_digits(whole + fraction) { return none }

  Numeral { is_negative: text[0] == '-', whole, fraction, exponent }
}

// The text's exact value, in the units of `Number.value`. It's none if the text isn't a numeral, or
// has a digit that's worth less than one of those units.
pub spec fn value_of(text: [u8]) -> Int? { value_of_count(text, 0) }

// The same, for a text that says how many times 10^unit something is.
pub spec fn value_of_count(text: [u8], unit: Int) -> Int? {
  Numeral { is_negative, whole, fraction, exponent } = try numeral_of(text)
  zeros = exponent + unit - fraction.size - finest
  if zeros < 0 { return none }

  digits = value_of_digits(whole + fraction, 10)
  (if is_negative { -digits } else { digits }) * big.power(10, zeros)
}

// The first significant digit of a value is worth ten to this power. Zero has none.
pub spec fn first_place_of(value: Int) -> Int? {
  if value == 0 { none } else { finest + decimal(value.abs()).size - 1 }
}

// The text's last written digit is worth ten to this power, even if it's a zero.
pub spec fn last_place_of(text: [u8]) -> Int? {
  numeral = try numeral_of(text)
  numeral.exponent - numeral.fraction.size
}

// README's rule for a reference that refines the one that it replaces.
pub spec fn is_refinement(now: [u8], was: [u8]) -> Bool {
  (some(new_value), some(old_value)) = (value_of(now), value_of(was)) else return false
  (some(new_place), some(old_place)) = (last_place_of(now), last_place_of(was)) else return false
  new_place < old_place and (new_value - old_value).abs() < big.power(10, old_place - finest)
}

// Whether value > count × 10^unit. The power goes on the side where it's a whole number.
pub spec fn is_more_than(value: Int, count: Int, unit: Int) -> Bool {
  if unit < 0 { value * big.power(10, -unit) > count } else { value > count * big.power(10, unit) }
}

// `numeral_of` from the writer's side: a text that's put together from these parts has just these
// parts. `point` and `marker` are empty if they're left out.
pub proof fn every_spelling_is_read(
  sign: [u8],
  whole: [u8],
  point: [u8],
  fraction: [u8],
  marker: [u8],
  power: [u8],
) {
  require sign == "" or sign == "+" or sign == "-"
  require are_digits(whole), are_digits(fraction), whole.size + fraction.size > 0
  require point == "." or (point == "" and fraction == "")
  require if marker == "" {
    power == ""
  } else {
    (marker == "e" or marker == "E") and parsed_int(power) is not none
  }

  claim numeral_of(sign + whole + point + fraction + marker + power)
    == Numeral { is_negative: sign == "-", whole, fraction, exponent: parsed_int(power) else 0 }
}
