// What a calculator answers, and what a reference says it should.
import ./number { Number }

// An answer is kept as the text that was sent, since "0.5" and "0.50" are different displays.
pub type Answer = Text
  where try_read(it) is not none,
    "must be a decimal number with an exponent from -9999 to 9999, `error` or `error:NAME`, in at most 200 bytes"

// Two errors are the same only if their texts are.
pub type Reading = number(Number) | error(Text)

fn try_read(text: Str) -> Reading? {
  is_error = text == "error" or text.starts_with("error:")
  if is_error and text.size <= number.max_length {
    :error(text)
  } else {
    :number(try number.parse(text))
  }
}

pub fn read(answer: Answer) -> Reading {
  claim match result {
    :number(read) =>
      number.value_of(answer) == read.value() and number.last_place_of(answer) == read.exponent
    :error(text) => text == answer and text.starts_with("error") and number.value_of(answer) is none
  }

  try_read(answer) else panic("every Answer can be read")
}

// Whether a new reference only adds digits to the one that it replaces.
pub fn refines(now: Answer, was: Answer) -> Bool {
  claim result == number.is_refinement(now, was)

  (:number(longer), :number(shorter)) = (read(now), read(was)) else return false
  longer.refines(shorter)
}
