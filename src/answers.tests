expect read("1.5") is :number(_)
expect read("error") is :error(_)
expect read("error:divide by 0") is :error(_)

test "a text that's neither a number nor an error isn't an answer" {
  expect Answer.of(each("", "NaN", "Error", "errors", "1.2.3", "error:{"x".repeat(195)}")) is none
}
