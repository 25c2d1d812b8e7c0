import ./suite { Accepted }

fn test_with(accepted: Answer?, reference: Answer) -> Test {
  signed = accepted.map(answer => Accepted { answer, run: "run" })
  Test { function: "f", input: "x", reference, accepted: signed }
}

fn change(was: Answer?, now: Answer, reference: Answer = "1") -> Change {
  compare(test_with(was, reference), now) else panic("the answer didn't change")
}

test "only the very same text is unchanged" {
  expect compare(test_with("0.5", "1"), "0.5") is none
  expect compare(test_with("error", "1"), "error") is none
  expect change("0.5", "0.50").kind == :display_only
}

expect change("1.414213562", "1.414213563").move?.digit == 10
expect change("1.414213562e-90", "1.414213563e-90").move?.digit == 10
expect change("0.9999999999", "1").move?.digit == 11
expect change("0", "1e-99").move?.digit == 1
expect change("9", "-9").move?.digit == 0
expect change("0.5", "0.50").move is none
expect change("0.5", "error").move is none

test "an answer with no earlier number is measured from its reference" {
  expect change(each(none, some("error")), "3.142", reference: "3.14159265").move?.digit == 5
}

test "changes rank by how far they moved for their size" {
  largest_first = [
    change("1e-50", "2e-50"),
    change("100", "110"),
    change("1.000", "1.009"),
    change("5.000e80", "5.0025e80"),
    change("1.000", "0.998"),
    change("1e99", "1.000000001e99"),
    change("1", "1.0"),
  ]
  for i in 1..largest_first.size { expect largest_first[i - 1].rank() < largest_first[i].rank() }
}
