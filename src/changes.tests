import ./accuracy { Tolerance }
import ./runs { Stamp }
import ./suite { Accepted }

fn test_with(accepted: Answer?, reference: Answer) -> Test {
  signed = accepted.map(answer => Accepted { answer, run: "run" })
  Test { function: "f", input: "x", reference, accepted: signed }
}

fn change(was: Answer?, now: Answer, reference: Answer = "1", limit: Limit? = none) -> Change {
  compare(test_with(was, reference), now, limit) else panic("the answer didn't change")
}

test "only the very same text is unchanged" {
  expect compare(test_with("0.5", "1"), "0.5", none) is none
  expect compare(test_with("error", "1"), "error", none) is none
  expect change("0.5", "0.50").kind == :display_only
}

expect change("1.414213562", "1.414213563").move?.digit == 10
expect change("1.414213562e-90", "1.414213563e-90", "1.4e-90").move?.digit == 10
expect change("0.9999999999", "1").move?.digit == 11
expect change("0", "1e-99", "0").move?.digit == 100
expect change("9", "-9").move?.digit == 0
expect change("0.5", "0.50").move is none
expect change("0.5", "error").move is none

test "an answer with no earlier number is measured from its reference" {
  expect change(each(none, some("error")), "3.142", reference: "3.14159265").move?.digit == 5
}

test "changes rank by how far they moved for their size" {
  largest_first = [
    change("1e-50", "2e-50", "1e-50"),
    change("100", "110", "100"),
    change("1.000", "1.009"),
    change("5.000e80", "5.0025e80", "5e80"),
    change("1.000", "0.998"),
    change("1e99", "1.000000001e99", "1e99"),
    change("1", "1.0"),
  ]
  for i in 1..largest_first.size { expect largest_first[i - 1].rank() < largest_first[i].rank() }
}

// A whole number with few digits that aren't zeros, of any length up to 15.
data Drawn { digits: i16, zeros: Zeros }
type Zeros = Int where 0 <= it <= 10

fn Drawn.whole(self) -> Int { Int(@digits) * Int(10).pow(@zeros) }

// The harm: a reviewer reads a group's top, and a larger move is below it. A move with no accepted
// answer is from the reference.
test "of two moves against one reference, the larger ranks first" (
  reference: Drawn,
  a: (Drawn?, Drawn),
  b: (Drawn?, Drawn),
  exponent: i8,
) {
  moves = [a, b].map(((was, now)) => {
    size = (now.whole() - (was else reference).whole()).abs()
    accepted: Answer? = was.map(drawn => "{drawn.whole()}.0e{exponent}")
    (size, change(accepted, "{now.whole()}e{exponent}", "{reference.whole()}e{exponent}").rank())
  })

  expect (moves[0].0 > moves[1].0) == (moves[0].1 < moves[1].1)
}

test "a new value that's over the limit has one of the two kinds that say so" {
  by = Stamp { member: "sam", name: "sam", at: Moment.epoch() }
  limit = Limit { tolerance: Tolerance { digits: 2, ulps: "1" }, version: 1, by }
  expect change("1.1", "1.2", limit: limit).kind == :farther_over_limit
  expect change(each(none, some("error"), some("1.3"), some("0.8")), "1.2", limit: limit).kind
    == :over_limit
  expect change("1.2", "1.20", limit: limit).kind == :display_only

  was: Answer? = each(none, some("error:old"), some("1.3"), some("0.9"), some("1"))
  (now, reference) = each(("1.1", "1"), ("error", "1"), ("5", "error"), ("error", "error"))
  expect change(was, now, reference, limit).kind == change(was, now, reference).kind
}
