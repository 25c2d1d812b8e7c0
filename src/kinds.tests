import ./answers { Answer }

fn kind(was: Answer?, now: Answer, reference: Answer) -> Kind {
  classify(was.map(answer => answers.read(answer)), answers.read(now), answers.read(reference))
}

const root_two = "1.41421356237309504880168872420969807857"

expect kind("1.414213561", "1.414213562", root_two) == :closer
expect kind("1.414213562", "1.414213563", root_two) == :farther
expect kind("1.414213562", "-1.414213562", root_two) == :farther
expect kind("0.4999", "0.5001", "0.5") == :equally_far
expect kind("1e-99", "0", "0") == :closer
expect kind("0", "1e-9999", "0") == :farther

test "a far digit of the reference settles a near tie" {
  expect kind("0.4999", "0.5001", "0.5{"0".repeat(150)}1") == :closer
  expect kind("0.5001", "0.4999", "0.5{"0".repeat(150)}1") == :farther
  expect kind("1e9999", "-1e9999", "1e-9999") == :farther
}

expect kind("0.5", "5.0E-1", "0.5") == :display_only
expect kind("0", "-0", "0") == :display_only
expect kind("1", "1.0", "error:domain") == :display_only

expect kind("1", "error:domain", "1") == :newly_error
expect kind("1", "error:memory", "error:domain") == :newly_error
expect kind("1", "error:domain", "error:domain") == :expected_error
expect kind("error", "error:domain", "error:domain") == :expected_error
expect kind("error:domain", "error:memory", "error:domain") == :different_error
expect kind("error:domain", "error:memory", "1") == :different_error
expect kind("error:domain", "0", "error:domain") == :missing_error
expect kind("1", "2", "error:domain") == :missing_error
expect kind("error:domain", "999", "1") == :no_longer_error

test "a first answer that's wrong about an error is kept apart from the other first answers" {
  expect kind(none, "1", "1") == :first_answer
  expect kind(none, "error", "1") == :newly_error
  expect kind(none, "1", "error") == :missing_error
  expect kind(none, "error", "error") == :expected_error
}

test "numbers are sorted as whole numbers would be" (was: i8, now: i8, exact: i8, exponent: i8) {
  (old_gap, new_gap) = ((Int(was) - exact).abs(), (Int(now) - exact).abs())
  expected: Kind = if was == now {
    :display_only
  } else if new_gap == old_gap {
    :equally_far
  } else if new_gap < old_gap {
    :closer
  } else {
    :farther
  }

  expect kind("{was}e{exponent}", "{now}.00e{exponent}", "{exact}0e{Int(exponent) - 1}") == expected
}

test "the kinds have README's order and trends" {
  expect Kind.all.map(kind => "{kind.name} {kind.trend.name}") == [
    "newly_error regression",
    "missing_error regression",
    "different_error regression",
    "farther_over_limit regression",
    "over_limit regression",
    "farther regression",
    "no_longer_error neutral",
    "first_answer neutral",
    "equally_far neutral",
    "display_only neutral",
    "expected_error improvement",
    "closer improvement",
  ]
}

// README's example: a reference is exact as it's written, however short.
expect kind("0.3333333333", "0.333", "0.333") == :closer
