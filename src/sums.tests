fn term(coefficient: Int, zeros: Size) -> Term {
  Term { coefficient: Integer.from_int(coefficient), zeros }
}

fn written_out(term: Term) -> Integer { with_zeros(term.coefficient, term.zeros) }

expect sign_of(term(1, 20_000), term(-10, 19_999), term(-1, 0)) == -1
expect sign_of(term(1, 0), term(0, 20_000), term(-1, 0)) == 0
expect sign_of(term(1, 1), term(-7, 0), term(-7, 0)) == -1

type Zeros = Int where 0 <= it <= 9

test "a sum has the sign that it has when it's written out" (
  a: (i8, Zeros),
  b: (i16, Zeros),
  c: (i16, Zeros),
) {
  (x, y, z) = (term(a.0, a.1), term(b.0, b.1), term(c.0, c.1))
  expect sign_of(x, y, z) == written_out(x).add(written_out(y)).add(written_out(z)).sign()
}
