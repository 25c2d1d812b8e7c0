// The kinds of change that an answer can make.
import json { Json }
import ./accuracy { Limit }
import ./answers { Answer, Reading }
import ./number { Number }

pub type Trend = regression | neutral | improvement

// A run lists its groups in this order, so the ones that need the most care come first.
pub table Kind       | trend: Trend {
  newly_error        | :regression  // an error that the reference doesn't have, and there was none
  missing_error      | :regression  // a new number, where the reference is an error
  different_error    | :regression  // one error became another, which isn't the reference's
  farther_over_limit | :regression
  over_limit         | :regression  // over its function's limit, though it's no farther than before
  farther            | :regression
  no_longer_error    | :neutral      // It's a number now, but nothing says that it's a good one.
  first_answer       | :neutral      // a number, for a test that had no accepted answer
  equally_far        | :neutral      // It crossed to the other side of the reference.
  display_only       | :neutral      // the same value in a different text
  expected_error     | :improvement  // the reference's own error
  closer             | :improvement
}

pub Kind is Json
pub Trend is Json

// README's table of kinds, for the texts as they were sent. An answer that has no value is an
// error.
pub spec fn Kind.describes(
  self,
  accepted: Answer?,
  answer: Answer,
  reference: Answer,
  limit: Limit?,
) -> Bool {
  was = if accepted is some(text) { number.value_of(text) } else { none }
  (now, exact) = (number.value_of(answer), number.value_of(reference))
  was_error = accepted is not none and was is none
  farther_by = drift(accepted, answer, reference)
  is_farther = farther_by is some(amount) and amount > 0
  is_over = accuracy.is_over(limit, answer, reference)

  match self {
    :newly_error => now is none and answer != reference and not was_error
    :missing_error => now is not none and exact is none and now != was
    :different_error => now is none and answer != reference and was_error
    :farther_over_limit => is_farther and is_over
    :over_limit => not is_farther and now != was and is_over
    :farther => is_farther and not is_over
    :no_longer_error => now is not none and exact is not none and was_error and not is_over
    :first_answer => now is not none and exact is not none and accepted is none and not is_over
    :equally_far => farther_by == 0 and now != was and not is_over
    :display_only => now is not none and now == was
    :expected_error => now is none and answer == reference
    :closer => farther_by is some(amount) and amount < 0 and not is_over
  }
}

// So to say that a change's kind describes it is to say which kind it has.
pub proof fn kinds_do_not_overlap(
  a: Kind,
  b: Kind,
  was: Answer?,
  now: Answer,
  reference: Answer,
  limit: Limit?,
) {
  require a.describes(was, now, reference, limit), b.describes(was, now, reference, limit)

  claim a == b
}

// How much farther from the reference the answer is than the accepted one, if all three are
// numbers.
pub spec fn drift(accepted: Answer?, answer: Answer, reference: Answer) -> Int? {
  was = try number.value_of(try accepted)
  (now, exact) = (try number.value_of(answer), try number.value_of(reference))
  (now - exact).abs() - (was - exact).abs()
}

spec fn gap(a: Number, b: Number) -> Int { (a.value() - b.value()).abs() }

// The answer is the error that it should be, or a number that's nearer than the one before.
pub spec fn is_better(accepted: Reading?, answer: Reading, reference: Reading) -> Bool {
  match (accepted, answer, reference) {
    (_, :error(shown), :error(wanted)) => shown == wanted
    (some(:number(was)), :number(now), :number(exact)) => gap(now, exact) < gap(was, exact)
    else => false
  }
}

// The kind of change from the accepted answer, if the test has one, to an answer with another text.
pub fn classify_under(
  limit: Limit?,
  accepted: Reading?,
  answer: Reading,
  reference: Reading,
) -> Kind {
  kind = classify(accepted, answer, reference)
  is_over = limit is some(set)
    and answer is :number(now)
    and reference is :number(exact)
    and set.tolerance.is_too_far(now, exact)
  if is_over { when_over_limit(kind) } else { kind }
}

// The same, with no limit.
fn classify(accepted: Reading?, answer: Reading, reference: Reading) -> Kind {
  // Between numbers, the kind says just what happened to the distance from the reference.
  claim if (accepted, answer, reference) is (some(:number(was)), :number(now), :number(exact)) {
    (result == :display_only) == (now.value() == was.value())
      and (result == :closer) == (gap(now, exact) < gap(was, exact))
      and (result == :farther) == (gap(now, exact) > gap(was, exact))
      and (result == :equally_far)
        == (now.value() != was.value() and gap(now, exact) == gap(was, exact))
  }

  // The harm: nothing passes as an improvement unless it is one, and only the text of an answer
  // can change in a group that says so.
  claim if result.trend == :improvement { is_better(accepted, answer, reference) }
  claim if result == :display_only {
    (accepted, answer) is (some(:number(was)), :number(now)) and was.value() == now.value()
  }

  // An error that shouldn't be there is always a regression.
  claim if answer is :error(_) and answer != reference { result.trend == :regression }

  match answer {
    :error(_) if answer == reference => :expected_error
    :error(_) => if accepted is some(:error(_)) { :different_error } else { :newly_error }
    :number(now) => classify_number(accepted, now, reference)
  }
}

fn classify_number(accepted: Reading?, now: Number, reference: Reading) -> Kind {
  if accepted is some(:number(was)) and was.compare(now) == 0 { return :display_only }

  :number(exact) = reference else return :missing_error
  match accepted {
    none => :first_answer
    some(:error(_)) => :no_longer_error
    some(:number(was)) => match now.compare_nearness(was, exact) {
      -1 => :closer
      0 => :equally_far
      else => :farther
    }
  }
}

// The kind that a change has instead, if its answer is over the function's limit.
fn when_over_limit(kind: Kind) -> Kind {
  match kind {
    :farther | :farther_over_limit => :farther_over_limit
    :closer | :equally_far | :first_answer | :no_longer_error | :over_limit => :over_limit
    :display_only => kind  // Its value is already accepted.
    :newly_error | :missing_error | :different_error | :expected_error => kind
  }
}

// Whether approving a group of this kind waives its function's limit.
pub fn Kind.needs_waiver(self) -> Bool { self is :farther_over_limit | :over_limit }

fn Kind.is_farther(self) -> Bool { self is :farther_over_limit | :farther }

// Whether signing a group of this kind would pass an answer of kind `actual` as better than it is.
pub fn Kind.hides(self, actual: Kind) -> Bool {
  (actual.is_farther() and not @is_farther())
    or (actual.needs_waiver() and not @needs_waiver())
    or (@trend == :improvement and actual.trend != :improvement)
}
