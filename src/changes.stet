// One test's changed answer: what it was compared with, its kind, and how far it moved.
import server/store
import ./accuracy { Limit }
import ./answers { Answer }
import ./kinds { Kind }
import ./number { Number }
import ./suite { Name, Test }

// Only `compare` makes one, and nothing edits it, so its kind is always that of its answers under
// its group's limit. `revision`, `accepted` and `reference` are the test's, as they were at the
// comparison.
pub type Change {
  pub readonly function: Name,
  pub readonly revision: Int,
  pub readonly accepted: Answer?,
  pub readonly answer: Answer,
  pub readonly reference: Answer,
  pub readonly kind: Kind,
  pub readonly move: Move?,
}

pub Change is store.Row

// The size of a difference beside its test's reference, so that answers of any scale can be sorted
// together. `digit` is the reference's significant digit where the difference begins, which is 0 or
// less above the first, and `lead` is the difference's own first digits. A change keeps the one
// that it was saved with, which an earlier version counted from the larger of the two numbers.
pub data Move { digit: Int, lead: Size }

const lead_digits = 16

// Its kind is the one that README gives for its texts, under this limit.
pub spec fn Change.has_true_kind(self, limit: Limit?) -> Bool {
  @kind.describes(@accepted, @answer, @reference, limit)
}

// The change is this answer's, on the test as it stands, and has the kind that their texts give.
pub spec fn Change.records(self, test: Test, answer: Answer, limit: Limit?) -> Bool {
  @answer == answer
    and @function == test.function
    and @revision == test.revision
    and @accepted == test.accepted?.answer
    and @reference == test.reference
    and @has_true_kind(limit)
}

// README's rule for `moved_at_digit`, for the texts as they were sent.
spec fn digit_of_move(accepted: Answer?, answer: Answer, reference: Answer) -> Int? {
  was = if accepted is some(text) { number.value_of(text) } else { none }
  (now, exact) = (try number.value_of(answer), number.value_of(reference))
  (origin, scale) = (try (was else exact), try (exact else was))
  (number.first_place_of(scale) else 0) - (try number.first_place_of(now - origin)) + 1
}

// Returns none if the answer is the accepted one, letter for letter.
pub fn compare(test: Test, answer: Answer, limit: Limit?) -> Change? {
  claim (result is none) == (test.accepted is some(signed) and signed.answer == answer)
  claim if result is some(change) { change.records(test, answer, limit) }
  claim if result is some(change) {
    change.move?.digit == digit_of_move(test.accepted?.answer, answer, test.reference)
  }

  accepted: Answer? = test.accepted?.answer
  if accepted == answer { return none }

  was = accepted.map(text => answers.read(text))
  (now, reference) = (answers.read(answer), answers.read(test.reference))

  // Where only one of the accepted answer and the reference is a number, it stands for both.
  move = match (was, now, reference) {
    (some(:number(from)), :number(to), :number(exact)) => measure(from.distance(to), exact)
    (some(:number(from)), :number(to), _) => measure(from.distance(to), from)
    (_, :number(to), :number(exact)) => measure(exact.distance(to), exact)
    else => none
  }

  Change {
    function: test.function,
    revision: test.revision,
    accepted,
    answer,
    reference: test.reference,
    kind: kinds.classify_under(limit, was, now, reference),
    move,
  }
}

// Returns none if the difference is zero. A `scale` of zero counts as 1.
fn measure(difference: Number, scale: Number) -> Move? {
  gap = try difference.digits()
  first_place = scale.first_place() else 0
  lead = gap.text.first_bytes(lead_digits).pad_end(lead_digits, '0').to_int()
  Move { digit: first_place - gap.place + 1, lead: lead else panic("these are 16 digits") }
}

// Sorting by this puts the largest differences first, and those that have no size last.
pub type Rank = (Int, Int)

fn rank_of(move: Move?) -> Rank {
  if move is some(size) { (size.digit, -size.lead) } else { (Int.max_value(), 0) }
}

pub fn Change.rank(self) -> Rank { rank_of(@move) }

// The rank of the answer's distance from the reference that it was compared with.
pub fn Change.distance_rank(self) -> Rank {
  (:number(now), :number(exact)) =
    (answers.read(@answer), answers.read(@reference)) else return rank_of(none)
  rank_of(measure(now.rough_distance(exact, lead_digits), exact))
}

// README's four ways for an answer to be worse than its group says, by another reference.
pub spec fn Change.is_worse_by(self, reference: Answer, limit: Limit?) -> Bool {
  drift = kinds.drift(@accepted, @answer, reference)
  is_new_value = @accepted is not some(was) or number.value_of(was) != number.value_of(@answer)
  is_better = if drift is some(amount) {
    amount < 0
  } else {
    @answer == reference and number.value_of(reference) is none
  }

  is_over_twice_as_far = number.value_of(@answer) is some(now)
    and number.value_of(@reference) is some(shown)
    and number.value_of(reference) is some(exact)
    and (now - exact).abs() > 2 * (now - shown).abs()

  (drift is some(amount) and amount > 0 and @kind is not :farther | :farther_over_limit)
    or (is_new_value
      and accuracy.is_over(limit, @answer, reference)
      and @kind is not :over_limit | :farther_over_limit)
    or (@kind is :closer | :expected_error and not is_better)
    or (@kind is :over_limit | :farther_over_limit and is_over_twice_as_far)
}

// Whether a newer reference shows the answer to be worse than its kind says, or than the distance
// that a waiver would be signed on. A refinement can do that, as 1.4199 does to a move from 1.42 to
// 1.41, which was closer to 1.41.
pub fn Change.is_belied_by(self, reference: Answer, limit: Limit?) -> Bool {
  claim result == (reference != @reference and @is_worse_by(reference, limit))

  if reference == @reference { return false }

  was = @accepted.map(text => answers.read(text))
  (now, newest) = (answers.read(@answer), answers.read(reference))
  if @kind.needs_waiver()
      and (now, newest, answers.read(@reference))
        is (:number(answer), :number(exact), :number(shown))
      and answer.is_over_twice_as_far(exact, shown) {
    return true
  }

  @kind.hides(kinds.classify_under(limit, was, now, newest))
}
