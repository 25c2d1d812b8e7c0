// Whether a group is stale and why, and how its refusal says so. A stale group can't be approved,
// and a decided one is never stale.
import error
import json { Json }
import server/http { Response }
import ./accuracy { Limit }
import ./changes { Change }
import ./review { Group }
import ./runs { GroupKey }
import ./state { State }
import ./suite { Test }

// `belied` has the id of a test whose refined reference shows its answer to be worse than the group
// says.
pub type Reason = new_limit | new_baseline | belied(Text)

// README's rule for an undecided group that isn't stale. The code below is proved against it.
pub spec fn is_fresh(state: State, key: GroupKey, group: Group) -> Bool {
  group.limit == state.limits.row(key.1) and has_fresh_changes(state, key, group.limit)
}

spec fn has_fresh_changes(state: State, key: GroupKey, limit: Limit?) -> Bool {
  every id: Text {
    if state.changes.row((key.0, id)) is some(change) and runs.group_of(key.0, change) == key {
      state.tests.row(id) is some(test) and is_fresh_change(test, change, limit)
    }
  }
}

spec fn is_fresh_change(test: Test, change: Change, limit: Limit?) -> Bool {
  is_shown_worse = test.reference != change.reference and change.is_worse_by(test.reference, limit)
  has_same_baseline(test, change) and not is_shown_worse
}

// The test is just as it was when the run was compared, or has only had refinements.
spec fn has_same_baseline(test: Test, change: Change) -> Bool {
  test.function == change.function
    and 0 <= test.revision - change.revision <= test.refinements
    and test.accepted?.answer == change.accepted
    and (test.reference == change.reference or test.revision > change.revision)
}

// Why one change makes its group stale, if it does.
pub fn of_change(
  state: State,
  key: GroupKey,
  group: Group,
  id: Str,
  test: Test,
  change: Change,
) -> Reason? {
  judge(state, key, group, () => by_test(id, test, change, group.limit))
}

// The reason of the first change in the group's list that has one.
pub fn of_group(state: State, key: GroupKey, group: Group) -> Reason? {
  judge(state, key, group, () => by_first_test(state, key, group.limit))
}

// Refuses a stale group. A refinement is blamed only if nothing else is wrong.
pub fn check_fresh(state: State, key: GroupKey, group: Group) {
  reason = of_group(state, key, group) else return
  if reason is :belied(_)
      and state.changes_in(key)
        .any((((_, id), change)) => has_new_baseline(state.test_of(id), change)) {
    fail refusal(:new_baseline)
  }

  fail refusal(reason)
}

// It only calls `by_tests` if it has to, since that may go through a full batch.
fn judge(state: State, key: GroupKey, group: Group, by_tests: fn() -> Reason?) -> Reason? {
  if group.decision is not none { return none }

  // A limit that has changed back has another version.
  if state.limits.get(key.1) != group.limit { return :new_limit }

  by_tests()
}

fn by_first_test(state: State, key: GroupKey, limit: Limit?) -> Reason? {
  claim (result is none) == has_fresh_changes(state, key, limit)

  found = state.changes_in(key)
  for done, ((_, id), change) in found {
    invariant every ((_, other), earlier) in found[..done] {
      state.tests.row(other) is some(test) and is_fresh_change(test, earlier, limit)
    }

    if by_test(id, state.test_of(id), change, limit) is some(reason) { return reason }
  }

  none
}

fn by_test(id: Str, test: Test, change: Change, limit: Limit?) -> Reason? {
  claim (result is none) == is_fresh_change(test, change, limit)

  if has_new_baseline(test, change) { return :new_baseline }
  if change.is_belied_by(test.reference, limit) { return :belied(id) }

  none
}

// Whether the test's baseline has changed since the comparison. The revisions alone would show
// that. Comparing the function and the texts too means that the kind hides nothing about this test,
// however the change came to be saved.
fn has_new_baseline(test: Test, change: Change) -> Bool {
  test.function != change.function
    or not test.baseline_revision() <= change.revision <= test.revision
    or test.accepted?.answer != change.accepted
    or (test.revision == change.revision and test.reference != change.reference)
}

// An error's own message can't hold text that a member wrote, such as a test's id. So that goes
// beside it, and `reply_naming_test` puts it in.
fn refusal(reason: Reason) -> error.Error {
  match reason {
    :new_limit | :new_baseline => error.conflict(
      "the baseline or the limit has changed since this run, so upload it again",
      code: "baseline_changed",
    )
    :belied(test) => error.with_sentence(
      error.conflict("a refined reference shows an answer to be worse", code: "baseline_changed"),
      `a refined reference shows the answer to test {test} to be worse than its group says, so upload the run again`,
      [("test", test)],
    )
  }
}

data Refusal is Json { error: Text, message: Text }

// Returns none unless the failure is a refusal that names a test.
pub fn reply_naming_test(failure: error.Error) -> Response? {
  some((sentence, [("test", test)])) = failure.sentence() else return none
  reply = Refusal { error: failure.client_code(), message: sentence.replace(`{test}`, test) }
  http.json(failure.status, json.encode(reply))
}
