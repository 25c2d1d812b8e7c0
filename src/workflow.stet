// What members do to the stored data. Each function that edits it runs inside one change, so if it
// fails partway, nothing is saved.
import error
import json { Json }
import server/saved_state { Tx }
import ./access { Role }
import ./accuracy { Limit, Tolerance }
import ./answers { Answer }
import ./kinds { Kind }
import ./number
import ./promises
import ./review { Approval, Prose }
import ./runs { GroupKey }
import ./staleness
import ./state { ChangeKey, State }
import ./suite { Input, Name, Test }

pub data Definition is Json { id: Name, function: Name, input: Input, reference: Answer }
pub data Defined is Json { added: Int = 0, updated: Int = 0, unchanged: Int = 0 }

spec fn is_defined(state: State, sent: Definition) -> Bool {
  state.tests.row(sent.id) is some(test)
    and (test.function, test.input, test.reference) == (sent.function, sent.input, sent.reference)
}

// A test that's given a new reference has the next revision, and keeps its baseline just if that's
// a refinement.
spec fn is_revised(was: Test, now: Test) -> Bool {
  if now.reference == was.reference { return now == was }

  is_refined = number.is_refinement(now.reference, was.reference)
  now.revision == was.revision + 1
    and now.refinements == if is_refined { was.refinements + 1 } else { 0 }
}

// Adds the tests that are new, and replaces the references of the others.
pub fn define_tests(edit state: State, tx: Tx, definitions: [Definition]) -> Defined {
  proved require definitions.all_distinct(sent => sent.id)

  // It alters no accepted answer, explanation or signature.
  claim identical(state, State { ..old state, tests: state.tests })
  claim every id: Text {
    state.tests.row(id)?.accepted == (old state).tests.row(id)?.accepted
  }

  claim every id: Text {
    if state.tests.row(id) is some(now) {
      if (old state).tests.row(id) is some(was) {
        is_revised(was, now)
      } else {
        now.refinements == 0
      }
    }
  }

  // Each test gets the reference that was sent, and no other test is touched.
  claim if succeeds {
    every sent in definitions { is_defined(state, sent) }
  }

  claim every id: Text {
    state.tests.row(id) == (old state).tests.row(id) or any sent in definitions { sent.id == id }
  }

  access.permit(tx.role, :define_tests)

  var defined = Defined {}
  for index, Definition { id, function, input, reference } in definitions {
    match state.tests.get(id) {
      none => {
        state.tests.insert(id, Test { function, input, reference })
        defined.added += 1
      }
      // Its accepted answer would be the answer to another question.
      some(test) if test.function != function or test.input != input => {
        redefined = error.conflict("can't change its function or input", code: "test_redefined")
        fail error.with_field(redefined, "tests[{index}]")
      }
      some(test) if test.reference == reference => defined.unchanged += 1
      some(test) => {
        state.tests.put(id, test.with_reference(reference))
        defined.updated += 1
      }
    }
  }

  defined
}

// Sets or replaces a function's limit, unless it already has these values.
pub fn set_limit(edit state: State, tx: Tx, function: Str, tolerance: Tolerance) {
  claim succeeds == (tx.role == Role.specialist.number and (old state).has_function(function))
  claim if succeeds {
    was = (old state).limits.row(function)
    state.limits.row(function) is some(now)
      and if was is some(limit) and limit.tolerance.is_same_as(tolerance) {
        now == limit
      } else {
        now.tolerance == tolerance and now.version == (was?.version else 0) + 1
      }
  }

  // Other functions' limits, the groups and the accepted answers stay as they are.
  claim identical(state, State { ..old state, limits: state.limits })
  claim every other: Text {
    other == function or state.limits.row(other) == (old state).limits.row(other)
  }

  access.permit(tx.role, :set_limit)

  if not state.has_function(function) { fail error.not_found() }

  current = state.limits.get(function)
  if current is some(limit) and limit.tolerance.is_same_as(tolerance) { return }

  version = (current?.version else 0) + 1
  state.limits.put(function, Limit { tolerance, version, by: runs.stamp(tx) })
}

spec fn is_undecided(state: State, key: GroupKey) -> Bool {
  state.groups.row(key) is some(group) and group.decision is none
}

pub fn explain(edit state: State, tx: Tx, key: GroupKey, text: Prose) {
  claim succeeds == (tx.role == Role.developer.number and is_undecided(old state, key))
  claim if succeeds { state.groups.row(key)?.explanation?.text == text }
  claim state.groups.differs_only_at((old state).groups, key)

  access.permit(tx.role, :explain)

  var group = error.found(state.groups.get(key))
  group.explain(text, runs.stamp(tx))
  state.groups.put(key, group)
}

// Signs a group, and makes all of its answers the baseline.
pub fn approve(edit state: State, tx: Tx, key: GroupKey, approval: Approval) {
  // A fair approval goes through, and no other does.
  claim succeeds
    == (tx.role == Role.specialist.number
      and (old state).groups.row(key) is some(group)
      and group.decision is none
      and group.explanation?.version == approval.explanation_version
      and staleness.is_fresh(old state, key, group)
      and (approval.comment is not none
        or (key.2 != "over_limit" and key.2 != "farther_over_limit")))

  // The signature is the caller's, and is on the very explanation that they named.
  claim if succeeds {
    state.groups.row(key) is some(group)
      and group.explanation == (old state).groups.row(key)?.explanation
      and group.explanation?.version == approval.explanation_version
      and group.decision is some(decision)
      and decision.verdict == :approved
      and decision.comment == approval.comment
      and decision.by.member == tx.user_id
  }

  // It signs no other group.
  claim every other: GroupKey {
    other == key or identical(state.groups.row(other), (old state).groups.row(other))
  }

  access.permit(tx.role, :decide)

  unsigned = error.found(state.groups.get(key))
  var signed = unsigned
  signed.approve(approval, runs.stamp(tx))
  staleness.check_fresh(state, key, unsigned)

  // This comes last, so that nobody writes a comment for an approval that would fail anyway.
  if approval.comment is none and Kind.from_name(key.2)?.needs_waiver() == true {
    unsaid = error.new(422, "has to say why the limit is waived", code: "comment_required")
    fail error.with_field(unsaid, "comment")
  }

  state.groups.put(key, signed)
  accept_answers(edit state, key)
}

fn accept_answers(edit state: State, key: GroupKey) {
  claim identical(state, State { ..old state, tests: state.tests })
  claim every id: Text {
    if state.changes.row((key.0, id)) is some(change) and runs.group_of(key.0, change) == key {
      (old state).tests.row(id) is some(was)
        and state.tests.row(id) is some(now)
        and now.is_accepting(was, change.answer, key.0)
    } else {
      state.tests.row(id) == (old state).tests.row(id)
    }
  }

  before = copy state
  found = before.changes_in(key)
  for done, ((run, id), change) in found {
    invariant every i in 0..done {
      before.tests.row(found[i].0.1) is some(was)
        and state.tests.row(found[i].0.1) is some(now)
        and now.is_accepting(was, found[i].1.answer, key.0)
    }

    invariant every other: Text {
      state.tests.row(other) == before.tests.row(other)
        or any i in 0..done { found[i].0.1 == other }
    }

    state.tests.put(id, before.test_of(id).accepting(change.answer, run))
  }
}

pub fn reject(edit state: State, tx: Tx, key: GroupKey, comment: Prose) {
  claim succeeds == (tx.role == Role.specialist.number and is_undecided(old state, key))

  // The harm: a regression that was turned down is left open to approval.
  claim if succeeds {
    state.groups.row(key)?.decision is some(decision)
      and decision.verdict == :rejected
      and decision.comment == comment
  }

  claim state.groups.differs_only_at((old state).groups, key)

  access.permit(tx.role, :decide)

  var group = error.found(state.groups.get(key))
  group.reject(comment, runs.stamp(tx))
  state.groups.put(key, group)
}

// Frees the room that a run takes. One with a specialist's decision in it is kept as the record.
pub fn delete_run(edit state: State, tx: Tx, id: Str) {
  claim succeeds
    == (tx.role == Role.admin.number
      and (old state).runs.row(id) is not none
      and every key: GroupKey { key.0 != id or (old state).groups.row(key)?.decision is none })

  // The run goes, and no other does.
  claim if succeeds { state.runs.row(id) is none }
  claim state.runs.differs_only_at((old state).runs, id)

  claim if succeeds and promises.counts_are_true(old state) { promises.counts_are_true(state) }

  access.permit(tx.role, :delete_run)

  if not state.runs.has(id) { fail error.not_found() }

  groups = state.groups.keys_in(:under(id))
  if groups.any(key => state.groups.get(key)?.decision is not none) {
    fail error.conflict("a group of this run has been decided", code: "already_decided")
  }

  state.runs.remove(id)
  remove_groups(edit state, id)
  remove_changes(edit state, id)
  prove every key: GroupKey {
    if key.0 != id {
      promises.held_by(state, key) == promises.held_by(old state, key)
    }
  } by {
    promises.holds_the_same(state, old state, key)
  }

  prove every key: GroupKey {
    if key.0 == id { promises.held_by(state, key) == 0 }
  }
}

fn remove_groups(edit state: State, run: Str) {
  claim every key: GroupKey {
    identical(state.groups.row(key), if key.0 == run { none } else { (old state).groups.row(key) })
  }

  keys = state.groups.keys_in(:under(run))
  for removed in keys {
    invariant every key: GroupKey {
      identical(state.groups.row(key), (old state).groups.row(key))
        or (key.0 == run and state.groups.row(key) is none)
    }

    state.groups.remove(removed)
  }
}

fn remove_changes(edit state: State, run: Str) {
  claim every key: ChangeKey {
    identical(
      state.changes.row(key),
      if key.0 == run { none } else { (old state).changes.row(key) },
    )
  }

  claim every id: Text {
    state.changes.count_in(:under(id))
      == if id == run { 0 } else { (old state).changes.count_in(:under(id)) }
  }

  keys = state.changes.keys_in(:under(run))
  for done, removed in keys {
    invariant every i in 0..done { state.changes.row(keys[i]) is none }
    invariant every key: ChangeKey {
      identical(state.changes.row(key), (old state).changes.row(key))
        or (key.0 == run and state.changes.row(key) is none)
    }

    invariant every id: Text {
      id == run or state.changes.count_in(:under(id)) == (old state).changes.count_in(:under(id))
    }

    state.changes.remove(removed)
  }
}
