// What members do to the stored data. Each function that edits it runs inside one change, so if it
// fails partway, nothing is saved.
import error
import json { Json }
import server/saved_state { Tx }
import ./access
import ./answers { Answer }
import ./batches
import ./changes { Change }
import ./review { Approval, Group, Prose }
import ./runs { Firmware, GroupKey, Run, Stamp }
import ./state { ChangeKey, State }
import ./suite { Input, Name, Test }
import ./promises

pub data Definition is Json { id: Name, function: Name, input: Input, reference: Answer }
pub data Defined is Json { added: Int = 0, updated: Int = 0, unchanged: Int = 0 }

// Adds the tests that are new, and replaces the references of the others.
pub fn define_tests(edit state: State, tx: Tx, definitions: [Definition]) -> Defined {
  claim every id: Text {
    state.tests.row(id)?.accepted == (old state).tests.row(id)?.accepted
  }

  access.permit(tx.role, :define_tests)

  var defined = Defined {}
  for index, Definition { id, function, input, reference } in definitions {
    match state.tests.get(id) {
      none => {
        state.tests.insert(id, Test { function, input, reference })
        defined.added += 1
      }
      // Its accepted answer would be the answer to another question.
      some(test) if test.function != function or test.input != input => {
        redefined = error.conflict("can't change its function or input", code: "test_redefined")
        fail error.with_field(redefined, "tests[{index}]")
      }
      some(test) if test.reference == reference => defined.unchanged += 1
      some(test) => {
        state.tests.put(id, Test { ..test, reference, revision: test.revision + 1 })
        defined.updated += 1
      }
    }
  }

  defined
}

fn stamp(tx: Tx) -> Stamp {
  member = tx.members.get(tx.user_id) else panic("a signed-in caller is a member")
  Stamp { member: tx.user_id, name: member.name, at: tx.now }
}

pub data TestResult is Json { test: Name, answer: Answer }

// `changes` are by test id.
pub type Comparison { changes: List<(Text, Change)>, unchanged: Size, untested: Size }
  claim every (_, change) in @changes { change.has_true_kind() }

pub fn compare_results(state: State, results: [TestResult]) -> Comparison {
  // No changed answer is left out, and nothing else is put in.
  claim if succeeds {
    every sent in results {
      state.tests.row(sent.test) is some(test)
        and (test.accepted?.answer == sent.answer or any (id, change) in result.changes {
          id == sent.test and change.records(test, sent.answer)
        })
    }
  }

  claim if succeeds {
    every (id, change) in result.changes {
      state.tests.row(id) is some(test)
        and any sent in results { sent.test == id and change.records(test, sent.answer) }
    }
  }

  batches.check_distinct("results", results.map(each => each.test))

  var found = List<(Text, Change)>()
  for index, TestResult { test: id, answer } in results {
    test = state.tests.get(id) else {
      unknown = error.new(422, "isn't in the suite", code: "unknown_test")
      fail error.with_field(unknown, "results[{index}].test")
    }

    if changes.compare(test, answer) is some(change) { found.push((id, change)) }
  }

  unchanged = results.size - found.size
  Comparison { changes: found, unchanged, untested: state.tests.size() - results.size }
}

// Returns the new run, and its id.
pub fn save_run(
  edit state: State,
  edit tx: Tx,
  firmware: Firmware,
  comparison: Comparison,
) -> (Text, Run) {
  claim if succeeds {
    every (test, change) in comparison.changes { state.changes.row((result.0, test)) == change }
  }

  claim if succeeds and promises.counts_are_true(old state) { promises.counts_are_true(state) }
  claim if succeeds and promises.kinds_are_true(old state) { promises.kinds_are_true(state) }

  access.permit(tx.role, :upload_run)

  id = tx.new_id()
  Comparison { changes: found, unchanged, untested } = comparison
  run = Run { firmware, uploaded: stamp(tx), unchanged, changed: found.size, untested }
  state.runs.insert(id, run)

  save_groups(edit state, id, found)
  prove every (_, change) in found { state.groups.has(runs.group_of(id, change)) }
  save_changes(edit state, id, found)
  (id, run)
}

// How many of the changes belong in the group.
spec fn count_for(group: GroupKey, run: Str, found: [(Text, Change)]) -> Int {
  found.count(((_, change)) => runs.group_of(run, change) == group)
}

fn save_groups(edit state: State, run: Str, found: [(Text, Change)]) {
  claim every key: GroupKey {
    if count_for(key, run, found) == 0 {
      identical(state.groups.row(key), (old state).groups.row(key))
    } else {
      key.0 == run
        and (old state).groups.row(key) is none
        and state.groups.row(key) is some(group)
        and group.size == count_for(key, run, found)
        and group.explanation is none
        and group.decision is none
    }
  }

  sizes = group_sizes(run, found)
  for key, size in sizes { state.groups.insert(key, Group { size }) }
}

fn save_changes(edit state: State, run: Str, found: [(Text, Change)]) {
  claim every (test, change) in found { state.changes.row((run, test)) == change }
  claim every key: ChangeKey {
    identical(state.changes.row(key), (old state).changes.row(key))
      or (key.0 == run and any (test, change) in found {
        key.1 == test and identical(state.changes.row(key), some(change))
      })
  }

  claim every group: GroupKey {
    promises.held_by(state, group)
      == promises.held_by(old state, group) + count_for(group, run, found)
  }

  claim every id: Text {
    state.changes.count_in(:under(id))
      == (old state).changes.count_in(:under(id)) + if id == run { found.size } else { 0 }
  }

  for done, (test, change) in found {
    invariant every group: GroupKey {
      promises.held_by(state, group)
        == promises.held_by(old state, group) + count_for(group, run, found[..done])
    }

    invariant every id: Text {
      state.changes.count_in(:under(id))
        == (old state).changes.count_in(:under(id)) + if id == run { done } else { 0 }
    }

    state.changes.insert((run, test), change)
  }
}

fn group_sizes(run: Str, found: [(Text, Change)]) -> Map<GroupKey, Int> {
  claim every (_, change) in found { result.has(runs.group_of(run, change)) }
  claim every key, size in result { key.0 == run and size > 0 }
  claim every key: GroupKey { (result.get(key) else 0) == count_for(key, run, found) }

  var sizes = Map<GroupKey, Int>()
  for (_, change) in found { sizes.increment(runs.group_of(run, change)) }
  sizes
}

pub fn explain(edit state: State, tx: Tx, key: GroupKey, text: Prose) {
  access.permit(tx.role, :explain)

  var group = error.found(state.groups.get(key))
  group.explain(text, stamp(tx))
  state.groups.put(key, group)
}

// Signs a group, and makes all of its answers the baseline.
pub fn approve(edit state: State, tx: Tx, key: GroupKey, approval: Approval) {
  access.permit(tx.role, :decide)

  var group = error.found(state.groups.get(key))
  group.approve(approval, stamp(tx))
  state.groups.put(key, group)

  if state.has_stale_change(key) {
    fail error.conflict(
      "the baseline has changed since this run, so upload it again",
      code: "baseline_changed",
    )
  }

  accept_answers(edit state, key)
}

fn accept_answers(edit state: State, key: GroupKey) {
  claim identical(state, State { ..old state, tests: state.tests })
  claim every id: Text {
    if state.changes.row((key.0, id)) is some(change) and runs.group_of(key.0, change) == key {
      (old state).tests.row(id) is some(was)
        and state.tests.row(id) is some(now)
        and now.is_accepting(was, change.answer, key.0)
    } else {
      state.tests.row(id) == (old state).tests.row(id)
    }
  }

  before = copy state
  found = before.changes_in(key)
  for done, ((run, id), change) in found {
    invariant every i in 0..done {
      before.tests.row(found[i].0.1) is some(was)
        and state.tests.row(found[i].0.1) is some(now)
        and now.is_accepting(was, found[i].1.answer, key.0)
    }

    invariant every other: Text {
      state.tests.row(other) == before.tests.row(other)
        or any i in 0..done { found[i].0.1 == other }
    }

    state.tests.put(id, before.test_of(id).accepting(change.answer, run))
  }
}

pub fn reject(edit state: State, tx: Tx, key: GroupKey, comment: Prose) {
  access.permit(tx.role, :decide)

  var group = error.found(state.groups.get(key))
  group.reject(comment, stamp(tx))
  state.groups.put(key, group)
}

// Frees the room that a run takes. One with a specialist's decision in it is kept as the record.
pub fn delete_run(edit state: State, tx: Tx, id: Str) {
  claim if succeeds and promises.counts_are_true(old state) { promises.counts_are_true(state) }

  access.permit(tx.role, :delete_run)

  if not state.runs.has(id) { fail error.not_found() }
  if state.groups.all().under(id).values().any(group => group.decision is not none) {
    fail error.conflict("a group of this run has been decided", code: "already_decided")
  }

  state.runs.remove(id)
  _ = state.groups.remove_range(:under(id))
  _ = state.changes.remove_range(:under(id))
  prove every key: GroupKey {
    if key.0 != id {
      promises.held_by(state, key) == promises.held_by(old state, key)
    }
  } by {
    promises.holds_the_same(state, old state, key)
  }

  prove every key: GroupKey {
    if key.0 == id { promises.held_by(state, key) == 0 }
  }

  prove every key: GroupKey {
    state.groups.row(key) == if key.0 == id { none } else { (old state).groups.row(key) }
  }
}
