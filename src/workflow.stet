// What members do to the stored data. Each function runs inside one change, so if it fails partway,
// nothing is saved.
import error
import json { Json }
import server/saved_state { Tx }
import ./access
import ./answers { Answer }
import ./batches
import ./changes { Change }
import ./review { Approval, Group, Prose }
import ./runs { Firmware, GroupKey, Run, Stamp }
import ./state { State }
import ./suite { Accepted, Input, Name, Test }

pub data Definition is Json { id: Name, function: Name, input: Input, reference: Answer }
pub data Defined is Json { added: Int = 0, updated: Int = 0, unchanged: Int = 0 }

// Adds the tests that are new, and replaces the references of the others.
pub fn define_tests(edit state: State, tx: Tx, definitions: [Definition]) -> Defined {
  access.permit(tx.role, :define_tests)

  var defined = Defined {}
  for index, Definition { id, function, input, reference } in definitions {
    match state.tests.get(id) {
      none => {
        state.tests.insert(id, Test { function, input, reference })
        defined.added += 1
      }
      // Its accepted answer would be the answer to another question.
      some(test) if test.function != function or test.input != input => {
        redefined = error.conflict("can't change its function or input", code: "test_redefined")
        fail error.with_field(redefined, "tests[{index}]")
      }
      some(test) if test.reference == reference => defined.unchanged += 1
      some(test) => {
        state.tests.put(id, Test { ..test, reference, revision: test.revision + 1 })
        defined.updated += 1
      }
    }
  }

  defined
}

fn stamp(tx: Tx) -> Stamp {
  member = tx.members.get(tx.user_id) else panic("a signed-in caller is a member")
  Stamp { member: tx.user_id, name: member.name, at: tx.now }
}

pub data TestResult is Json { test: Name, answer: Answer }

// `changes` are by test id.
pub data Comparison { changes: List<(Text, Change)>, unchanged: Size, untested: Size }

pub fn compare_results(state: State, results: [TestResult]) -> Comparison {
  batches.check_distinct("results", results.map(each => each.test))

  var found = List<(Text, Change)>()
  for index, TestResult { test: id, answer } in results {
    test = state.tests.get(id) else {
      unknown = error.new(422, "isn't in the suite", code: "unknown_test")
      fail error.with_field(unknown, "results[{index}].test")
    }

    if changes.compare(test, answer) is some(change) { found.push((id, change)) }
  }

  unchanged = results.size - found.size
  Comparison { changes: found, unchanged, untested: state.tests.size() - results.size }
}

// Returns the new run, and its id.
pub fn save_run(
  edit state: State,
  edit tx: Tx,
  firmware: Firmware,
  comparison: Comparison,
) -> (Text, Run) {
  access.permit(tx.role, :upload_run)

  id = tx.new_id()
  Comparison { changes: found, unchanged, untested } = comparison
  run = Run { firmware, uploaded: stamp(tx), unchanged, changed: found.size, untested }
  state.runs.insert(id, run)

  var sizes = Map<GroupKey, Int>()
  for (test, change) in found {
    state.changes.insert((id, test), change)
    sizes.increment(runs.group_of(id, change))
  }

  for key, size in sizes { state.groups.insert(key, Group { size }) }
  (id, run)
}

pub fn explain(edit state: State, tx: Tx, key: GroupKey, text: Prose) {
  access.permit(tx.role, :explain)

  var group = error.found(state.groups.get(key))
  group.explain(text, stamp(tx))
  state.groups.put(key, group)
}

// Signs a group, and makes all of its answers the baseline.
pub fn approve(edit state: State, tx: Tx, key: GroupKey, approval: Approval) {
  access.permit(tx.role, :decide)

  var group = error.found(state.groups.get(key))
  group.approve(approval, stamp(tx))
  state.groups.put(key, group)

  for ((run, id), change) in state.changes_in(key) {
    test = state.test_of(id)
    if change.is_stale(test) {
      fail error.conflict(
        "the baseline has changed since this run, so upload it again",
        code: "baseline_changed",
      )
    }

    accepted = Accepted { answer: change.answer, run }
    state.tests.put(id, Test { ..test, accepted, revision: test.revision + 1 })
  }
}

pub fn reject(edit state: State, tx: Tx, key: GroupKey, comment: Prose) {
  access.permit(tx.role, :decide)

  var group = error.found(state.groups.get(key))
  group.reject(comment, stamp(tx))
  state.groups.put(key, group)
}

// Frees the room that a run takes. One with a specialist's decision in it is kept as the record.
pub fn delete_run(edit state: State, tx: Tx, id: Str) {
  access.permit(tx.role, :delete_run)

  if not state.runs.has(id) { fail error.not_found() }
  if state.groups.all().under(id).values().any(group => group.decision is not none) {
    fail error.conflict("a group of this run has been decided", code: "already_decided")
  }

  state.runs.remove(id)
  _ = state.groups.remove_range(:under(id))
  _ = state.changes.remove_range(:under(id))
}
