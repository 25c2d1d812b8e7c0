// How a run's results are compared with the baseline, and then saved in groups.
import error
import json { Json }
import server/saved_state { Tx }
import ./access
import ./accuracy { Limit }
import ./answers { Answer }
import ./batches
import ./changes { Change, Rank }
import ./kinds { Kind }
import ./promises
import ./review { Group }
import ./runs { Firmware, GroupKey, Run }
import ./state { ChangeKey, State }
import ./suite { Name }

pub data TestResult is Json { test: Name, answer: Answer }

// For each group that needs a waiver, by its function and its kind's name: the rank of the largest
// distance from a reference, and the id of the test that has it.
type WorstTests = Map<(Text, Text), (Rank, Text)>

// `changes` are by test id, and the `limits` that they were judged by are by function.
pub type Comparison {
  changes: List<(Text, Change)>,
  limits: Map<Text, Limit>,
  worst: WorstTests,
  unchanged: Size,
  untested: Size,
}
  claim every (_, change) in @changes { change.has_true_kind(@limits.get(change.function)) }

// No more of its groups than this will be saved with a copy of a limit.
pub fn Comparison.most_limit_copies(self) -> Size {
  min(@changes.size, @limits.size * Kind.all.size)
}

spec fn is_unchanged(state: State, sent: TestResult) -> Bool {
  state.tests.row(sent.test)?.accepted?.answer == sent.answer
}

pub fn compare_results(state: State, results: [TestResult]) -> Comparison {
  // No changed answer is left out, and nothing else is put in.
  claim if succeeds {
    every sent in results {
      state.tests.row(sent.test) is some(test)
        and (test.accepted?.answer == sent.answer or any (id, change) in result.changes {
          id == sent.test and change.records(test, sent.answer, state.limits.row(test.function))
        })
    }
  }

  claim if succeeds {
    every (id, change) in result.changes {
      state.tests.row(id) is some(test) and any sent in results {
        sent.test == id and change.records(test, sent.answer, state.limits.row(test.function))
      }
    }
  }

  // Each change is judged by its own function's limit.
  claim if succeeds {
    every (_, change) in result.changes {
      result.limits.get(change.function) == state.limits.row(change.function)
    }
  }

  claim if succeeds { are_worst(result.worst, result.changes) }

  // A batch is refused only for a test that's unknown or comes twice.
  claim succeeds
    == (results.all_distinct(sent => sent.test)
      and every sent in results { state.tests.row(sent.test) is not none })

  // The counts are of the results that were sent, and of the tests that they leave out.
  claim if succeeds {
    result.unchanged == results.count(sent => is_unchanged(state, sent))
      and result.changes.size == results.count(sent => not is_unchanged(state, sent))
  }

  claim if succeeds {
    result.untested
      == state.tests.entries().count(((id, _)) => not results.any(sent => sent.test == id))
  }

  batches.check_distinct("results", results.map(each => each.test))

  var found = List<(Text, Change)>(), limits = Map<Text, Limit>()
  for index, TestResult { test: id, answer } in results {
    test = state.tests.get(id) else {
      unknown = error.new(422, "isn't in the suite", code: "unknown_test")
      fail error.with_field(unknown, "results[{index}].test")
    }

    limit = state.limits.get(test.function)
    change = changes.compare(test, answer, limit) else continue
    found.push((id, change))
    if limit is some(set) { limits[test.function] = set }
  }

  proof each_result_covers_one_test(state, results)
  unchanged = results.size - found.size
  untested = state.tests.size() - results.size
  worst = worst_tests(found)
  Comparison { changes: found, limits, worst, unchanged, untested }
}

// Each group that needs a waiver has a worst test, and no other does. It's one of the group's own,
// and no answer there ranks before it.
spec fn are_worst(worst: WorstTests, found: [(Text, Change)]) -> Bool {
  (every (id, change) in found {
    if change.kind is :over_limit | :farther_over_limit {
      worst.get((change.function, change.kind.name)) is some(first)
        and first <= (change.distance_rank(), id)
    }
  })
    and every group, first in worst {
      any (id, change) in found {
        change.kind is :over_limit | :farther_over_limit
          and group == (change.function, change.kind.name)
          and first == (change.distance_rank(), id)
      }
    }
}

fn worst_tests(found: [(Text, Change)]) -> WorstTests {
  claim are_worst(result, found)

  var worst: WorstTests = Map()
  for (id, change) in found {
    if not change.kind.needs_waiver() { continue }

    group: (Text, Text) = (change.function, change.kind.name)
    candidate = (change.distance_rank(), id)
    if worst.get(group) is not some(so_far) or candidate < so_far { worst[group] = candidate }
  }

  worst
}

proof fn each_result_covers_one_test(state: State, results: [TestResult]) {
  require results.all_distinct(sent => sent.test)
  require every sent in results { state.tests.row(sent.test) is not none }

  claim state.tests.entries().count(((id, _)) => results.any(sent => sent.test == id))
    == results.size

  covered = state.tests.entries().filter(((id, _)) => results.any(sent => sent.test == id))
  pigeonhole(covered, row => row.0, results.map(sent => sent.test))
  pigeonhole(results, sent => sent.test, covered.map(row => row.0))
}

// Returns the new run, and its id.
pub fn save_run(
  edit state: State,
  edit tx: Tx,
  firmware: Firmware,
  comparison: Comparison,
) -> (Text, Run) {
  // The new run holds the comparison's changes and no others, and has its counts.
  claim if succeeds {
    every (test, change) in comparison.changes { state.changes.row((result.0, test)) == change }
  }

  claim if succeeds and promises.counts_are_true(old state) {
    every test: Text {
      if state.changes.row((result.0, test)) is some(change) {
        comparison.changes.has((test, change))
      }
    }
  }

  claim if succeeds {
    every (_, change) in comparison.changes {
      state.groups.row(runs.group_of(result.0, change)) is some(group)
        and group.limit == comparison.limits.get(change.function)
        and group.worst == comparison.worst.get((change.function, change.kind.name))?.1
    }
  }

  claim if succeeds {
    (id, run) = result
    (old state).runs.row(id) is none
      and state.runs.row(id) == run
      and run.firmware == firmware
      and run.changed == comparison.changes.size
      and run.unchanged == comparison.unchanged
      and run.untested == comparison.untested
  }

  claim if succeeds and promises.counts_are_true(old state) { promises.counts_are_true(state) }
  claim if succeeds and promises.kinds_are_true(old state) { promises.kinds_are_true(state) }

  access.permit(tx.role, :upload_run)

  id = tx.new_id()
  Comparison { changes: found, limits, worst, unchanged, untested } = comparison
  run = Run { firmware, uploaded: runs.stamp(tx), unchanged, changed: found.size, untested }
  state.runs.insert(id, run)

  save_groups(edit state, id, found, limits, worst)
  save_changes(edit state, id, found)
  (id, run)
}

// How many of the changes belong in the group.
spec fn count_for(group: GroupKey, run: Str, found: [(Text, Change)]) -> Int {
  found.count(((_, change)) => runs.group_of(run, change) == group)
}

fn save_groups(
  edit state: State,
  run: Str,
  found: [(Text, Change)],
  limits: Map<Text, Limit>,
  worst: WorstTests,
) {
  claim every key: GroupKey {
    if count_for(key, run, found) == 0 {
      identical(state.groups.row(key), (old state).groups.row(key))
    } else {
      key.0 == run
        and (old state).groups.row(key) is none
        and state.groups.row(key) is some(group)
        and group.size == count_for(key, run, found)
        and group.limit == limits.get(key.1)
        and group.worst == worst.get((key.1, key.2))?.1
        and group.explanation is none
        and group.decision is none
    }
  }

  sizes = group_sizes(run, found)
  for key, size in sizes {
    state.groups.insert(key, Group {
      size,
      limit: limits.get(key.1),
      worst: worst.get((key.1, key.2))?.1,
    })
  }
}

fn save_changes(edit state: State, run: Str, found: [(Text, Change)]) {
  claim every (test, change) in found { state.changes.row((run, test)) == change }
  claim every key: ChangeKey {
    identical(state.changes.row(key), (old state).changes.row(key))
      or (key.0 == run and any (test, change) in found {
        key.1 == test and identical(state.changes.row(key), some(change))
      })
  }

  claim every group: GroupKey {
    promises.held_by(state, group)
      == promises.held_by(old state, group) + count_for(group, run, found)
  }

  claim every id: Text {
    state.changes.count_in(:under(id))
      == (old state).changes.count_in(:under(id)) + if id == run { found.size } else { 0 }
  }

  for done, (test, change) in found {
    invariant every group: GroupKey {
      promises.held_by(state, group)
        == promises.held_by(old state, group) + count_for(group, run, found[..done])
    }

    invariant every id: Text {
      state.changes.count_in(:under(id))
        == (old state).changes.count_in(:under(id)) + if id == run { done } else { 0 }
    }

    state.changes.insert((run, test), change)
  }
}

fn group_sizes(run: Str, found: [(Text, Change)]) -> Map<GroupKey, Int> {
  claim every (_, change) in found { result.has(runs.group_of(run, change)) }
  claim every key, size in result { key.0 == run and size > 0 }
  claim every key: GroupKey { (result.get(key) else 0) == count_for(key, run, found) }

  var sizes = Map<GroupKey, Int>()
  for (_, change) in found { sizes.increment(runs.group_of(run, change)) }
  sizes
}
