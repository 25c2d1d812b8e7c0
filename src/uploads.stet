// How a run's results are compared with the baseline, and then saved in groups.
import error
import json { Json }
import server/saved_state { Tx }
import ./access
import ./accuracy { Limit }
import ./answers { Answer }
import ./batches
import ./changes { Change, Rank }
import ./kinds { Kind }
import ./promises
import ./review { Group }
import ./runs { Firmware, GroupKey, Run }
import ./state { ChangeKey, State }
import ./suite { Name }

pub data TestResult is Json { test: Name, answer: Answer }

// Tells a group from the others in its run, which has no id until it's saved.
data GroupName { function: Text, kind: Text }

fn group_name(change: Change) -> GroupName {
  GroupName { function: change.function, kind: change.kind.name }
}

// How far one test's answer is from its reference. The largest sorts first, with ties by test id.
data Distance { rank: Rank, test: Text }
Distance is Ordered

// What the comparison found for one group. Only a group that needs a waiver has a `worst`.
data Tally { size: Size = 0, worst: Distance? = none }
type Tallies = Map<GroupName, Tally>

// `changes` are by test id, and the `limits` that they were judged by are by function.
pub type Comparison {
  changes: List<(Text, Change)>,
  limits: Map<Text, Limit>,
  tallies: Tallies,
  unchanged: Size,
  untested: Size,
}
  claim every (_, change) in @changes { change.has_true_kind(@limits.get(change.function)) }
  claim have_true_sizes(@tallies, @changes)

// No more of its groups than this will be saved with a copy of a limit.
pub fn Comparison.most_limit_copies(self) -> Size {
  min(@changes.size, @limits.size * Kind.all.size)
}

spec fn is_unchanged(state: State, sent: TestResult) -> Bool {
  state.tests.row(sent.test)?.accepted?.answer == sent.answer
}

pub fn compare_results(state: State, results: [TestResult]) -> Comparison {
  // No changed answer is left out, and nothing else is put in.
  claim if succeeds {
    every sent in results {
      state.tests.row(sent.test) is some(test)
        and (test.accepted?.answer == sent.answer or any (id, change) in result.changes {
          id == sent.test and change.records(test, sent.answer, state.limits.row(test.function))
        })
    }
  }

  claim if succeeds {
    every (id, change) in result.changes {
      state.tests.row(id) is some(test) and any sent in results {
        sent.test == id and change.records(test, sent.answer, state.limits.row(test.function))
      }
    }
  }

  // Each change is judged by its own function's limit.
  claim if succeeds {
    every (_, change) in result.changes {
      result.limits.get(change.function) == state.limits.row(change.function)
    }
  }

  claim if succeeds { have_true_worsts(result.tallies, result.changes) }

  // A batch is refused only for a test that's unknown or comes twice.
  claim succeeds
    == (results.all_distinct(sent => sent.test)
      and every sent in results { state.tests.row(sent.test) is not none })

  // The counts are of the results that were sent, and of the tests that they leave out.
  claim if succeeds {
    result.unchanged == results.count(sent => is_unchanged(state, sent))
      and result.changes.size == results.count(sent => not is_unchanged(state, sent))
  }

  claim if succeeds {
    result.untested
      == state.tests.entries().count(((id, _)) => not results.any(sent => sent.test == id))
  }

  batches.check_distinct("results", results.map(each => each.test))

  var found = List<(Text, Change)>(), limits = Map<Text, Limit>()
  for index, TestResult { test: id, answer } in results {
    test = state.tests.get(id) else {
      unknown = error.new(422, "isn't in the suite", code: "unknown_test")
      fail error.with_field(unknown, "results[{index}].test")
    }

    limit = state.limits.get(test.function)
    change = changes.compare(test, answer, limit) else continue
    found.push((id, change))
    if limit is some(set) { limits[test.function] = set }
  }

  proof each_result_covers_one_test(state, results)
  unchanged = results.size - found.size
  untested = state.tests.size() - results.size
  Comparison { changes: found, limits, tallies: tally_groups(found), unchanged, untested }
}

// There's a tally for each group that has changes, and it counts them.
spec fn have_true_sizes(tallies: Tallies, found: [(Text, Change)]) -> Bool {
  every name: GroupName {
    (tallies.get(name)?.size else 0) == found.count(((_, change)) => group_name(change) == name)
      and tallies.get(name)?.size != 0
  }
}

// Each group that needs a waiver has a worst test, and no other does. It's one of the group's own,
// and no answer there ranks before it.
spec fn have_true_worsts(tallies: Tallies, found: [(Text, Change)]) -> Bool {
  (every (id, change) in found {
    if change.kind is :over_limit | :farther_over_limit {
      tallies.get(group_name(change))?.worst is some(worst)
        and (worst.rank, worst.test) <= (change.distance_rank(), id)
    }
  })
    and every name, tally in tallies {
      tally.worst is not some(worst) or any (id, change) in found {
        change.kind is :over_limit | :farther_over_limit
          and name == group_name(change)
          and worst.rank == change.distance_rank()
          and worst.test == id
      }
    }
}

fn tally_groups(found: [(Text, Change)]) -> Tallies {
  claim have_true_sizes(result, found)
  claim have_true_worsts(result, found)

  var tallies: Tallies = Map()
  for (id, change) in found {
    edit tally = tallies.get_or_insert(group_name(change), Tally {})
    tally.size += 1
    if change.kind.needs_waiver() {
      distance = Distance { rank: change.distance_rank(), test: id }
      if tally.worst is not some(so_far) or distance < so_far { tally.worst = distance }
    }
  }

  tallies
}

proof fn each_result_covers_one_test(state: State, results: [TestResult]) {
  require results.all_distinct(sent => sent.test)
  require every sent in results { state.tests.row(sent.test) is not none }

  claim state.tests.entries().count(((id, _)) => results.any(sent => sent.test == id))
    == results.size

  covered = state.tests.entries().filter(((id, _)) => results.any(sent => sent.test == id))
  pigeonhole(covered, row => row.0, results.map(sent => sent.test))
  pigeonhole(results, sent => sent.test, covered.map(row => row.0))
}

// Returns the new run, and its id.
pub fn save_run(
  edit state: State,
  edit tx: Tx,
  firmware: Firmware,
  comparison: Comparison,
) -> (Text, Run) {
  // The new run holds the comparison's changes and no others, and has its counts.
  claim if succeeds {
    every (test, change) in comparison.changes { state.changes.row((result.0, test)) == change }
  }

  claim if succeeds and promises.counts_are_true(old state) {
    every test: Text {
      if state.changes.row((result.0, test)) is some(change) {
        comparison.changes.has((test, change))
      }
    }
  }

  claim if succeeds {
    every (_, change) in comparison.changes {
      state.groups.row(runs.group_of(result.0, change)) is some(group)
        and group.limit == comparison.limits.get(change.function)
        and group.worst == comparison.tallies.get(group_name(change))?.worst?.test
    }
  }

  claim if succeeds {
    (id, run) = result
    (old state).runs.row(id) is none
      and state.runs.row(id) == run
      and run.firmware == firmware
      and run.changed == comparison.changes.size
      and run.unchanged == comparison.unchanged
      and run.untested == comparison.untested
  }

  claim if succeeds and promises.counts_are_true(old state) { promises.counts_are_true(state) }
  claim if succeeds and promises.kinds_are_true(old state) { promises.kinds_are_true(state) }

  access.permit(tx.role, :upload_run)

  id = tx.new_id()
  Comparison { changes: found, unchanged, untested, .. } = comparison
  run = Run { firmware, uploaded: runs.stamp(tx), unchanged, changed: found.size, untested }
  state.runs.insert(id, run)

  save_groups(edit state, id, comparison)
  save_changes(edit state, id, found)
  (id, run)
}

// How many of the changes belong in the group.
spec fn count_for(group: GroupKey, run: Str, found: [(Text, Change)]) -> Int {
  found.count(((_, change)) => runs.group_of(run, change) == group)
}

spec fn Comparison.tally_of(self, run: Str, key: GroupKey) -> Tally? {
  (its_run, function, kind) = key
  if its_run == run { @tallies.get(GroupName { function, kind }) } else { none }
}

fn save_groups(edit state: State, run: Str, comparison: Comparison) {
  claim every key: GroupKey {
    size = count_for(key, run, comparison.changes)
    if size == 0 {
      identical(state.groups.row(key), (old state).groups.row(key))
    } else {
      key.0 == run
        and (old state).groups.row(key) is none
        and state.groups.row(key) is some(group)
        and group.size == size
        and group.limit == comparison.limits.get(key.1)
        and group.worst == comparison.tally_of(run, key)?.worst?.test
        and group.explanation is none
        and group.decision is none
    }
  }

  prove every key: GroupKey {
    count_for(key, run, comparison.changes) == (comparison.tally_of(run, key)?.size else 0)
  }

  for name, tally in comparison.tallies {
    invariant every key: GroupKey {
      if comparison.tally_of(run, key) is some(done)
          and not _rest.has(GroupName { function: key.1, kind: key.2 }) {
        (old state).groups.row(key) is none
          and state.groups.row(key) == Group {
            size: done.size,
            limit: comparison.limits.get(key.1),
            worst: done.worst?.test,
          }
      } else {
        identical(state.groups.row(key), (old state).groups.row(key))
      }
    }

    state.groups.insert((run, name.function, name.kind), Group {
      size: tally.size,
      limit: comparison.limits.get(name.function),
      worst: tally.worst?.test,
    })
  }
}

fn save_changes(edit state: State, run: Str, found: [(Text, Change)]) {
  claim every (test, change) in found { state.changes.row((run, test)) == change }
  claim every key: ChangeKey {
    identical(state.changes.row(key), (old state).changes.row(key))
      or (key.0 == run and any (test, change) in found {
        key.1 == test and identical(state.changes.row(key), some(change))
      })
  }

  claim every group: GroupKey {
    promises.held_by(state, group)
      == promises.held_by(old state, group) + count_for(group, run, found)
  }

  claim every id: Text {
    state.changes.count_in(:under(id))
      == (old state).changes.count_in(:under(id)) + if id == run { found.size } else { 0 }
  }

  for done, (test, change) in found {
    invariant every group: GroupKey {
      promises.held_by(state, group)
        == promises.held_by(old state, group) + count_for(group, run, found[..done])
    }

    invariant every id: Text {
      state.changes.count_in(:under(id))
        == (old state).changes.count_in(:under(id)) + if id == run { done } else { 0 }
    }

    state.changes.insert((run, test), change)
  }
}
