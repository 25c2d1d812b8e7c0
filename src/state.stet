// The stored data, and the rules that every change to it has to follow.
import server/saved_state { Tx }
import server/store
import ./access { Role }
import ./accuracy { Limit }
import ./answers
import ./changes { Change }
import ./promises
import ./review { Explanation, Group }
import ./runs { GroupKey, Run }
import ./suite { Accepted, Test }

pub data TestIndexes { function: store.Index<Text> }

pub TestIndexes is store.Indexes<Text, Test> {
  fn add_keys(edit self, _id: Text, test: Test) { @function.add(test.function) }
}

// A run's id and a test's id.
pub type ChangeKey = (Text, Text)

// Finds the changes in a group, with the largest moves first.
pub data ChangeIndexes { ranked: store.Index<(Text, Text, Text, Int, Int)> }

pub ChangeIndexes is store.Indexes<ChangeKey, Change> {
  fn add_keys(edit self, key: ChangeKey, change: Change) {
    (run, function, kind) = runs.group_of(key.0, change)
    (digit, lead) = change.rank()
    @ranked.add((run, function, kind, digit, lead))
  }
}

pub type State {
  pub tests: store.Table<Text, Test, store.InMemory, TestIndexes> = store.Table(),  // by id
  pub limits: store.Table<Text, Limit> = store.Table(),                             // by function
  pub runs: store.Table<Text, Run> = store.Table(),                                 // by id
  pub groups: store.Table<GroupKey, Group> = store.Table(),
  pub changes: store.Table<ChangeKey, Change, store.InMemory, ChangeIndexes> = store.Table(),
}

pub State is store.Tables

// The test that a saved change is about.
pub fn State.test_of(self, id: Str) -> Test { @tests.get(id) else panic("a test is never removed") }

// The change of a test that one of the run's groups names.
pub fn State.change_of(self, run: Str, id: Str) -> Change {
  @changes.get((run, id)) else panic("a group's worst answer is one of its own")
}

// A function exists once it has a test.
pub fn State.has_function(self, name: Str) -> Bool { @tests.count_by(it => it.function, name) > 0 }

// The next function by name, however many tests lie between.
pub fn State.function_after(self, name: Str) -> Text? {
  @tests.all_by(it => it.function).after(name).limit(1).map(row => row.walk_key()).first()
}

pub fn State.changes_in(self, group: GroupKey) -> List<(ChangeKey, Change)> {
  // These are all of the group's changes, and no others.
  claim every (key, change) in result {
    @changes.row(key) == change and runs.group_of(key.0, change) == group
  }

  claim every key: ChangeKey {
    if @changes.row(key) is some(change) and runs.group_of(key.0, change) == group {
      result.has((key, change))
    }
  }

  @changes.all_by(it => it.ranked).under(group).to_list()
}

pub fn State.largest_change(self, group: GroupKey) -> Change {
  first = @changes.all_by(it => it.ranked).under(group).limit(1).values()
  first.first() else panic("a group is never empty")
}

pub const database = saved_state.Database<State>.new()

pub State is saved_state.Stored {
  keeps_members = true

  fn rules(before: State, after: State, edit tx: Tx) {
    // A new table won't compile until it's listed here.
    State { tests, limits, runs: _, groups: _, changes: _ } = after

    revised = tests.all_changes(before.tests, (_, was, now) => is_revision(was, now))
    kept_revised =
      tx.keeps_rule("a test keeps its question, and each edit raises its revision", revised)
    proved require kept_revised

    refined = tests.all_changes(before.tests, (_, was, now) => has_true_refinements(was, now))
    kept_refined = tx.keeps_rule("any edit but a refinement begins a new baseline", refined)
    proved require kept_refined

    by_specialist = tests.all_changes(before.tests, (_, _, _) => tx.role == Role.specialist.number)
    kept_by_specialist = tx.keeps_rule("only a specialist changes the baseline", by_specialist)
    proved require kept_by_specialist

    limits_signed = limits.all_changes(before.limits, (_, was, now) => is_new_limit(was, now, tx))
    kept_limits_signed = tx.keeps_rule(
      "a limit is a specialist's own, each has a new version, and none is removed",
      limits_signed,
    )
    proved require kept_limits_signed

    runs_fixed = after.runs.all_changes(before.runs, (id, was, now) => {
      was is none
        or (now is none
          and after.groups.count_under(id) == 0
          and after.changes.count_under(id) == 0)
    })

    kept_runs_fixed = tx.keeps_rule("a run never changes, and is only deleted whole", runs_fixed)
    proved require kept_runs_fixed

    by_its_role = after.runs.all_changes(before.runs, (_, _, now) => {
      if now is some(run) { is_own_upload(run, tx) } else { tx.role == Role.admin.number }
    })

    kept_by_its_role =
      tx.keeps_rule("a rig or a developer uploads a run, and an admin deletes one", by_its_role)
    proved require kept_by_its_role

    changes_fixed = after.changes.all_changes(
      before.changes,
      ((run, _), _, _) => before.runs.has(run) != after.runs.has(run),
    )
    groups_fixed = after.groups.all_changes(before.groups, ((run, _, _), was, now) => {
      (was?.size == now?.size and was?.limit == now?.limit and was?.worst == now?.worst)
        or before.runs.has(run) != after.runs.has(run)
    })

    kept_contents_fixed = tx.keeps_rule(
      "groups and their changes come and go only with their run",
      changes_fixed and groups_fixed,
    )
    proved require kept_contents_fixed

    grouped = after.changes.all_changes(before.changes, ((run, _), _, now) => {
      now is not some(change) or after.groups.has(runs.group_of(run, change))
    })

    kept_grouped = tx.keeps_rule("every change has a group", grouped)
    proved require kept_grouped

    // A run is compared before its write begins, where no proof of this can follow it.
    compared = after.changes.all_changes(before.changes, ((_, id), _, now) => {
      now is not some(change) or (tests.get(id) is some(test) and was_compared_with(change, test))
    })

    tx.guard_rule("a change was compared with its own test, as it is or as it was", compared)

    judged = after.groups.all_changes(before.groups, ((_, function, _), _, now) => {
      now is not some(group) or is_or_precedes(group.limit, limits.get(function))
    })

    tx.guard_rule("a group was judged by its own function's limit, as it is or as it was", judged)

    own_worst = after.groups.all_changes(before.groups, (key, _, now) => {
      now?.worst is not some(id)
        or (after.changes.get((key.0, id)) is some(change) and runs.group_of(key.0, change) == key)
    })

    tx.guard_rule("a group's worst answer is one of its own", own_worst)

    explained = after.groups.all_changes(before.groups, (_, was, now) => {
      now is none
        or was?.explanation == now?.explanation
        or is_new_explanation(was?.explanation, now?.explanation, tx)
    })

    kept_explained =
      tx.keeps_rule("an explanation is a developer's own, and each has a new version", explained)
    proved require kept_explained

    decided =
      after.groups.all_changes(before.groups, (_, was, now) => is_fair_decision(was, now, tx))
    kept_decided =
      tx.keeps_rule("a specialist signs what was explained, and a decision is final", decided)
    proved require kept_decided

    reviewed = tests.all_changes(before.tests, (id, was, now) => {
      was?.accepted == now?.accepted or is_approved_now(before, after, id)
    })

    kept_reviewed =
      tx.keeps_rule("an accepted answer changes only by a signature on that very change", reviewed)
    proved require kept_reviewed

    whole = after.groups.all_changes(before.groups, (key, _, now) => {
      now?.is_approved() != true
        or after.changes_in(key)
          .all(((change_key, change)) => is_applied(before, after, change_key, change))
    })

    kept_whole = tx.keeps_rule(
      "a group is approved whole, and only on the baseline that it was compared with",
      whole,
    )
    proved require kept_whole

    no_worse = after.groups.all_changes(before.groups, (key, _, now) => {
      now?.is_approved() != true or after.changes_in(key).all((((_, id), change)) => {
        tests.get(id) is some(test) and not change.is_belied_by(test.reference, now?.limit)
      })
    })

    kept_no_worse =
      tx.keeps_rule("no refined reference shows a signed answer worse than it said", no_worse)
    proved require kept_no_worse

    same_limit = after.groups.all_changes(before.groups, ((_, function, _), _, now) => {
      now?.is_approved() != true
        or (now?.limit == before.limits.get(function) and now?.limit == limits.get(function))
    })

    kept_same_limit =
      tx.keeps_rule("a group is approved only under the limit that it was judged by", same_limit)
    proved require kept_same_limit

    waived = after.groups.all_changes(before.groups, ((_, _, kind), _, now) => {
      now?.is_approved() != true
        or now?.decision?.comment is not none
        or (kind != "over_limit" and kind != "farther_over_limit")
    })

    kept_waived = tx.keeps_rule("a limit is waived only with a comment", waived)
    proved require kept_waived

    // Only the tests that break a rule on purpose skip these.
    if not tx.skips_proof {
      proved require promises.only_refinements_keep_a_baseline(before, after)
      proved require promises.waivers_show_how_far_off(before, after)
      proved require if promises.is_sound(before) { promises.is_sound(after) }
      proved require if promises.is_sound(before) {
        promises.improvements_only_improve(before, after)
      }

      proved require if promises.is_sound(before) {
        promises.only_farther_goes_farther(before, after)
      }

      proved require if promises.is_sound(before) {
        promises.only_a_waiver_passes_a_limit(before, after)
      }
    }
  }
}

fn is_revision(was: Test?, now: Test?) -> Bool {
  test = now else return false
  earlier = was else return true
  test.function == earlier.function
    and test.input == earlier.input
    and test.revision > earlier.revision
}

fn has_true_refinements(was: Test?, now: Test?) -> Bool {
  test = now else return true
  if test.refinements == 0 { return true }

  earlier = was else return false
  test.baseline_revision() == earlier.baseline_revision()
    and test.accepted == earlier.accepted
    and answers.refines(test.reference, earlier.reference)
}

fn is_new_limit(was: Limit?, now: Limit?, tx: Tx) -> Bool {
  limit = now else return false
  tx.role == Role.specialist.number
    and limit.by.member == tx.user_id
    and limit.version > (was?.version else 0)
}

fn is_or_precedes(limit: Limit?, current: Limit?) -> Bool {
  limit == current or (limit?.version else 0) < (current?.version else 0)
}

fn is_own_upload(run: Run, tx: Tx) -> Bool {
  (tx.role == Role.rig.number or tx.role == Role.developer.number)
    and run.uploaded.member == tx.user_id
}

fn was_compared_with(change: Change, test: Test) -> Bool {
  change.function == test.function and (change.revision < test.revision or is_basis(test, change))
}

// Whether the test is just as the change says that it was, but for any refinements since.
fn is_basis(test: Test, change: Change) -> Bool {
  test.function == change.function
    and test.baseline_revision() <= change.revision <= test.revision
    and test.accepted?.answer == change.accepted
    and (test.reference == change.reference or change.revision < test.revision)
}

fn is_new_explanation(was: Explanation?, now: Explanation?, tx: Tx) -> Bool {
  explanation = now else return false
  tx.role == Role.developer.number
    and explanation.by.member == tx.user_id
    and explanation.version > (was?.version else 0)
}

fn is_fair_decision(was: Group?, now: Group?, tx: Tx) -> Bool {
  if was?.decision is not none { return was == now }

  decision = now?.decision else return true
  is_explained = was?.explanation is not none and was?.explanation == now?.explanation
  tx.role == Role.specialist.number
    and decision.by.member == tx.user_id
    and (is_explained or decision.verdict == :rejected)
}

// Whether the test's new accepted answer comes from a group that this very change approves.
fn is_approved_now(before: State, after: State, id: Str) -> Bool {
  accepted = after.tests.get(id)?.accepted else return false
  key: ChangeKey = (accepted.run, id)
  change = before.changes.get(key) else return false
  group = runs.group_of(accepted.run, change)
  is_applied(before, after, key, change)
    and before.groups.get(group)?.is_approved() == false
    and after.groups.get(group)?.is_approved() == true
}

// Whether the test went from what the change was compared with to the change's answer, and kept its
// reference.
fn is_applied(before: State, after: State, key: ChangeKey, change: Change) -> Bool {
  (run, id) = key
  (some(was), some(now)) = (before.tests.get(id), after.tests.get(id)) else return false
  is_basis(was, change)
    and now.accepted == Accepted { answer: change.answer, run }
    and now.reference == was.reference
}
