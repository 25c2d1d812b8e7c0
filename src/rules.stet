// The rules that every change to the stored data has to pass. `State.rules` lists them by subject,
// and each has its own function below, in the same order. Some look like copies of the code that
// they judge. Keep them apart from it, or one slip would change both.
part of state

pub State is saved_state.Stored {
  keeps_members = true

  // This stays one list, since a `proved require` in a helper wouldn't be passed on to the routes.
  fn rules(before: State, after: State, edit tx: Tx) {
    // A new table won't compile until it's listed here.
    State { tests: _, limits: _, runs: _, groups: _, changes: _ } = after

    // Tests
    kept_questions = tx.keeps_rule(
      "a test keeps its question, and each edit raises its revision",
      tests_keep_their_questions(before, after),
    )
    proved require kept_questions

    kept_refinements = tx.keeps_rule(
      "any edit but a refinement begins a new baseline",
      only_refinements_are_counted(before, after),
    )
    proved require kept_refinements

    kept_test_roles = tx.keeps_rule(
      "only a specialist changes the baseline",
      only_a_specialist_edits_tests(before, after, tx),
    )
    proved require kept_test_roles

    // Limits
    kept_limits = tx.keeps_rule(
      "a limit is a specialist's own, each has a new version, and none is removed",
      limits_are_signed_and_kept(before, after, tx),
    )
    proved require kept_limits

    // Runs
    kept_runs = tx.keeps_rule(
      "a run never changes, and is only deleted whole",
      runs_never_change(before, after),
    )
    proved require kept_runs

    kept_run_roles = tx.keeps_rule(
      "a rig or a developer uploads a run, and an admin deletes one",
      runs_are_by_the_right_role(before, after, tx),
    )
    proved require kept_run_roles

    kept_contents = tx.keeps_rule(
      "groups and their changes come and go only with their run",
      contents_stay_with_their_run(before, after),
    )
    proved require kept_contents

    kept_groups = tx.keeps_rule("every change has a group", changes_have_groups(before, after))
    proved require kept_groups

    // Comparisons. A run is compared before its write begins, where no proof can follow it, so
    // these are only checked.
    tx.guard_rule(
      "a change was compared with its own test, as it is or as it was",
      changes_match_their_tests(before, after),
    )
    tx.guard_rule(
      "a group was judged by its own function's limit, as it is or as it was",
      groups_match_their_limits(before, after),
    )
    tx.guard_rule(
      "a group's worst answer is one of its own",
      worst_answers_are_in_their_groups(before, after),
    )

    // Explanations and decisions
    kept_explanations = tx.keeps_rule(
      "an explanation is a developer's own, and each has a new version",
      explanations_are_signed(before, after, tx),
    )
    proved require kept_explanations

    kept_decisions = tx.keeps_rule(
      "a specialist signs what was explained, and a decision is final",
      decisions_are_fair_and_final(before, after, tx),
    )
    proved require kept_decisions

    // Approvals
    kept_baseline = tx.keeps_rule(
      "an accepted answer changes only by a signature on that very change",
      only_approvals_accept_answers(before, after),
    )
    proved require kept_baseline

    kept_whole_groups = tx.keeps_rule(
      "a group is approved whole, and only on the baseline that it was compared with",
      approvals_are_whole(before, after),
    )
    proved require kept_whole_groups

    kept_no_worse = tx.keeps_rule(
      "no refined reference shows a signed answer worse than it said",
      approvals_hide_no_worse_answer(before, after),
    )
    proved require kept_no_worse

    kept_same_limit = tx.keeps_rule(
      "a group is approved only under the limit that it was judged by",
      approvals_are_under_the_same_limit(before, after),
    )
    proved require kept_same_limit

    kept_waivers =
      tx.keeps_rule("a limit is waived only with a comment", waivers_have_comments(before, after))
    proved require kept_waivers

    // Only the tests that break a rule on purpose skip these.
    if not tx.skips_proof {
      proved require promises.only_refinements_keep_a_baseline(before, after)
      proved require promises.waivers_show_how_far_off(before, after)
      proved require if promises.is_sound(before) { promises.is_sound(after) }
      proved require if promises.is_sound(before) {
        promises.improvements_only_improve(before, after)
      }

      proved require if promises.is_sound(before) {
        promises.only_farther_goes_farther(before, after)
      }

      proved require if promises.is_sound(before) {
        promises.only_a_waiver_passes_a_limit(before, after)
      }
    }
  }
}

// Tests

fn tests_keep_their_questions(before: State, after: State) -> Bool {
  after.tests.all_changes(before.tests, (_, was, now) => is_revision(was, now))
}

fn is_revision(was: Test?, now: Test?) -> Bool {
  test = now else return false
  earlier = was else return true
  test.function == earlier.function
    and test.input == earlier.input
    and test.revision > earlier.revision
}

fn only_refinements_are_counted(before: State, after: State) -> Bool {
  after.tests.all_changes(before.tests, (_, was, now) => has_true_refinements(was, now))
}

fn has_true_refinements(was: Test?, now: Test?) -> Bool {
  test = now else return true
  if test.refinements == 0 { return true }

  earlier = was else return false
  test.baseline_revision() == earlier.baseline_revision()
    and test.accepted == earlier.accepted
    and answers.refines(test.reference, earlier.reference)
}

fn only_a_specialist_edits_tests(before: State, after: State, tx: Tx) -> Bool {
  after.tests.all_changes(before.tests, (_, _, _) => tx.role == Role.specialist.number)
}

// Limits

fn limits_are_signed_and_kept(before: State, after: State, tx: Tx) -> Bool {
  after.limits.all_changes(before.limits, (_, was, now) => is_new_limit(was, now, tx))
}

fn is_new_limit(was: Limit?, now: Limit?, tx: Tx) -> Bool {
  limit = now else return false
  tx.role == Role.specialist.number
    and limit.by.member == tx.user_id
    and limit.version > (was?.version else 0)
}

// Runs

fn runs_never_change(before: State, after: State) -> Bool {
  after.runs.all_changes(before.runs, (id, was, now) => {
    was is none
      or (now is none and after.groups.count_under(id) == 0 and after.changes.count_under(id) == 0)
  })
}

fn runs_are_by_the_right_role(before: State, after: State, tx: Tx) -> Bool {
  after.runs.all_changes(before.runs, (_, _, now) => {
    if now is some(run) { is_own_upload(run, tx) } else { tx.role == Role.admin.number }
  })
}

fn is_own_upload(run: Run, tx: Tx) -> Bool {
  (tx.role == Role.rig.number or tx.role == Role.developer.number)
    and run.uploaded.member == tx.user_id
}

fn contents_stay_with_their_run(before: State, after: State) -> Bool {
  changes_stay = after.changes.all_changes(
    before.changes,
    ((run, _), _, _) => before.runs.has(run) != after.runs.has(run),
  )
  groups_stay = after.groups.all_changes(before.groups, ((run, _, _), was, now) => {
    (was?.size == now?.size and was?.limit == now?.limit and was?.worst == now?.worst)
      or before.runs.has(run) != after.runs.has(run)
  })

  changes_stay and groups_stay
}

fn changes_have_groups(before: State, after: State) -> Bool {
  after.changes.all_changes(before.changes, ((run, _), _, now) => {
    now is not some(change) or after.groups.has(runs.group_of(run, change))
  })
}

// Comparisons

fn changes_match_their_tests(before: State, after: State) -> Bool {
  after.changes.all_changes(before.changes, ((_, id), _, now) => {
    now is not some(change)
      or (after.tests.get(id) is some(test) and was_compared_with(change, test))
  })
}

fn was_compared_with(change: Change, test: Test) -> Bool {
  change.function == test.function and (change.revision < test.revision or is_basis(test, change))
}

// Whether the test is just as the change says that it was, but for any refinements since.
fn is_basis(test: Test, change: Change) -> Bool {
  test.function == change.function
    and test.baseline_revision() <= change.revision <= test.revision
    and test.accepted?.answer == change.accepted
    and (test.reference == change.reference or change.revision < test.revision)
}

fn groups_match_their_limits(before: State, after: State) -> Bool {
  after.groups.all_changes(before.groups, ((_, function, _), _, now) => {
    now is not some(group) or is_or_precedes(group.limit, after.limits.get(function))
  })
}

fn is_or_precedes(limit: Limit?, current: Limit?) -> Bool {
  limit == current or (limit?.version else 0) < (current?.version else 0)
}

fn worst_answers_are_in_their_groups(before: State, after: State) -> Bool {
  after.groups.all_changes(before.groups, (key, _, now) => {
    now?.worst is not some(id)
      or (after.changes.get((key.0, id)) is some(change) and runs.group_of(key.0, change) == key)
  })
}

// Explanations and decisions

fn explanations_are_signed(before: State, after: State, tx: Tx) -> Bool {
  after.groups.all_changes(before.groups, (_, was, now) => {
    now is none
      or was?.explanation == now?.explanation
      or is_new_explanation(was?.explanation, now?.explanation, tx)
  })
}

fn is_new_explanation(was: Explanation?, now: Explanation?, tx: Tx) -> Bool {
  explanation = now else return false
  tx.role == Role.developer.number
    and explanation.by.member == tx.user_id
    and explanation.version > (was?.version else 0)
}

fn decisions_are_fair_and_final(before: State, after: State, tx: Tx) -> Bool {
  after.groups.all_changes(before.groups, (_, was, now) => is_fair_decision(was, now, tx))
}

fn is_fair_decision(was: Group?, now: Group?, tx: Tx) -> Bool {
  if was?.decision is not none { return was == now }

  decision = now?.decision else return true
  is_explained = was?.explanation is not none and was?.explanation == now?.explanation
  tx.role == Role.specialist.number
    and decision.by.member == tx.user_id
    and (is_explained or decision.verdict == :rejected)
}

// Approvals

fn only_approvals_accept_answers(before: State, after: State) -> Bool {
  after.tests.all_changes(before.tests, (id, was, now) => {
    was?.accepted == now?.accepted or is_approved_now(before, after, id)
  })
}

// Whether the test's new accepted answer comes from a group that this very change approves.
fn is_approved_now(before: State, after: State, id: Str) -> Bool {
  accepted = after.tests.get(id)?.accepted else return false
  key: ChangeKey = (accepted.run, id)
  change = before.changes.get(key) else return false
  group = runs.group_of(accepted.run, change)
  is_applied(before, after, key, change)
    and before.groups.get(group)?.is_approved() == false
    and after.groups.get(group)?.is_approved() == true
}

fn approvals_are_whole(before: State, after: State) -> Bool {
  after.groups.all_changes(before.groups, (key, _, now) => {
    now?.is_approved() != true
      or after.changes_in(key)
        .all(((change_key, change)) => is_applied(before, after, change_key, change))
  })
}

// Whether the test went from what the change was compared with to the change's answer, and kept its
// reference.
fn is_applied(before: State, after: State, key: ChangeKey, change: Change) -> Bool {
  (run, id) = key
  (some(was), some(now)) = (before.tests.get(id), after.tests.get(id)) else return false
  is_basis(was, change)
    and now.accepted == Accepted { answer: change.answer, run }
    and now.reference == was.reference
}

fn approvals_hide_no_worse_answer(before: State, after: State) -> Bool {
  after.groups.all_changes(before.groups, (key, _, now) => {
    now?.is_approved() != true or after.changes_in(key).all((((_, id), change)) => {
      after.tests.get(id) is some(test) and not change.is_belied_by(test.reference, now?.limit)
    })
  })
}

fn approvals_are_under_the_same_limit(before: State, after: State) -> Bool {
  after.groups.all_changes(before.groups, ((_, function, _), _, now) => {
    now?.is_approved() != true
      or (now?.limit == before.limits.get(function) and now?.limit == after.limits.get(function))
  })
}

fn waivers_have_comments(before: State, after: State) -> Bool {
  after.groups.all_changes(before.groups, ((_, _, kind), _, now) => {
    now?.is_approved() != true
      or now?.decision?.comment is not none
      or (kind != "over_limit" and kind != "farther_over_limit")
  })
}
