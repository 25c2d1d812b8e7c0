// What's proved about the stored data, beyond the rules that each save tests. Nothing here runs.
// `State.rules` ends by requiring these of every route.
import ./accuracy
import ./changes { Change }
import ./kinds { Kind }
import ./number
import ./runs { GroupKey }
import ./state { ChangeKey, State }

// This is true of a new server, and every change keeps it true.
pub spec fn is_sound(state: State) -> Bool { kinds_are_true(state) and counts_are_true(state) }

pub proof fn new_state_is_sound() { claim is_sound(State {}) }

pub spec fn kinds_are_true(state: State) -> Bool {
  every key: ChangeKey {
    if state.changes.row(key) is some(change) {
      state.groups.row(runs.group_of(key.0, change)) is some(group)
        and change.has_true_kind(group.limit)
    }
  }
}

// A group's `size` and a run's `changed` are the numbers of changes that they hold. No group is
// empty, and no change is outside a group or a run.
pub spec fn counts_are_true(state: State) -> Bool {
  (every key: GroupKey { (state.groups.row(key)?.size else 0) == held_by(state, key) })
    and (every key: GroupKey { state.groups.row(key)?.size != 0 })
    and (every id: Text {
      (state.runs.row(id)?.changed else 0) == state.changes.count_in(:under(id))
    })
    and every key: ChangeKey {
      if state.changes.row(key) is not none { state.runs.has(key.0) }
    }
}

// How many of the saved changes are in the group.
pub spec fn held_by(state: State, group: GroupKey) -> Int {
  state.changes.entries().count(((key, change)) => runs.group_of(key.0, change) == group)
}

// What a group holds depends only on its own run's changes.
pub proof fn holds_the_same(a: State, b: State, group: GroupKey) {
  require every id: Text {
    identical(a.changes.row((group.0, id)), b.changes.row((group.0, id)))
  }

  claim held_by(a, group) == held_by(b, group)

  in_a = a.changes.entries().filter(((key, change)) => runs.group_of(key.0, change) == group)
  in_b = b.changes.entries().filter(((key, change)) => runs.group_of(key.0, change) == group)
  pigeonhole(in_a, row => row.0, in_b.map(row => row.0))
  pigeonhole(in_b, row => row.0, in_a.map(row => row.0))
}

spec fn signs(before: State, after: State, key: GroupKey) -> Bool {
  before.groups.row(key)?.is_approved() != true and after.groups.row(key)?.is_approved() == true
}

// If only improvements are signed, each answer that enters the baseline is strictly closer to its
// test's reference than the one that it replaces, or is the error that the reference is.
pub spec fn improvements_only_improve(before: State, after: State) -> Bool {
  signs_only_improvements = every key: GroupKey {
    if signs(before, after, key) { Kind.from_name(key.2)?.trend == :improvement }
  }

  not signs_only_improvements or every id: Text {
    if before.tests.row(id)?.accepted != after.tests.row(id)?.accepted {
      before.tests.row(id) is some(was)
        and after.tests.row(id) is some(now)
        and now.accepted is some(accepted)
        and now.reference == was.reference
        and if kinds.drift(was.accepted?.answer, accepted.answer, was.reference) is some(drift) {
          drift < 0
        } else {
          accepted.answer == was.reference and number.value_of(was.reference) is none
        }
    }
  }
}

// No regression is hidden, even in a neutral group. An accepted answer moves away from its
// reference only as a group that's named `farther` or `farther_over_limit` is signed, in the run
// that the answer came from.
pub spec fn only_farther_goes_farther(before: State, after: State) -> Bool {
  every id: Text {
    if before.tests.row(id) is some(was)
        and after.tests.row(id)?.accepted is some(accepted)
        and kinds.drift(was.accepted?.answer, accepted.answer, was.reference) is some(drift)
        and drift > 0 {
      before.changes.row((accepted.run, id)) is some(change)
        and (signs(before, after, (accepted.run, change.function, "farther"))
          or signs(before, after, (accepted.run, change.function, "farther_over_limit")))
    }
  }
}

spec fn waives(before: State, after: State, key: GroupKey) -> Bool {
  signs(before, after, key) and after.groups.row(key)?.decision?.comment is not none
}

// A new value that's over the limit of its test's function, as that stands, enters the baseline
// only as one of the two kinds that say so is signed with a comment, in the run that it came from.
pub spec fn only_a_waiver_passes_a_limit(before: State, after: State) -> Bool {
  every id: Text {
    if after.tests.row(id) is some(test)
        and test.accepted is some(accepted)
        and accuracy.is_over(after.limits.row(test.function), accepted.answer, test.reference) {
      (before.tests.row(id)?.accepted is some(was)
          and number.value_of(was.answer) == number.value_of(accepted.answer))
        or waives(before, after, (accepted.run, test.function, "over_limit"))
        or waives(before, after, (accepted.run, test.function, "farther_over_limit"))
    }
  }
}

// No waiver is signed while one of its answers is more than twice as far from its test's reference
// as from the one that its change shows.
pub spec fn waivers_show_how_far_off(before: State, after: State) -> Bool {
  every key: ChangeKey {
    if after.changes.row(key) is some(change)
        and change.kind is :over_limit | :farther_over_limit
        and signs(before, after, runs.group_of(key.0, change))
        and after.tests.row(key.1) is some(test)
        and number.value_of(change.answer) is some(answer)
        and number.value_of(change.reference) is some(shown)
        and number.value_of(test.reference) is some(newest) {
      (answer - newest).abs() <= 2 * (answer - shown).abs()
    }
  }
}

// A change that was compared before its test's `baseline_revision` is stale. So it stays stale if
// that never goes back, and it goes stale if that moves past every revision so far.
pub spec fn only_refinements_keep_a_baseline(before: State, after: State) -> Bool {
  every id: Text {
    if before.tests.row(id) is some(was) {
      after.tests.row(id) is some(now)
        and now.revision - now.refinements >= was.revision - was.refinements
        and (now.revision - now.refinements > was.revision
          or (now.accepted == was.accepted
            and (now.reference == was.reference
              or number.is_refinement(now.reference, was.reference))))
    }
  }
}
