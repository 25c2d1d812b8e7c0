// These tests break each rule in `State.rules` on purpose. The routes never do, so nothing else
// would notice if a rule were weakened or removed.
import ./accuracy { Tolerance }
import ./answers { Answer }
import ./review { Decision, Prose }
import ./runs { Stamp }
import ./staleness

const closer: GroupKey = ("run", "f", "closer")

fn by(role: Role) -> Stamp {
  Stamp { member: role.name, name: role.name, at: Moment.epoch() }
}

fn change_to(state: State, id: Str, answer: Answer) -> Change {
  changes.compare(state.test_of(id), answer, state.limits.get("f"))
    else panic("the answer didn't change")
}

// Tests a, b and c accept 2, and have the reference 0. In "run", a and b come closer and c goes
// farther. The closer group has been explained.
fn under_review() -> State {
  var state = State {}
  accepted = Accepted { answer: "2", run: "earlier" }
  for id in ["a", "b", "c"] {
    state.tests.insert(id, Test { function: "f", input: id, reference: "0", accepted })
    state.changes.insert(("run", id), change_to(state, id, if id == "c" { "3" } else { "1" }))
  }

  state.runs.insert("run", Run {
    firmware: "2.1",
    uploaded: by(:rig),
    unchanged: 0,
    changed: 3,
    untested: 0,
  })

  explanation = Explanation { text: "Rounding.", version: 1, by: by(:developer) }
  state.groups.insert(closer, Group { size: 2, explanation })
  state.groups.insert(("run", "f", "farther"), Group { size: 1 })
  state
}

fn is_allowed(role: Role, make_edit: fn(edit State), before: State = under_review()) -> Bool {
  var after = copy before, tx = saved_state.fake_tx(role.name, Moment.epoch(), role.number)
  make_edit(edit after)
  saved_state.run_rules(before, after, edit tx)
  tx.broken_rule is none
}

fn edit_test(edit state: State, id: Str, make_edit: fn(edit Test)) {
  expect state.tests.update(id, test => {
    test.revision += 1
    make_edit(edit test)
  })
}

fn edit_group(edit state: State, make_edit: fn(edit Group)) {
  expect state.groups.update(closer, make_edit)
}

// Signs the closer group, and accepts these tests' answers.
fn approve(
  edit state: State,
  answers: [(Str, Answer)] = [("a", "1"), ("b", "1")],
  signer: Role = :specialist,
) {
  edit_group(edit state, group => group.decision = Decision {
    verdict: :approved,
    comment: none,
    by: by(signer),
  })

  for (id, answer) in answers {
    state.tests.put(id, state.test_of(id).accepting(answer, "run"))
  }
}

test "only a specialist edits a test, and never its question or without a new revision" {
  role = each(Role.all)
  expect is_allowed(role, state => edit_test(edit state, "a", test => test.reference = "1"))
    == (role == :specialist)
  expect not is_allowed(role, state => edit_test(edit state, "a", test => test.input = "7"))
  expect not is_allowed(role, state => edit_test(edit state, "a", test => test.function = "g"))
  expect not is_allowed(role, state => _ = state.tests.update("a", test => test.reference = "1"))
  expect not is_allowed(role, state => state.tests.remove("a"))
}

test "only a specialist approves, and in their own name" {
  role = each(Role.all)
  expect is_allowed(role, state => approve(edit state, signer: role)) == (role == :specialist)
  expect not is_allowed(:specialist, state => approve(edit state, signer: :admin))
}

test "an approval takes all of its group's answers, and no others" {
  expect not is_allowed(:specialist, state => approve(edit state, [("a", "1")]))
  expect not is_allowed(:specialist, state => approve(edit state, [("a", "1"), ("b", "1.0")]))
  expect not is_allowed(:specialist, state => approve(edit state, [
    ("a", "1"),
    ("b", "1"),
    ("c", "3"),
  ]))
}

test "an accepted answer doesn't change without a signature" {
  accepted: Accepted? = each(none, some(Accepted { answer: "1", run: "run" }))
  expect not is_allowed(
    :specialist,
    state => edit_test(edit state, "a", test => test.accepted = accepted),
  )
}

test "an earlier signature doesn't let its answer in again" {
  var signed = under_review()
  approve(edit signed, [])
  accepted = Accepted { answer: "1", run: "run" }
  expect not is_allowed(
    :specialist,
    state => edit_test(edit state, "a", test => test.accepted = accepted),
    signed,
  )
}

test "a group that's stale or unexplained isn't approved" {
  var stale = under_review(), unexplained = under_review()
  edit_test(edit stale, "b", test => test.reference = "5")
  edit_group(edit unexplained, group => group.explanation = none)
  expect not is_allowed(:specialist, state => approve(edit state), stale)
  expect not is_allowed(:specialist, state => approve(edit state), unexplained)
}

test "a group isn't approved if its texts aren't its tests', even at the same revision" {
  var before = under_review()
  edits_reference = each(true, false)
  expect before.tests.update("b", test => {
    if edits_reference {
      test.reference = "2"
    } else {
      test.accepted = Accepted { answer: "0", run: "earlier" }
    }
  })

  expect staleness.of_group(before, closer, Group { size: 2 }) == :new_baseline
  expect not is_allowed(:specialist, state => approve(edit state), before)
}

test "an approval can't move the reference that it was judged by" {
  expect not is_allowed(:specialist, state => {
    approve(edit state)
    edit_test(edit state, "a", test => test.reference = "2")
  })
}

fn rewrite(edit state: State, version: Int, author: Role) {
  edit_group(edit state, group => group.explanation = Explanation {
    text: "New.",
    version,
    by: by(author),
  })
}

test "only a developer explains, in their own name and with a new version" {
  role = each(Role.all)
  expect is_allowed(role, state => rewrite(edit state, 2, role)) == (role == :developer)
  expect not is_allowed(:developer, state => rewrite(edit state, 1, :developer))
  expect not is_allowed(:developer, state => rewrite(edit state, 2, :admin))
  expect not is_allowed(role, state => edit_group(edit state, group => group.explanation = none))
}

fn delete_run(edit state: State) {
  state.runs.clear()
  state.groups.clear()
  state.changes.clear()
}

test "a decision is final" {
  var signed = under_review()
  approve(edit signed)
  expect not is_allowed(
    :specialist,
    state => edit_group(edit state, group => group.decision = none),
    signed,
  )
  expect not is_allowed(:developer, state => rewrite(edit state, 2, :developer), signed)
  expect not is_allowed(:admin, state => delete_run(edit state), signed)
}

fn reject(edit state: State, signer: Role) {
  decision = Decision { verdict: :rejected, comment: "No.", by: by(signer) }
  edit_group(edit state, group => group.decision = decision)
}

test "only a specialist rejects, and the group is then as fixed as an approved one" {
  role = each(Role.all)
  expect is_allowed(role, state => reject(edit state, role)) == (role == :specialist)

  var rejected = under_review()
  reject(edit rejected, :specialist)
  expect not is_allowed(:developer, state => rewrite(edit state, 2, :developer), rejected)
  expect not is_allowed(:specialist, state => approve(edit state), rejected)
}

test "a deleted run leaves neither groups nor changes behind" {
  keeps_groups = each(true, false)
  expect not is_allowed(:admin, state => {
    state.runs.clear()
    if keeps_groups { state.changes.clear() } else { state.groups.clear() }
  })
}

test "a group's size is never altered" {
  expect not is_allowed(each(Role.all), state => edit_group(edit state, group => group.size = 1))
}

test "a run is only deleted whole, and its changes are never altered" {
  expect is_allowed(:admin, state => delete_run(edit state))
  expect not is_allowed(:admin, state => state.runs.clear())
  expect not is_allowed(:admin, state => state.groups.remove(("run", "f", "farther")))
  expect not is_allowed(:admin, state => state.changes.remove(("run", "c")))
  expect not is_allowed(:rig, state => _ = state.runs.update("run", run => run.untested = 9))
  expect not is_allowed(
    :rig,
    state => state.changes.put(("run", "a"), change_to(state, "a", "1.5")),
  )
}

// Saves the run "next", in which test c goes farther. It's compared with `basis`.
fn upload(edit state: State, basis: Test, id: Str = "c", uploader: Role = :rig) {
  state.runs.insert("next", Run {
    firmware: "2.2",
    uploaded: by(uploader),
    unchanged: 0,
    changed: 1,
    untested: 2,
  })

  change = changes.compare(basis, "3", none) else panic("the answer didn't change")
  state.changes.insert(("next", id), change)
  state.groups.insert(("next", basis.function, "farther"), Group { size: 1 })
}

fn test_c() -> Test { under_review().test_of("c") }

test "only a rig or a developer uploads, in their own name, and only an admin deletes" {
  role = each(Role.all)
  expect is_allowed(role, state => upload(edit state, test_c(), uploader: role))
    == (role == :rig or role == :developer)
  expect not is_allowed(:developer, state => upload(edit state, test_c(), uploader: :rig))
  expect is_allowed(role, state => delete_run(edit state)) == (role == :admin)
}

test "a new run's change needs its group" {
  expect is_allowed(:rig, state => upload(edit state, test_c()))
  expect not is_allowed(:rig, state => {
    upload(edit state, test_c())
    state.groups.remove(("next", "f", "farther"))
    state.groups.insert(("next", "f", "closer"), Group { size: 1 })
  })
}

test "a group's worst answer is one of its own, and is never altered" {
  worst: Text = each("a", "c", "unknown")
  is_saved = is_allowed(:rig, state => {
    upload(edit state, test_c())
    state.changes.insert(("next", "a"), change_to(state, "a", "1"))
    state.groups.insert(("next", "f", "closer"), Group { size: 1 })
    expect state.groups.update(("next", "f", "farther"), group => group.worst = worst)
  })

  expect is_saved == (worst == "c")
  expect not is_allowed(each(Role.all), state => edit_group(edit state, group => group.worst = "a"))
}

test "a new change was compared with its own test" {
  other = each(
    Test { ..test_c(), reference: "1" },
    Test { ..test_c(), accepted: Accepted { answer: "1", run: "earlier" } },
    Test { ..test_c(), function: "g" },
    Test { ..test_c(), revision: 2 },
  )
  expect not is_allowed(:rig, state => upload(edit state, other))
  expect not is_allowed(:rig, state => upload(edit state, test_c(), id: "unknown"))
}

test "a run is saved even if a test was edited while it was being compared" {
  var edited = under_review()
  edit_test(edit edited, "c", test => test.reference = "1")
  expect is_allowed(:rig, state => upload(edit state, test_c()), edited)
}

fn set_limit(edit state: State, version: Int = 1, author: Role = :specialist) {
  tolerance = Tolerance { digits: 1, ulps: "0" }
  state.limits.put("f", Limit { tolerance, version, by: by(author) })
}

test "only a specialist sets a limit, in their own name and with a new version, and it stays" {
  role = each(Role.all)
  expect is_allowed(role, state => set_limit(edit state, author: role)) == (role == :specialist)
  expect not is_allowed(:specialist, state => set_limit(edit state, author: :admin))

  var limited = under_review()
  set_limit(edit limited, version: 2)
  expect is_allowed(:specialist, state => set_limit(edit state, version: 3), limited)
  expect not is_allowed(:specialist, state => set_limit(edit state, version: 1), limited)
  expect not is_allowed(role, state => state.limits.remove("f"), limited)
}

test "a group is approved only under the limit that it was judged by" {
  var judged = under_review(), set_since = under_review()
  set_limit(edit judged)
  limit = judged.limits.get("f")
  edit_group(edit judged, group => group.limit = limit)
  expect is_allowed(:specialist, state => approve(edit state), judged)

  var changed_back = copy judged
  set_limit(edit set_since)
  set_limit(edit changed_back, version: 3)
  expect not is_allowed(:specialist, state => approve(edit state), each(set_since, changed_back))
  expect not is_allowed(:specialist, state => {
    approve(edit state)
    set_limit(edit state)
  })
}

test "a group's limit is never altered" {
  var limited = under_review()
  set_limit(edit limited)
  limit = limited.limits.get("f")
  expect not is_allowed(
    each(Role.all),
    state => edit_group(edit state, group => group.limit = limit),
    limited,
  )
}

test "a new group was judged by its function's limit, or by an earlier one" {
  var before = under_review(), other = under_review()
  set_limit(edit before, version: 2)
  (version, author) = (each(1, 2, 3), each(Role.specialist, Role.admin))
  set_limit(edit other, version, author)
  limit = other.limits.get("f")
  expect is_allowed(:rig, state => upload(edit state, test_c()), before)

  is_saved = is_allowed(:rig, state => {
    upload(edit state, test_c())
    expect state.groups.update(("next", "f", "farther"), group => group.limit = limit)
  }, before)

  expect is_saved == (version == 1 or limit == before.limits.get("f"))
}

test "a limit is waived only with a comment" {
  (answer, kind) = each(("1", "over_limit"), ("3", "farther_over_limit"))
  key: GroupKey = ("next", "f", kind)
  var before = under_review()
  set_limit(edit before)
  before.changes.insert(("next", "a"), change_to(before, "a", answer))
  explanation = before.groups.get(closer)?.explanation
  before.groups.insert(key, Group { size: 1, limit: before.limits.get("f"), explanation })

  comment: Prose? = each(none, some("It's a known flaw."))
  decision = Decision { verdict: :approved, comment, by: by(:specialist) }
  is_saved = is_allowed(:specialist, state => {
    expect state.groups.update(key, group => group.decision = decision)
    edit_test(edit state, "a", test => test.accepted = Accepted { answer, run: "next" })
  }, before)

  expect is_saved == (comment is not none)
}

test "a limit isn't waived for an answer that's over twice as far off as its change shows" {
  key: GroupKey = ("next", "f", "over_limit")
  var before = under_review()
  set_limit(edit before)
  before.changes.insert(("next", "a"), change_to(before, "a", "0.1"))
  explanation = before.groups.get(closer)?.explanation
  before.groups.insert(key, Group { size: 1, limit: before.limits.get("f"), explanation })

  (refined, is_fair) = each(("-0.1", true), ("-0.11", false))
  set_reference(edit before, "a", refined)
  decision = Decision { verdict: :approved, comment: "It's a known flaw.", by: by(:specialist) }
  is_saved = is_allowed(:specialist, state => {
    expect state.groups.update(key, group => group.decision = decision)
    state.tests.put("a", state.test_of("a").accepting("0.1", "next"))
  }, before)

  expect is_saved == is_fair
}

test "a group isn't approved if its function isn't its tests'" {
  var before = under_review()
  expect before.tests.update("b", test => test.function = "g")
  expect staleness.of_group(before, closer, Group { size: 2 }) == :new_baseline
  expect not is_allowed(:specialist, state => approve(edit state), before)
}

fn set_reference(edit state: State, id: Str, reference: Answer) {
  state.tests.put(id, state.test_of(id).with_reference(reference))
}

test "only a refinement is counted as one, and no count reaches back past a correction" {
  var before = under_review()
  for earlier in ["5", "5.1"] { set_reference(edit before, "a", earlier) }
  expect before.test_of("a").refinements == 1

  (reference, refinements) = (each("5.12", "5.20", "5.1"), each(0..4))
  is_saved = is_allowed(
    :specialist,
    state => edit_test(edit state, "a", test => {
      test.reference = reference
      test.refinements = refinements
    }),
    before,
  )

  expect is_saved == (refinements == 0 or (reference, refinements) == ("5.12", 2))
}

test "neither a new test nor an approval counts as a refinement" {
  new = Test { function: "f", input: "d", reference: "0.0", revision: 2, refinements: 1 }
  expect not is_allowed(:specialist, state => state.tests.insert("d", new))
  expect not is_allowed(:specialist, state => {
    approve(edit state)
    expect state.tests.update("a", test => test.refinements = 1)
  })
}

test "a group is approved after refinements, unless they belie it or follow a correction" {
  (references, is_fair) = each(
    (["0.9", "0.99", "0.999"], true),
    (["0.9", "0.99", "1"], false),
    (["1.0", "0", "0.0"], false),
  )
  var before = under_review()
  for reference in references { set_reference(edit before, "b", reference) }
  expect is_allowed(:specialist, state => approve(edit state), before) == is_fair

  // No refinement of 0 gets this far, but the rule doesn't rely on that.
  far = each("1.5", "1.6")
  expect before.tests.update("b", test => test.reference = far)
  expect not is_allowed(:specialist, state => approve(edit state), before)
}
