// Groups whose baseline has changed, and the reason that a stale group's refusal gives.
import server/scenarios
import ./helpers {
  Case, add_tests, approve, at_once, baseline_changed, column, define, expect_stale, explain,
  explain_and_approve, is_refused, refinement_shows_worse, roots, send_run, set_limit,
  set_reference, signed_suite, upload, upload_cases, upload_one, with_team,
}

test "a group is refused whole if one of its tests has a new baseline" with scenarios {
  with_team(signed_suite, team => {
    slow = upload(team, [("sqrt-2", "1.414"), ("sqrt-5", "2.236"), ("ln-1", "0.0")])
    quick = upload(team, [("sqrt-5", "2.23607")])
    expect explain_and_approve(team, "{quick}/groups/sqrt/closer").status() == 200

    // 2.236 was an improvement, and would now be a regression.
    expect is_refused(
      explain_and_approve(team, "{slow}/groups/sqrt/closer"),
      409,
      "baseline_changed",
    )
    expect roots(team) == ["1.415", "1.732", "2.23607"]
    expect explain_and_approve(team, "{slow}/groups/ln/display_only").status() == 200
  })
}

test "a new reference, or a baseline that changed and changed back, also stops an approval"
    with scenarios {
  with_team(signed_suite, team => {
    first = upload(team, [("sqrt-2", "1.414"), ("ln-1", "0.0")])
    expect define(team.specialist, [("sqrt-2", "1.416")]).status() == 200
    for answer in ["0.00", "0"] {
      run = upload(team, [("ln-1", answer)])
      expect explain_and_approve(team, "{run}/groups/ln/display_only").status() == 200
    }

    for group in ["sqrt/closer", "ln/display_only"] {
      expect is_refused(
        explain_and_approve(team, "{first}/groups/{group}"),
        409,
        "baseline_changed",
      )
    }
  })
}

test "a group shows that it's stale, and which of its tests made it so" with scenarios {
  with_team(signed_suite, team => {
    run = upload(team, [("sqrt-2", "1.414"), ("sqrt-5", "2.236"), ("ln-1", "0.0")])
    expect explain_and_approve(team, "{run}/groups/ln/display_only").status() == 200
    expect define(team.specialist, [("sqrt-5", "2.2360679775")]).status() == 200

    shown = team.rig.get(run)
    expect shown.text_at("groups.0.status") == "approved"
    expect shown.text_at("groups.1.status") == "stale"
    changes = team.rig.get("{run}/groups/sqrt/closer/changes")
    expect changes.json_at("changes.0.stale") == "false"
    expect changes.json_at("changes.1.stale") == "true"
    expect team.rig.get("{run}/groups/ln/display_only/changes").json_at("changes.0.stale")
      == "false"
  })
}

test "of two groups that share a test and are signed at once, just one is approved" with scenarios {
  with_team(signed_suite, team => {
    groups = [
      "{upload(team, [("sqrt-2", "1.414"), ("sqrt-5", "2.236")])}/groups/sqrt/closer",
      "{upload(team, [("sqrt-3", "1.73205"), ("sqrt-5", "2.23607")])}/groups/sqrt/closer",
    ]
    for group in groups { expect explain(team.developer, group).status() == 200 }

    (first, second) =
      at_once(() => approve(team.specialist, groups[0]), () => approve(team.specialist, groups[1]))

    if first.status() == 200 {
      expect is_refused(second, 409, "baseline_changed")
      expect roots(team) == ["1.414", "1.732", "2.236"]
    } else {
      expect is_refused(first, 409, "baseline_changed") and second.status() == 200
      expect roots(team) == ["1.415", "1.73205", "2.23607"]
    }
  })
}

test "a run that's uploaded during an approval can't pass a regression as closer" with scenarios {
  with_team(signed_suite, team => {
    best = "{upload(team, [("sqrt-5", "2.23607")])}/groups/sqrt/closer"
    expect explain(team.developer, best).status() == 200

    (uploaded, approved) =
      at_once(() => send_run(team.rig, [("sqrt-5", "2.236")]), () => approve(team.specialist, best))

    expect uploaded.status() == 201 and approved.status() == 200
    shown = team.rig.get("/runs/{uploaded.text_at("id")}")
    group = "{shown.text_at("groups.0.kind")} {shown.text_at("groups.0.status")}"
    expect group == "farther unexplained" or group == "closer stale"
  })
}

test "a refusal names the test whose refined reference shows its answer to be worse"
    with scenarios {
  with_team([], team => {
    id = each("root-2", "root-{"2".repeat(59)}")
    add_tests(team, [Case { id, reference: "1.41", accepted: "1.42" }])
    group = upload_one(team, id, "1.41")
    expect group.ends_with("/closer") and explain(team.developer, group).status() == 200

    set_reference(team, id, "1.4199")
    expect_stale(team, group, refinement_shows_worse(id))
    set_reference(team, id, "1.5")
    expect_stale(team, group, baseline_changed)
  })
}

test "a refusal names the first test at fault in the group's list" with scenarios {
  cases = [
    Case { id: "a", reference: "1.41", accepted: "1.42", answer: "1.41" },
    Case { id: "b", reference: "1.41", accepted: "1.425", answer: "1.41" },
    Case { id: "c", reference: "1.41", accepted: "1.5", answer: "1.41" },
  ]
  with_team(cases, team => {
    group = "{upload_cases(team, cases)}/groups/f/closer"
    expect explain(team.developer, group).status() == 200
    for case in cases { set_reference(team, case.id, "1.4199") }

    listed = team.rig.get("{group}/changes")
    expect column(listed, "changes", "test") == ["c", "b", "a"]
    expect [0, 1, 2].map(i => listed.json_at("changes.{i}.stale")) == ["false", "true", "true"]
    expect_stale(team, group, refinement_shows_worse("b"))
  })
}

test "a refinement is blamed only if nothing else makes the group stale" with scenarios {
  with_team([], team => {
    cases = ["f-a", "f-b", "f-c"].map(id => Case {
      id,
      reference: "1.41",
      accepted: "1.42",
      answer: "1.41",
    })

    add_tests(team, cases)
    group = "{upload_cases(team, cases)}/groups/f/closer"
    expect explain(team.developer, group).status() == 200
    set_reference(team, "f-a", "1.411")
    set_reference(team, "f-b", "1.4199")
    expect_stale(team, group, refinement_shows_worse("f-b"))

    match each("correction", "limit", "approval") {
      "correction" => set_reference(team, "f-c", "1.4")
      "limit" => expect set_limit(team.specialist, "f").status() == 200
      else => expect explain_and_approve(team, upload_one(team, "f-c", "1.411")).status() == 200
    }

    expect_stale(team, group, baseline_changed)
  })
}
