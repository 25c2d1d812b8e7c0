// Explaining, approving and rejecting a group.
import server/scenarios { power_loss, start, wait }
import ./helpers {
  approve, at_once, explain, explain_and_approve, groups_of, is_refused, new_suite, reject, roots,
  signed_suite, status_of, upload, with_team,
}

test "a developer explains a group, and can rewrite the explanation" with scenarios {
  with_team(new_suite, team => {
    run = upload(team, [("ln-1", "0")])
    group = "{run}/groups/ln/first_answer"
    expect status_of(team, group) == "unexplained"
    for other in [team.admin, team.rig, team.specialist] {
      expect is_refused(explain(other, group), 403, "wrong_role")
    }

    expect explain(team.developer, group, " ").status() == 400
    expect explain(team.developer, "{run}/groups/ln/closer").status() == 404
    expect explain(team.developer, group).int_at("explanation.version") == 1
    expect explain(team.developer, group, "It's a new test.").int_at("explanation.version") == 2

    shown = team.rig.get(group)
    expect shown.text_at("explanation.text") == "It's a new test."
    expect shown.text_at("explanation.by") == "dev"
    expect team.rig.get(run).text_at("groups.0.status") == "explained"
  })
}

test "approving the improvements leaves a regression out of the baseline" with scenarios {
  with_team(signed_suite, team => {
    results = [("sqrt-2", "1.414"), ("sqrt-3", "1.733"), ("sqrt-5", "2.236"), ("ln-1", "0.0")]
    run = upload(team, results)
    expect groups_of(team, run) == "sqrt/farther 1, ln/display_only 1, sqrt/closer 2"
    expect team.rig.get("{run}/groups/sqrt/farther/changes").json_at("changes.0")
      == `{"test":"sqrt-3","input":"3","accepted":"1.732","answer":"1.733","reference":"1.73205080756887729353","moved":"1e-3","moved_at_digit":4,"was_off_by":"5.080756887729353e-5","is_off_by":"9.4919243112270647e-4","ulps_off":null,"stale":false}`

    signed = explain_and_approve(team, "{run}/groups/sqrt/closer")
    expect signed.text_at("status") == "approved" and signed.text_at("decision.by") == "sam"
    expect roots(team) == ["1.414", "1.732", "2.236"]
    expect groups_of(team, upload(team, results)) == "sqrt/farther 1, ln/display_only 1"

    // The regression can still be accepted, under its own name.
    expect explain_and_approve(team, "{run}/groups/sqrt/farther").status() == 200
    expect roots(team) == ["1.414", "1.733", "2.236"]
  })
}

test "only a specialist signs, once, and only the explanation that they read" with scenarios {
  with_team(signed_suite, team => {
    group = "{upload(team, [("sqrt-2", "1.414")])}/groups/sqrt/closer"
    expect is_refused(approve(team.specialist, group), 409, "not_explained")
    for _ in 0..2 { expect explain(team.developer, group).status() == 200 }
    expect is_refused(approve(team.specialist, group, version: 1), 409, "explanation_changed")
    for other in [team.admin, team.rig, team.developer] {
      expect is_refused(approve(other, group, version: 2), 403, "wrong_role")
    }

    expect roots(team)[0] == "1.415"
    expect approve(team.specialist, group, version: 2).status() == 200
    expect is_refused(approve(team.specialist, group, version: 2), 409, "already_decided")
    expect is_refused(explain(team.developer, group), 409, "already_decided")
  })
}

test "a signature keeps its comment and its time" with scenarios {
  with_team(signed_suite, team => {
    group = "{upload(team, [("sqrt-2", "1.414")])}/groups/sqrt/closer"
    expect explain(team.developer, group).status() == 200

    wait(24h)  // A scene begins on the first of March.
    expect approve(team.specialist, group, comment: "Checked by hand.").status() == 200

    wait(24h)
    shown = team.rig.get(group)
    expect shown.text_at("explanation.at").starts_with("2027-03-01T09:")
    expect shown.text_at("decision.at").starts_with("2027-03-02T09:")
    expect shown.text_at("decision.comment") == "Checked by hand."
  })
}

test "a rejected group stays out of the baseline for good" with scenarios {
  with_team(signed_suite, team => {
    group = "{upload(team, [("sqrt-3", "1.733")])}/groups/sqrt/farther"
    expect is_refused(reject(team.developer, group), 403, "wrong_role")

    rejected = reject(team.specialist, group)
    expect rejected.text_at("status") == "rejected"
    expect rejected.text_at("decision.comment") == "Fix the guard digit."
    expect is_refused(explain(team.developer, group), 409, "already_decided")
    expect is_refused(approve(team.specialist, group), 409, "already_decided")
    expect roots(team)[1] == "1.732"
  })
}

test "an explanation that's rewritten during an approval is never signed unread" with scenarios {
  with_team(signed_suite, team => {
    group = "{upload(team, [("sqrt-2", "1.414")])}/groups/sqrt/closer"
    expect explain(team.developer, group, "As read.").status() == 200

    (approved, rewritten) = at_once(
      () => approve(team.specialist, group),
      () => explain(team.developer, group, "Unread."),
    )

    shown = team.rig.get(group)
    if approved.status() == 200 {
      expect is_refused(rewritten, 409, "already_decided")
      expect shown.text_at("explanation.text") == "As read." and roots(team)[0] == "1.414"
    } else {
      expect is_refused(approved, 409, "explanation_changed") and rewritten.status() == 200
      expect shown.text_at("status") == "explained" and roots(team)[0] == "1.415"
    }
  })
}

// This runs many times, with a crash, a power loss, a full disk or a failed sync at each write.
test "whatever fails, an approval is saved whole or not at all, and kept once it's acknowledged"
    with scenarios {
  with_team(signed_suite, team => {
    group = "{upload(team, [("sqrt-2", "1.414"), ("sqrt-5", "2.236")])}/groups/sqrt/closer"
    expect explain(team.developer, group).status() == 200

    reply = simulate(() => approve(team.specialist, group))
    power_loss()
    start([])

    if status_of(team, group) == "approved" {
      expect roots(team) == ["1.414", "1.732", "2.236"]
    } else {
      expect reply.end is not :status(200)
      expect roots(team) == ["1.415", "1.732", "2.237"]
      expect approve(team.specialist, group).status() == 200
    }
  })
}
