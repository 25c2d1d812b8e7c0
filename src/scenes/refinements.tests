// References that gain digits while their reviews carry on.
import server/scenarios { kill, power_loss, start }
import ./helpers {
  Case, add_tests, approve, at_once, baseline_changed, column, define, expect_stale, explain,
  explain_and_approve, groups_of, is_refused, new_suite, refinement_shows_worse, roots, send_run,
  set_limit, set_reference, sqrt_over_limit, status_of, upload_cases, upload_one, with_team,
}

const short_test = Case { id: "f-1", reference: "1.41", accepted: "1.42" }

const release: List<Case> = [
  Case {
    id: "sqrt-2",
    reference: "1.41421356237309504880",
    accepted: "1.414213561",
    answer: "1.414213562",
  },
  Case {
    id: "sqrt-3",
    reference: "1.73205080756887729353",
    accepted: "1.732050808",
    answer: "1.732050807",
  },
  Case {
    id: "sqrt-5",
    reference: "2.23606797749978969641",
    accepted: "2.236067977",
    answer: "2.236067987",
  },
]

const longer_references: [(Str, Str)] = [
  ("sqrt-2", "1.4142135623730950488016887"),
  ("sqrt-3", "1.7320508075688772935274463"),
  ("sqrt-5", "2.2360679774997896964091737"),
]

test "a refinement leaves a group as it was, and any other reference makes it stale"
    with scenarios {
  with_team([], team => {
    edits = [
      ("a-1", "1.41", "1.4199", "unexplained"),
      ("b-1", "1.42", "1.414", "unexplained"),
      ("c-1", "1.5", "1.50", "unexplained"),
      ("d-1", "141e-2", "1.414", "unexplained"),
      ("e-1", "1.00", "9.996e-1", "unexplained"),
      ("f-1", "-2e3", "-2049", "unexplained"),
      ("g-1", "1.41", "1.420", "stale"),
      ("h-1", "1.410", "1.4142", "stale"),
      ("i-1", "-2000", "-2049.0", "stale"),
      ("j-1", "1.41", "-1.414", "stale"),
      ("k-1", "1.50", "1.5", "stale"),
      ("l-1", "1.41", "141e-2", "stale"),
      ("m-1", "error:domain", "error:domain2", "stale"),
    ]
    cases = edits.map(((id, reference, _, _)) => Case { id, reference, answer: "7" })
    add_tests(team, cases)
    run = upload_cases(team, cases)
    replaced = define(team.specialist, edits.map(((id, _, replacement, _)) => (id, replacement)))
    expect replaced.int_at("updated") == 13

    for (id, reference, _, status) in edits {
      kind = if reference == "error:domain" { "missing_error" } else { "first_answer" }
      expect status_of(team, "{run}/groups/{id.cut('-').0}/{kind}") == status
    }
  })
}

test "a refinement stops an approval only if it shows an answer to be worse than its group says"
    with scenarios {
  with_team([], team => {
    // The limit allows a distance of 0.01.
    for i, (accepted, answer, kind, refined, is_worse) in [
      ("1.413", "1.411", "closer", "1.4119", false),
      ("1.413", "1.411", "closer", "1.412", true),               // equally far
      ("1.413", "1.411", "closer", "1.4121", true),              // farther
      ("1.5", "1.419", "closer", "1.409", false),                // right on the limit
      ("1.5", "1.419", "closer", "1.4089", true),                // over it
      ("1.409", "1.411", "equally_far", "1.4101", false),        // closer
      ("1.409", "1.411", "equally_far", "1.4099", true),         // farther
      ("1.411", "1.413", "farther", "1.4129", false),            // closer
      ("1.411", "1.413", "farther", "1.4029", true),             // over the limit too
      ("error", "1.419", "no_longer_error", "1.4089", true),     // over the limit
      ("1.419", "1.4190", "display_only", "1.401", false),       // over it, but accepted already
      ("1.43", "1.421", "over_limit", "1.419", false),           // within it
      ("1.395", "1.421", "over_limit", "1.407", true),           // farther too
      ("1.405", "1.421", "farther_over_limit", "1.419", false),  // closer, and within it
    ] {
      id = "f{i}-1"
      add_tests(team, [Case { id, reference: "1.41", accepted }])
      expect set_limit(team.specialist, "f{i}", `{"digits":3,"ulps":"1"}`).status() == 200
      group = upload_one(team, id, answer)
      expect group.ends_with("/{kind}")

      set_reference(team, id, refined)
      if is_worse {
        expect explain(team.developer, group).status() == 200
        expect_stale(team, group, refinement_shows_worse(id))
      } else {
        expect explain(team.developer, group).text_at("status") == "explained"
        expect team.rig.get("{group}/changes").json_at("changes.0.stale") == "false"
        if kind.ends_with("over_limit") { expect approve(team.specialist, group).status() == 422 }
        expect approve(team.specialist, group, comment: "A known flaw.").status() == 200
      }

      expect team.rig.get("/tests/{id}").text_at("accepted")
        == if is_worse { accepted } else { answer }
    }
  })
}

test "a group that one refinement made stale carries on if the next puts that right"
    with scenarios {
  with_team([short_test], team => {
    group = upload_one(team, "f-1", "1.41")
    set_reference(team, "f-1", "1.415")
    expect explain(team.developer, group).status() == 200
    expect_stale(team, group, refinement_shows_worse("f-1"))
    set_reference(team, "f-1", "1.4149")
    expect approve(team.specialist, group).text_at("status") == "approved"
  })
}

test "a refinement that's sent during an approval is kept, and stops it only if it belies it"
    with scenarios {
  with_team([short_test], team => {
    group = upload_one(team, "f-1", "1.41")
    expect explain(team.developer, group).status() == 200

    (refined, belies) = each(("1.414", false), ("1.419", true))
    (approved, defined) = at_once(
      () => approve(team.specialist, group),
      () => define(team.specialist, [("f-1", refined)]),
    )

    shown = team.rig.get("/tests/f-1")
    expect defined.int_at("updated") == 1 and shown.text_at("reference") == refined
    if approved.status() == 200 {
      expect shown.text_at("accepted") == "1.41"
    } else {
      expect belies and is_refused(approved, 409, "baseline_changed")
      expect shown.text_at("accepted") == "1.42"
    }
  })
}

test "a run that's uploaded during a refinement can be signed" with scenarios {
  with_team([short_test], team => {
    (uploaded, defined) = at_once(
      () => send_run(team.rig, [("f-1", "1.41")]),
      () => define(team.specialist, [("f-1", "1.414")]),
    )

    expect defined.int_at("updated") == 1
    expect explain_and_approve(team, "/runs/{uploaded.text_at("id")}/groups/f/closer").status()
      == 200
  })
}

test "whatever fails, a refinement is never saved as a correction" with scenarios {
  with_team(new_suite, team => {
    add_tests(team, [short_test])
    group = upload_one(team, "f-1", "1.41")
    reply = simulate(() => define(team.specialist, [("f-1", "1.414")]))
    power_loss()
    start([])

    expect team.rig.get("/tests/f-1").text_at("reference") == "1.414"
      or reply.end is not :status(200)
    expect explain_and_approve(team, group).status() == 200
  })
}

test "a release's references gain digits, and its reviews carry on" with scenarios {
  with_team(release, team => {
    sam = team.specialist
    expect set_limit(sam, "sqrt").status() == 200

    // Nothing that a run shows is touched.
    (a, b) = (upload_cases(team, release), upload_cases(team, release))
    groups = ["closer", "farther", "farther_over_limit"].map(kind => "{a}/groups/sqrt/{kind}")
    explained = groups.map(group => explain(team.developer, group))
    changes = groups.map(group => team.rig.get("{group}/changes"))
    expect column(sam.get("/tests"), "tests", "reference") == release.map(case => case.reference)
    for case in release { expect sam.get("/tests/{case.id}").int_at("revision") == 2 }

    expect define(sam, longer_references).int_at("updated") == 3
    for case in release { expect sam.get("/tests/{case.id}").int_at("revision") == 3 }
    expect column(sam.get("/tests"), "tests", "reference")
      == longer_references.map(((_, reference)) => copy reference)
    expect roots(team) == release.filter_map(case => case.accepted)
    expect column(sam.get(a), "groups", "status") == ["explained", "explained", "explained"]
    expect column(sam.get(b), "groups", "status") == ["unexplained", "unexplained", "unexplained"]
    for i, group in groups {
      expect sam.get(group).body == explained[i].body
      expect explained[i].int_at("explanation.version") == 1
      expect sam.get("{group}/changes").body == changes[i].body
      expect changes[i].json_at("changes.0.stale") == "false"
      expect sam.get("{group.replace(a, b)}/changes").body == changes[i].body
    }

    expect changes[0].text_at("changes.0.reference") == "1.41421356237309504880"
    expect changes[0].text_at("changes.0.is_off_by") == "3.730950488e-10"

    // A newly accepted answer makes a group stale for good.
    kill()
    start([])
    set_reference(team, "sqrt-2", "1.414213562373095048801688724210")
    signed = approve(sam, groups[0])
    expect signed.status() == 200 and roots(team)[0] == "1.414213562"
    expect sam.get("/tests/sqrt-2").text_at("reference") == "1.414213562373095048801688724210"
    expect status_of(team, "{b}/groups/sqrt/closer") == "stale"
    set_reference(team, "sqrt-2", "1.4142135623730950488016887242097")
    expect explain(team.developer, "{b}/groups/sqrt/closer").status() == 200
    expect_stale(team, "{b}/groups/sqrt/closer", baseline_changed)
    expect sam.get(groups[0]).body == signed.body

    // A change is measured by the reference that it had, and the list by the newest.
    expect is_refused(approve(sam, groups[2]), 422, "comment_required")
    expect approve(sam, groups[2], comment: "A known flaw.").status() == 200
    expect sam.get("{groups[2]}/changes").text_at("changes.0.ulps_off") == "9.50021030359e0"
    expect sqrt_over_limit(team) == ["sqrt-5"]
    expect sqrt_over_limit(team, "ulps_off") == ["9.5002103035908263e0"]

    // No refinement undoes a correction or a new limit.
    set_reference(team, "sqrt-3", "1.7320508")
    set_reference(team, "sqrt-3", "1.7320508075688772935274463")
    expect explain(team.developer, groups[1]).status() == 200
    expect_stale(team, groups[1], baseline_changed)

    again = upload_cases(team, release)
    farther = "{again}/groups/sqrt/farther"
    expect groups_of(team, again) == "sqrt/farther 1" and status_of(team, farther) == "unexplained"
    expect sam.get("{farther}/changes").text_at("changes.0.is_off_by") == "5.688772935274463e-10"
    expect set_limit(sam, "sqrt", `{"digits":10,"ulps":"2"}`).status() == 200
    set_reference(team, "sqrt-3", "1.732050807568877293527446341506")
    expect explain(team.developer, farther).status() == 200
    expect_stale(team, farther, baseline_changed)
  })
}
