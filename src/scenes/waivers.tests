// Approving answers that are over a limit, and showing the worst of them.
import server/scenarios { kill, start }
import ./helpers {
  Case, Team, add_tests, approve, column, explain, explain_and_approve, is_refused, reject, roots,
  set_limit, set_reference, signed_suite, status_of, upload, upload_cases, upload_one, with_team,
}

// Signs the accepted answers, sets the usual limit on `f`, and returns the new run's path.
fn upload_under_limit(team: Team, cases: [Case]) -> Text {
  add_tests(team, cases)
  expect set_limit(team.specialist, "f").status() == 200
  upload_cases(team, cases)
}

const near_and_far: List<Case> = [
  Case { id: "f-a", reference: "1", accepted: "1.000000009", answer: "1.000000002" },
  Case { id: "f-b", reference: "1", accepted: "5.000000001", answer: "5" },
]

test "a waiver needs a comment, which is asked for only once nothing else is wrong" with scenarios {
  with_team(signed_suite, team => {
    sam = team.specialist
    expect set_limit(sam, "sqrt").status() == 200
    (answer, kind) = each(("1.414", "over_limit"), ("1.416", "farther_over_limit"))
    group = "{upload(team, [("sqrt-2", answer)])}/groups/sqrt/{kind}"
    rival = "{upload(team, [("sqrt-2", answer)])}/groups/sqrt/{kind}"

    expect is_refused(approve(sam, group), 409, "not_explained")
    expect is_refused(explain_and_approve(team, group), 422, "comment_required")
    expect approve(sam, group).text_at("field") == "comment"
    expect is_refused(approve(sam, group, version: 2), 409, "explanation_changed")
    expect is_refused(approve(team.developer, group), 403, "wrong_role")
    expect approve(sam, group, comment: " ").status() == 400
    expect status_of(team, group) == "explained" and roots(team)[0] == "1.415"

    expect approve(sam, group, comment: "A known flaw.").text_at("decision.comment")
      == "A known flaw."
    expect roots(team)[0] == answer
    expect is_refused(approve(sam, group), 409, "already_decided")
    expect is_refused(explain_and_approve(team, rival), 409, "baseline_changed")

    // The waiver was for that answer alone.
    next = "{upload(team, [("sqrt-2", "1.4142")])}/groups/sqrt/over_limit"
    expect is_refused(explain_and_approve(team, next), 422, "comment_required")
  })
}

test "a null comment doesn't waive a limit" with scenarios {
  with_team([], team => {
    run = upload_under_limit(team, [Case { id: "a", reference: "1", answer: "2" }])
    group = "{run}/groups/f/over_limit"
    expect explain(team.developer, group).status() == 200

    refused = team.specialist.post("{group}/approve", `{"explanation_version":1,"comment":null}`)
    expect is_refused(refused, 422, "comment_required")
    expect status_of(team, group) == "explained"
    expect team.rig.get("/tests/a").json_at("accepted") == "null"
  })
}

test "a waiver is refused once a refinement puts an answer over twice as far off as it shows"
    with scenarios {
  with_team([], team => {
    (accepted, kind) = each((none, "over_limit"), (some("1.410000001"), "farther_over_limit"))
    for i, (refined, is_worse) in [
      ("1.409999998", false),  // exactly twice as far
      ("1.410000002", false),
      ("1.4099999979", true),
      ("1.4142135624", true),
    ] {
      id = "f{i}-1"
      add_tests(team, [Case { id, reference: "1.41", accepted }])
      expect set_limit(team.specialist, "f{i}").status() == 200
      group = upload_one(team, id, "1.410000002")
      expect group.ends_with("/{kind}") and explain(team.developer, group).status() == 200

      set_reference(team, id, refined)
      expect status_of(team, group) == if is_worse { "stale" } else { "explained" }
      expect team.rig.get("{group}/changes").json_at("changes.0.stale") == "{is_worse}"
      signed = approve(team.specialist, group, comment: "A known flaw.")
      expect if is_worse {
        is_refused(signed, 409, "baseline_changed")
      } else {
        signed.status() == 200
      }

      expect team.rig.get("{group}/changes").text_at("changes.0.ulps_off") == "2e0"
    }

    again = upload_one(team, "f3-1", "1.410000002")
    expect team.rig.get("{again}/changes").text_at("changes.0.ulps_off") == "4.2135604e6"
    expect explain(team.developer, again).status() == 200
    expect approve(team.specialist, again, comment: "A known flaw.").status() == 200
  })
}

test "a waiver shows its worst answer, wherever that's listed" with scenarios {
  with_team([], team => {
    run = upload_under_limit(team, near_and_far)
    group = "{run}/groups/f/over_limit"
    listed = team.rig.get("{group}/changes")
    worst = listed.json_at("changes.1")
    expect column(listed, "changes", "test") == ["f-a", "f-b"]
    expect team.rig.get(group).json_at("worst") == worst
    expect team.rig.get(group).text_at("worst.ulps_off") == "4e9"
    expect not team.rig.get(run).contains("worst")

    expect explain(team.developer, group).json_at("worst") == worst
    decided = if each(true, false) {
      approve(team.specialist, group, comment: "A known flaw.")
    } else {
      reject(team.specialist, group)
    }

    expect decided.json_at("worst") == worst
    kill()
    start([])
    expect team.rig.get(group).json_at("worst") == worst
  })
}

test "distances are ranked as moves are, with ties by test id" with scenarios {
  with_team([], team => {
    (reference, accepted, answer, worst, is_off_by, ulps_off) = each(
      ("0", "7.000000001", "7", "f-c", "7e0", "null"),
      ("100", "500.1", "500", "f-b", "4e0", `"4e9"`),
      ("1", "6", "5.0000000000000009", "f-b", "4e0", `"4e9"`),  // It differs in the 17th digit.
      ("1", "6", "5.000000000000001", "f-c", "4.000000000000001e0", `"4.000000000000001e9"`),
    )
    var cases = copy near_and_far
    cases.insert(each(0, 2), Case { id: "f-c", reference, accepted, answer })
    shown = team.rig.get("{upload_under_limit(team, cases)}/groups/f/over_limit")
    expect shown.int_at("size") == 3 and shown.text_at("worst.test") == worst
    expect shown.text_at("worst.is_off_by") == is_off_by
    expect shown.json_at("worst.ulps_off") == ulps_off
  })
}

test "each waiver has its own worst answer, by the references that it was compared with"
    with scenarios {
  with_team([], team => {
    others: List<Case> = [
      Case { id: "f-c", reference: "1", accepted: "1", answer: "1.5" },
      Case { id: "f-d", reference: "1", accepted: "9", answer: "9.1" },
      Case { id: "f-e", reference: "1", accepted: "2", answer: "1" },
    ]
    groups = "{upload_under_limit(team, near_and_far + others)}/groups/f"
    expect team.rig.get("{groups}/farther_over_limit").text_at("worst.test") == "f-d"
    expect team.rig.get("{groups}/closer").json_at("worst") == "null"

    set_reference(team, "f-b", "5")
    shown = team.rig.get("{groups}/over_limit")
    expect shown.json_at("worst")
      == team.rig.get("{groups}/over_limit/changes").json_at("changes.1")
    expect shown.text_at("worst.reference") == "1" and shown.json_at("worst.stale") == "true"
  })
}
