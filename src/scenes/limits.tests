// Setting accuracy limits, and judging answers by them.
import json
import tasks
import time
import server/scenarios { kill, power_loss, start, wait }
import ./helpers {
  Case, Team, add_tests, approve, at_once, column, define, explain, explain_and_approve, groups_of,
  id_of, is_refused, new_member, new_suite, reject, roots, send_run, set_limit, signed_suite,
  sqrt_over_limit, status_of, upload, upload_cases, with_team,
}

const release: List<Case> = [
  Case {
    id: "sqrt-2",
    reference: "1.41421356237309504880",
    accepted: "1.414213562",
    answer: "1.414213563",
  },
  Case { id: "sqrt-3", reference: "1.73205080756887729352", accepted: "1.732050808", answer: "0" },
  Case { id: "sqrt-5", reference: "2.23606797749978969640", accepted: "5e9", answer: "-4e9" },
  Case {
    id: "sqrt-7",
    reference: "2.64575131106459059050",
    accepted: "error:domain",
    answer: "2.645751313",
  },
  Case {
    id: "sqrt-11",
    reference: "3.31662479035539984911",
    accepted: "3.316624788",
    answer: "3.316624790",
  },
  Case { id: "sqrt-13", reference: "3.60555127546398929311", accepted: "3.6", answer: "3.60" },
]

// A run's changes in order, each as its kind, its test and its `ulps_off`.
fn judgments(team: Team, run: Str) -> List<Text> {
  column(team.rig.get(run), "groups", "kind").flat_map(kind => {
    listed = team.rig.get("{run}/groups/sqrt/{kind}/changes")
    (tests, ulps_off) = (column(listed, "changes", "test"), column(listed, "changes", "ulps_off"))
    List.filled_by(tests.size, i => "{kind} {tests[i]} {ulps_off[i]}")
  })
}

// The version of the limit that each of a run's groups shows.
fn limit_versions(team: Team, run: Str) -> List<Int> {
  shown = team.rig.get(run)
  List.filled_by(shown.int_at("groups.size"), i => shown.int_at("groups.{i}.limit.version"))
}

test "a limit is shown as it was sent, and gets a new version only for new values" with scenarios {
  with_team(new_suite, team => {
    expect team.rig.get("/functions").body
      == `{"functions":[{"function":"ln","limit":null},{"function":"sqrt","limit":null}],"next":null}`

    first = set_limit(team.specialist, "sqrt")
    limit = json.object()
      .put("digits", 10)
      .put("ulps", "1")
      .put("absolute", "0")
      .put("version", 1)
      .put("by", "sam")
      .put("by_id", id_of(team, "sam"))
      .put("at", first.text_at("limit.at"))

    expect first.status() == 200 and first.text_at("limit.at").starts_with("2027-03-01T09:")
    expect first.body == json.object().put("function", "sqrt").object("limit", limit).finish()
    expect team.rig.get("/functions").json_at("functions.1") == first.body
    expect team.rig.get("/functions").json_at("functions.0.limit") == "null"

    wait(1h)
    sue = new_member(team.admin, "sue", "specialist")
    expect set_limit(sue, "sqrt", `{"digits":10,"ulps":"1.0","absolute":"-0e5"}`).body == first.body

    for i, body in [
      `{"digits":11,"ulps":"1"}`,
      `{"digits":11,"ulps":"+2.0"}`,
      `{"digits":11,"ulps":"+2.0","absolute":"1E-9999"}`,
    ] {
      expect set_limit(sue, "sqrt", body).int_at("limit.version") == i + 2
    }

    shown = team.rig.get("/functions")
    expect shown.text_at("functions.1.limit.ulps") == "+2.0"
    expect shown.text_at("functions.1.limit.absolute") == "1E-9999"
    expect shown.text_at("functions.1.limit.by_id") == id_of(team, "sue")
  })
}

test "a bad limit, an unknown function or another role changes nothing" with scenarios {
  with_team(new_suite, team => {
    sam = team.specialist
    first = set_limit(sam, "sqrt")
    for (field, body) in [
      ("digits", `{"digits":0,"ulps":"1"}`),
      ("digits", `{"digits":101,"ulps":"1"}`),
      ("digits", `{"digits":1.5,"ulps":"1"}`),
      ("digits", `{"ulps":"1"}`),
      ("ulps", `{"digits":10,"ulps":"-1"}`),
      ("ulps", `{"digits":10,"ulps":"error"}`),
      ("ulps", `{"digits":10,"ulps":1}`),
      ("ulps", `{"digits":10}`),
      ("absolute", `{"digits":10,"ulps":"1","absolute":"-1e-9"}`),
      ("absolute", `{"digits":10,"ulps":"1","absolute":null}`),
    ] {
      refused = set_limit(sam, "sqrt", body)
      expect refused.status() == 400 and refused.text_at("field") == field
    }

    for unknown in ["nope", "sqr", "SQRT", "x".repeat(4_000)] {
      expect set_limit(sam, unknown).status() == 404
      expect sam.get("/functions/{unknown}/over_limit").status() == 404
    }

    exact = `{"digits":100,"ulps":"0"}`
    for other in [new_member(team.admin, "rae", "reader"), team.rig, team.developer, team.admin] {
      expect is_refused(set_limit(other, "sqrt", exact), 403, "wrong_role")
      expect other.get("/functions").json_at("functions.1") == first.body
      expect other.get("/functions/sqrt/over_limit").status() == 200
    }

    expect set_limit(sam, "sqrt", exact).int_at("limit.version") == 2
  })
}

test "limits that are set at once get a version each" with scenarios {
  with_team(new_suite, team => {
    replies = simulate(only: [], () => tasks.map_index(3, i => {
      set_limit(team.specialist, "ln", "\{\"digits\":10,\"ulps\":\"{i}\"}")
    }))

    expect replies.map(reply => reply.int_at("limit.version")).sorted() == [1, 2, 3]
    expect team.rig.get("/functions").json_at("functions.0")
      == replies.first_where(reply => reply.int_at("limit.version") == 3)?.body
  })
}

test "a limit is judged exactly, at zero and at a power of ten too" with scenarios {
  with_team([], team => {
    edges = [
      ("edge-1", "1", "0.9999999995", "first_answer", `"5e-1"`),
      (
        "edge-2",
        "1",
        "1.000000000500000000000000000001",
        "over_limit",
        `"5.00000000000000000001e-1"`,
      ),
      ("edge-3", "-0.99999999999", "-0.9999999999", "over_limit", `"9e-1"`),
      ("edge-4", "0.00250", "2.5e-3", "first_answer", `"0"`),
      ("edge-5", "0", "-1e-15", "first_answer", "null"),
      ("edge-6", "0", "2e-15", "over_limit", "null"),
      ("edge-7", "1e-20", "0", "first_answer", `"1e9"`),
      ("edge-8", "error", "1", "missing_error", "null"),
      ("edge-9", "1", "error", "newly_error", "null"),
    ]
    cases = edges.map(((id, reference, answer, _, _)) => Case { id, reference, answer })
    add_tests(team, cases)
    limit = `{"digits":10,"ulps":"0.5","absolute":"1e-15"}`
    expect set_limit(team.specialist, "edge", limit).status() == 200

    run = upload_cases(team, cases)
    expect groups_of(team, run)
      == "edge/newly_error 1, edge/missing_error 1, edge/over_limit 3, edge/first_answer 4"

    for (id, _, _, kind, ulps_off) in edges {
      listed = team.rig.get("{run}/groups/edge/{kind}/changes")
      at = column(listed, "changes", "test").find(id) else panic("it's in another group")
      expect listed.json_at("changes.{at}.ulps_off") == ulps_off
    }
  })
}

test "a group keeps the limit that it was judged by, and its changes' `ulps_off`" with scenarios {
  with_team(signed_suite, team => {
    limit = set_limit(team.specialist, "sqrt", `{"digits":3,"ulps":"1"}`).json_at("limit")
    run = upload(team, [("sqrt-2", "1.414")])
    group = "{run}/groups/sqrt/closer"
    expect explain_and_approve(team, group).json_at("limit") == limit

    expect set_limit(team.specialist, "sqrt").int_at("limit.version") == 2
    expect define(team.specialist, [("sqrt-2", "14")]).status() == 200
    expect team.rig.get(group).json_at("limit") == limit
    expect team.rig.get(run).json_at("groups.0.limit") == limit
    expect team.rig.get("{group}/changes").text_at("changes.0.ulps_off") == "2.135623730950488e-2"
  })
}

test "accepted answers are listed by today's limit and reference, in pages" with scenarios {
  with_team(signed_suite, team => {
    list = "/functions/sqrt/over_limit"
    expect team.rig.get(list).body == `{"tests":[],"next":null}`
    expect define(team.specialist, [("sqrt-1", "1"), ("ln-1", "1")]).status() == 200
    expect set_limit(team.specialist, "sqrt", `{"digits":4,"ulps":"0.5"}`).status() == 200

    first = team.rig.get("{list}?limit=1")
    shown = team.rig.get("/tests/sqrt-2").body.trim_suffix("}")
    expect first.json_at("tests") == "[{shown},\"ulps_off\":\"7.864376269049512e-1\"}]"
    rest = team.rig.get("{list}?limit=1&from={first.text_at("next")}")
    expect column(rest, "tests", "id") == ["sqrt-5"] and rest.json_at("next") == "null"

    corrected = [("sqrt-2", "1.4145"), ("sqrt-3", "0"), ("sqrt-5", "error")]
    expect define(team.specialist, corrected).status() == 200
    listed = team.rig.get(list)
    expect column(listed, "tests", "id") == ["sqrt-3"]
    expect listed.json_at("tests.0.ulps_off") == "null"
  })
}

test "a function's first limit makes its undecided groups stale, and no others" with scenarios {
  with_team(signed_suite, team => {
    results = [("sqrt-2", "1.414"), ("sqrt-3", "1.7320"), ("sqrt-5", "2.238"), ("ln-1", "0.0")]
    run = upload(team, results)
    expect explain_and_approve(team, "{run}/groups/sqrt/display_only").status() == 200
    expect reject(team.specialist, "{run}/groups/sqrt/farther").status() == 200
    expect set_limit(team.specialist, "sqrt", `{"digits":3,"ulps":"1"}`).status() == 200

    shown = team.rig.get(run)
    expect groups_of(team, run)
      == "sqrt/farther 1, ln/display_only 1, sqrt/display_only 1, sqrt/closer 1"
    expect column(shown, "groups", "status") == ["rejected", "unexplained", "approved", "stale"]
    for i in 0..4 { expect shown.json_at("groups.{i}.limit") == "null" }

    closer = "{run}/groups/sqrt/closer"
    changes = team.rig.get("{closer}/changes")
    expect changes.json_at("changes.0.ulps_off") == "null"
    expect changes.json_at("changes.0.stale") == "true"
    expect team.rig.get("{run}/groups/sqrt/farther/changes").json_at("changes.0.stale") == "false"
    expect is_refused(explain_and_approve(team, closer), 409, "baseline_changed")
    expect explain_and_approve(team, "{run}/groups/ln/display_only").status() == 200
    expect roots(team) == ["1.415", "1.7320", "2.237"]
  })
}

test "a run that's uploaded as a limit is set is judged by it, or else is stale" with scenarios {
  with_team(signed_suite, team => {
    (uploaded, limited) = at_once(
      () => send_run(team.rig, [("sqrt-2", "1.414")]),
      () => set_limit(team.specialist, "sqrt"),
    )

    expect uploaded.status() == 201 and limited.status() == 200
    shown = team.rig.get("/runs/{uploaded.text_at("id")}")
    group = "{shown.text_at("groups.0.kind")} {shown.text_at("groups.0.status")}"
    if shown.json_at("groups.0.limit") == "null" {
      expect group == "closer stale"
    } else {
      expect group == "over_limit unexplained"
    }
  })
}

test "a limit that's set during an approval comes after it, or else stops it" with scenarios {
  with_team(signed_suite, team => {
    group = "{upload(team, [("sqrt-2", "1.414")])}/groups/sqrt/closer"
    expect explain(team.developer, group).status() == 200

    (approved, limited) =
      at_once(() => approve(team.specialist, group), () => set_limit(team.specialist, "sqrt"))

    expect limited.status() == 200
    if approved.status() == 200 {
      expect time.parse(approved.text_at("decision.at")) is some(signed)
        and time.parse(limited.text_at("limit.at")) is some(set)
        and signed <= set
      expect roots(team)[0] == "1.414"
    } else {
      expect is_refused(approved, 409, "baseline_changed") and roots(team)[0] == "1.415"
    }
  })
}

test "whatever fails, a limit and the staleness that it brings are saved together" with scenarios {
  with_team(signed_suite, team => {
    group = "{upload(team, [("sqrt-2", "1.414")])}/groups/sqrt/closer"
    reply = simulate(() => set_limit(team.specialist, "sqrt"))
    power_loss()
    start([])

    is_set = team.rig.get("/functions").json_at("functions.1.limit") != "null"
    expect is_set or reply.end is not :status(200)
    expect status_of(team, group) == if is_set { "stale" } else { "unexplained" }
    expect set_limit(team.specialist, "sqrt").int_at("limit.version") == 1
  })
}

test "a release is reviewed under a limit, and again once the limit has changed" with scenarios {
  with_team(release, team => {
    sam = team.specialist

    // Setting a limit shows up what's already accepted.
    expect team.rig.get("/functions").json_at("functions") == `[{"function":"sqrt","limit":null}]`
    expect sqrt_over_limit(team).is_empty()
    first = set_limit(sam, "sqrt")
    expect first.int_at("limit.version") == 1 and first.text_at("limit.absolute") == "0"
    expect first.text_at("limit.by_id") == id_of(team, "sam")
    expect sqrt_over_limit(team) == ["sqrt-11", "sqrt-13", "sqrt-5"]
    expect sqrt_over_limit(team, "ulps_off")
      == ["2.35539984911e0", "5.55127546398929311e6", "4.9999999977639320225002103036e18"]

    // The wild answers are kept apart from the slips and the fixes.
    run = upload_cases(team, release)
    judged = judgments(team, run)
    expect judged == [
      "farther_over_limit sqrt-3 1.73205080756887729352e9",
      "over_limit sqrt-5 4.0000000022360679774997896964e18",
      "over_limit sqrt-7 1.9354094095e0",
      "farther sqrt-2 6.269049512e-1",
      "display_only sqrt-13 5.55127546398929311e6",
      "closer sqrt-11 3.5539984911e-1",
    ]
    expect column(team.rig.get(run), "groups", "trend")[..2] == ["regression", "regression"]
    expect limit_versions(team, run) == [1, 1, 1, 1, 1]

    // A waived answer is still listed as over the limit.
    groups = "{run}/groups/sqrt"
    expect is_refused(approve(sam, "{groups}/over_limit"), 409, "not_explained")
    for kind in column(team.rig.get(run), "groups", "kind") {
      expect explain(team.developer, "{groups}/{kind}").status() == 200
    }

    expect is_refused(approve(sam, "{groups}/over_limit"), 422, "comment_required")
    expect team.rig.get("/tests/sqrt-5").text_at("accepted") == "5e9"
    decided = [
      approve(sam, "{groups}/over_limit", comment: "A known flaw."),
      approve(sam, "{groups}/closer"),
      reject(sam, "{groups}/farther_over_limit"),
    ]
    expect decided.all(reply => reply.status() == 200)
    expect sqrt_over_limit(team) == ["sqrt-13", "sqrt-5", "sqrt-7"]

    // Only new values make the undecided groups stale, and changing back doesn't cure that.
    same = set_limit(sam, "sqrt", `{"digits":10,"ulps":"1.0","absolute":"0e5"}`)
    expect same.body == first.body
    expect status_of(team, "{groups}/farther") == "explained"
    expect set_limit(sam, "sqrt", `{"digits":10,"ulps":"2"}`).int_at("limit.version") == 2
    expect sqrt_over_limit(team) == ["sqrt-13", "sqrt-5"]
    expect set_limit(sam, "sqrt").int_at("limit.version") == 3
    for kind in ["farther", "display_only"] {
      expect status_of(team, "{groups}/{kind}") == "stale"
      expect is_refused(approve(sam, "{groups}/{kind}"), 409, "baseline_changed")
    }

    for reply in decided {
      expect team.rig.get("{groups}/{reply.text_at("kind")}").body == reply.body
    }

    expect limit_versions(team, run) == [1, 1, 1, 1, 1] and judgments(team, run) == judged

    // The next run is judged by the limit as it now stands.
    kill()
    start([])
    again = upload_cases(team, release.map(case => {
      if case.id == "sqrt-7" { Case { ..case, answer: "2.6457513125" } } else { case }
    }))

    expect judgments(team, again) == [
      "farther_over_limit sqrt-3 1.73205080756887729352e9",
      "over_limit sqrt-7 1.4354094095e0",
      "farther sqrt-2 6.269049512e-1",
      "display_only sqrt-13 5.55127546398929311e6",
    ]
    expect limit_versions(team, again) == [3, 3, 3, 3]
    shown = team.rig.get(again)
    expect shown.int_at("unchanged") == 2 and not column(shown, "groups", "status").has("stale")
  })
}
