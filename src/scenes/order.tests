// The order of a run's groups, and of a group's changes.
import server/scenarios { Reply, kill, start }
import ./helpers { Case, Team, add_tests, new_suite, upload, upload_cases, with_team }

// A list's items in order, each as its `name` and its `moved_at_digit`.
fn with_digits(reply: Reply, list: Str, name: Str) -> List<Text> {
  List.filled_by(reply.int_at("{list}.size"), i => {
    "{reply.text_at("{list}.{i}.{name}")} {reply.int_at("{list}.{i}.moved_at_digit")}"
  })
}

fn moves_in(team: Team, group: Str) -> List<Text> {
  with_digits(team.rig.get("{group}/changes"), "changes", "test")
}

const moves_from_one: [(Str, Str)] = [
  ("a", "2"),
  ("b", "9"),
  ("c", "10"),
  ("d", "1000"),
  ("e", "1001"),
  ("f", "2000"),
  ("g", "1e50"),
]

test "a group lists its changes in pages, with the largest first" with scenarios {
  with_team(new_suite, team => {
    run = upload(team, [("sqrt-2", "1.414213562"), ("sqrt-3", "1.73"), ("sqrt-5", "2.236068")])
    changes = "{run}/groups/sqrt/first_answer/changes"
    first = team.developer.get("{changes}?limit=2")
    expect first.text_at("changes.0.test") == "sqrt-3"
      and first.text_at("changes.1.test") == "sqrt-5"
    expect first.text_at("changes.0.is_off_by") == "2.05080756887729353e-3"
    expect first.json_at("changes.0.moved") == "null"

    rest = team.developer.get("{changes}?limit=2&from={first.text_at("next")}")
    expect rest.int_at("changes.size") == 1 and rest.text_at("changes.0.test") == "sqrt-2"
    expect rest.json_at("next") == "null"
    expect team.developer.get("{run}/groups/sqrt/farther/changes").status() == 404
    expect team.developer.get("{run}/groups/sqrt/first/changes").status() == 404
  })
}

test "a group lists the larger of two moves first, in pages of one and after a restart too"
    with scenarios {
  with_team([], team => {
    cases = moves_from_one.map(((name, answer)) => Case {
      id: "f-{name}",
      reference: "1",
      accepted: "1",
      answer,
    })

    add_tests(team, cases)
    group = "{upload_cases(team, cases)}/groups/f/farther"
    expected: List<Text> = ["f-g -48", "f-f -2", "f-e -2", "f-d -1", "f-c 1", "f-b 1", "f-a 1"]
    expect moves_in(team, group) == expected

    kill()
    start([])
    var from: Text = ""
    for i, move in expected {
      page = team.rig.get("{group}/changes?limit=1&from={from}")
      expect with_digits(page, "changes", "test") == [move]
      if i < 6 { from = page.text_at("next") } else { expect page.json_at("next") == "null" }
    }
  })
}

test "a run lists the group with the larger move first" with scenarios {
  with_team([], team => {
    cases = moves_from_one.map(((name, answer)) => Case {
      id: "{name}-1",
      reference: "1",
      accepted: "1",
      answer,
    })

    add_tests(team, cases)
    expect with_digits(team.rig.get(upload_cases(team, cases)), "groups", "function")
      == ["g -48", "f -2", "e -2", "d -1", "c 1", "b 1", "a 1"]
  })
}

test "digits count from the reference, or from the accepted answer if that's an error"
    with scenarios {
  with_team([], team => {
    for i, (reference, accepted, kind, first, first_digit, second, second_digit) in [
      ("1", some("0.999999999"), "farther", "1.000000002", 10, "0.999999998", 10),
      ("9.9", some("9.9"), "farther", "11", 1, "9.6", 2),
      ("9", some("9"), "farther", "-1000", -2, "-9", 0),
      ("0", some("0"), "farther", "1", 1, "2e-15", 16),
      ("0", some("0"), "farther", "1e50", -49, "9e-99", 100),
      ("1", some("1000"), "closer", "1", -1, "999", 1),
      ("1.41421356", none, "first_answer", "1414", -2, "1.414", 5),
      ("error:domain", some("500"), "missing_error", "9000", 0, "501", 3),
    ] {
      cases = [
        Case { id: "f{i}-a", reference, accepted, answer: second },
        Case { id: "f{i}-b", reference, accepted, answer: first },
      ]
      add_tests(team, cases)
      expect moves_in(team, "{upload_cases(team, cases)}/groups/f{i}/{kind}")
        == ["f{i}-b {first_digit}", "f{i}-a {second_digit}"]
    }
  })
}

test "moves of any scale are sorted together, and noise around zero comes last" with scenarios {
  with_team([], team => {
    cases = [
      Case { id: "f-x", reference: "0", accepted: "0", answer: "2e-15" },
      Case { id: "f-y", reference: "6.02e23", accepted: "6.02e23", answer: "6.03e23" },
      Case { id: "f-z", reference: "1.5e-30", accepted: "1.5e-30", answer: "1.7e-30" },
      Case {
        id: "sqrt-2",
        reference: "1.41421356237309504880",
        accepted: "1.414213562",
        answer: "1.414213563",
      },
    ]
    add_tests(team, cases)
    run = upload_cases(team, cases)
    expect moves_in(team, "{run}/groups/f/farther") == ["f-z 2", "f-y 3", "f-x 16"]
    expect moves_in(team, "{run}/groups/sqrt/farther") == ["sqrt-2 10"]  // README's example
  })
}
