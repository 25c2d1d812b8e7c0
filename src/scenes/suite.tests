// Adding tests, and listing them and their functions.
import server/scenarios
import ./helpers { column, define, is_refused, new_suite, with_team }

test "a specialist adds tests and corrects references" with scenarios {
  with_team(new_suite, team => {
    sent = define(team.specialist, [("ln-1", "0"), ("sqrt-2", "1.4142"), ("ln-0", "error:domain")])
    expect sent.body == `{"added":1,"updated":1,"unchanged":1}`
    expect team.rig.get("/tests/ln-1").int_at("revision") == 1
    expect team.rig.get("/tests/sqrt-2").body
      == `{"id":"sqrt-2","function":"sqrt","input":"2","reference":"1.4142","accepted":null,"accepted_in_run":null,"revision":2}`
    expect team.rig.get("/tests/sqrt-7").status() == 404

    first = team.rig.get("/tests?limit=3")
    rest = team.rig.get("/tests?from={first.text_at("next")}")
    expect first.int_at("tests.size") == 3 and rest.int_at("tests.size") == 2

    for other in [team.admin, team.rig, team.developer] {
      expect is_refused(define(other, [("ln-1", "1")]), 403, "wrong_role")
    }
  })
}

test "a batch of tests with one mistake saves nothing" with scenarios {
  with_team(new_suite, team => {
    sam = team.specialist
    expect define(sam, [("ln-2", "0.69"), ("ln-3", "1,09")]).text_at("field")
      == "tests[1].reference"
    expect define(sam, [("ln-2", "0.69"), ("ln/3", "1.09")]).text_at("field") == "tests[1].id"
    expect is_refused(define(sam, [("ln-2", "0.69"), ("ln-2", "0.7")]), 400, "duplicate_test")
    expect define(sam, []).status() == 400

    // A JSON number may already have been rounded by whatever wrote it.
    unquoted = `{"tests":[{"id":"ln-2","function":"ln","input":"2","reference":0.69}]}`
    expect sam.post("/tests", unquoted).status() == 400

    new = `{"id":"ln-2","function":"ln","input":"2","reference":"0.69"}`
    moved = `{"id":"ln-1","function":"ln","input":"10","reference":"2.3"}`
    expect is_refused(sam.post("/tests", "\{\"tests\":[{new},{moved}]}"), 409, "test_redefined")
    expect sam.get("/tests").int_at("tests.size") == 4
  })
}

test "the functions come in pages, by name, and each comes once" with scenarios {
  with_team(new_suite, team => {
    more = [("ln1p-0", "0"), ("ln1p-1", "0.69"), ("Gamma-1", "1"), ("l-1", "1")]
    expect define(team.specialist, more).status() == 200

    first = team.rig.get("/functions?limit=2")
    expect column(first, "functions", "function") == ["Gamma", "l"]
    rest = team.rig.get("/functions?limit=3&from={first.text_at("next")}")
    expect column(rest, "functions", "function") == ["ln", "ln1p", "sqrt"]
    expect rest.json_at("next") == "null"
    expect team.rig.get("/functions?from={"z".repeat(4_000)}").int_at("functions.size") == 0
  })
}
