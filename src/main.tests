// These tests run the real server on a simulated network, disk and clock.
import json
import server/scenarios { Reply, TestClient, anonymous, as_user }

fn with_server(scene: fn()) {
  scenarios.run(main, settings: ["ADMIN_NAME=root", "ADMIN_PASSWORD=root password"], scene)
}

fn log_in(name: Str) -> TestClient {
  as_user(name)
    .with_login(anonymous().post("/login", "name={name}&password={name}+password", :form))
}

test "only a member who is logged in sees the tests" with scenarios {
  with_server(() => {
    expect anonymous().get("/tests").status() == 401
    admin = log_in("root")
    expect admin.get("/tests").body == `{"tests":[],"next":null}`
    expect admin.post("/logout", "").status() == 204
    expect admin.get("/tests").status() == 401
  })
}

fn add_member(admin: TestClient, name: Str, role: Str) -> Reply {
  member = json.object().put("name", name).put("password", "{name} password").put("role", role)
  admin.post("/members", member.finish())
}

fn new_member(admin: TestClient, name: Str, role: Str) -> TestClient {
  expect add_member(admin, name, role).status() == 201
  log_in(name)
}

test "only an admin adds and disables members" with scenarios {
  with_server(() => {
    admin = log_in("root")
    sam = new_member(admin, "sam", "specialist")
    expect add_member(sam, "eve", "specialist").status() == 403
    expect add_member(admin, "sam", "developer").status() == 409
    expect add_member(admin, "eve", "boss").status() == 400
    expect sam.get("/members").status() == 403

    listed = admin.get("/members")
    expect listed.int_at("members.size") == 2 and listed.text_at("members.1.role") == "specialist"

    disable = "/members/{listed.text_at("members.1.id")}/disable"
    expect sam.post(disable, "").status() == 403
    expect admin.post(disable, "").status() == 204
    expect sam.get("/tests").status() == 401
  })
}

test "a member can replace the password that the admin chose" with scenarios {
  with_server(() => {
    sam = new_member(log_in("root"), "sam", "specialist")
    changed = sam.put("/me/password", `{"password":"sam password","new_password":"only sam knows"}`)
    expect as_user("sam").with_login(changed).get("/tests").status() == 200
    expect anonymous().post("/login", "name=sam&password=sam+password", :form).status() == 401
  })
}

data Team { admin: TestClient, rig: TestClient, developer: TestClient, specialist: TestClient }

// Starts a server whose suite has three tests of `sqrt` and one of `ln`, with no accepted answers.
fn with_team(scene: fn(Team)) {
  with_server(() => {
    admin = log_in("root")
    team = Team {
      rig: new_member(admin, "rig", "rig"),
      developer: new_member(admin, "dev", "developer"),
      specialist: new_member(admin, "sam", "specialist"),
      admin,
    }

    suite = [
      ("sqrt-2", "1.41421356237309504880"),
      ("sqrt-3", "1.73205080756887729353"),
      ("sqrt-5", "2.23606797749978969641"),
      ("ln-1", "0"),
    ]
    expect define(team.specialist, suite).int_at("added") == 4
    scene(team)
  })
}

// Each test is an id, which is its function and its input, and a reference.
fn define(client: TestClient, tests: [(Str, Str)]) -> Reply {
  objects = tests.map(((id, reference)) => {
    (function, input) = id.cut('-')
    json.object()
      .put("id", id)
      .put("function", function)
      .put("input", input else "")
      .put("reference", reference)
      .finish()
  })

  client.post("/tests", "\{\"tests\":[{objects.join(",")}]}")
}

fn is_refused(reply: Reply, status: Int, code: Str) -> Bool {
  reply.status() == status and reply.text_at("error") == code
}

test "a specialist adds tests and corrects references" with scenarios {
  with_team(team => {
    sent = define(team.specialist, [("ln-1", "0"), ("sqrt-2", "1.4142"), ("ln-0", "error:domain")])
    expect sent.body == `{"added":1,"updated":1,"unchanged":1}`
    expect team.rig.get("/tests/ln-1").int_at("revision") == 1
    expect team.rig.get("/tests/sqrt-2").body
      == `{"id":"sqrt-2","function":"sqrt","input":"2","reference":"1.4142","accepted":null,"accepted_in_run":null,"revision":2}`
    expect team.rig.get("/tests/sqrt-7").status() == 404

    first = team.rig.get("/tests?limit=3")
    rest = team.rig.get("/tests?from={first.text_at("next")}")
    expect first.int_at("tests.size") == 3 and rest.int_at("tests.size") == 2

    for other in [team.admin, team.rig, team.developer] {
      expect is_refused(define(other, [("ln-1", "1")]), 403, "wrong_role")
    }
  })
}

test "a batch of tests with one mistake saves nothing" with scenarios {
  with_team(team => {
    sam = team.specialist
    expect define(sam, [("ln-2", "0.69"), ("ln-3", "1,09")]).text_at("field")
      == "tests[1].reference"
    expect define(sam, [("ln-2", "0.69"), ("ln/3", "1.09")]).text_at("field") == "tests[1].id"
    expect is_refused(define(sam, [("ln-2", "0.69"), ("ln-2", "0.7")]), 400, "duplicate_test")
    expect define(sam, []).status() == 400

    // A JSON number may already have been rounded by whatever wrote it.
    unquoted = `{"tests":[{"id":"ln-2","function":"ln","input":"2","reference":0.69}]}`
    expect sam.post("/tests", unquoted).status() == 400

    new = `{"id":"ln-2","function":"ln","input":"2","reference":"0.69"}`
    moved = `{"id":"ln-1","function":"ln","input":"10","reference":"2.3"}`
    expect is_refused(sam.post("/tests", "\{\"tests\":[{new},{moved}]}"), 409, "test_redefined")
    expect sam.get("/tests").int_at("tests.size") == 4
  })
}

// Each result is a test's id and its answer.
fn send_run(client: TestClient, results: [(Str, Str)]) -> Reply {
  objects =
    results.map(((id, answer)) => json.object().put("test", id).put("answer", answer).finish())
  client.post("/runs", "\{\"firmware\":\"2.1\",\"results\":[{objects.join(",")}]}")
}

// Returns the new run's path.
fn upload(team: Team, results: [(Str, Str)]) -> Text {
  reply = send_run(team.rig, results)
  expect reply.status() == 201
  "/runs/{reply.text_at("id")}"
}

// A run's groups in order, as in "sqrt/closer 2, ln/closer 1".
fn groups_of(team: Team, run: Str) -> Text {
  reply = team.rig.get(run)
  lines = List.filled_by(reply.int_at("groups.size"), i => {
    group = "groups.{i}"
    "{reply.text_at("{group}.function")}/{reply.text_at("{group}.kind")} {reply.int_at("{group}.size")}"
  })

  lines.join(", ")
}

test "a run's differences are grouped by function and kind, with regressions first" with scenarios {
  with_team(team => {
    run = upload(team, [("sqrt-2", "1.414213562"), ("sqrt-3", "1.73"), ("ln-1", "error")])
    expect groups_of(team, run) == "ln/newly_error 1, sqrt/first_answer 2"

    shown = team.developer.get(run)
    expect shown.text_at("uploaded_by") == "rig" and shown.text_at("firmware") == "2.1"
    expect shown.int_at("changed") == 3 and shown.int_at("untested") == 1
    expect shown.text_at("groups.0.trend") == "regression"
    expect shown.int_at("groups.1.moved_at_digit") == 4

    later = upload(team, [("ln-1", "0")])
    expect "/runs/{team.rig.get("/runs").text_at("runs.0.id")}" == later
    expect team.rig.get("/runs/nothing").status() == 404
  })
}

test "a run with one mistake saves nothing" with scenarios {
  with_team(team => {
    unknown = send_run(team.rig, [("ln-1", "0"), ("ln-2", "0.69")])
    expect is_refused(unknown, 422, "unknown_test")
      and unknown.text_at("field") == "results[1].test"
    expect is_refused(send_run(team.rig, [("ln-1", "0"), ("ln-1", "1")]), 400, "duplicate_test")
    expect send_run(team.rig, [("ln-1", "NaN")]).text_at("field") == "results[0].answer"
    expect send_run(team.rig, []).status() == 400
    expect is_refused(send_run(team.specialist, [("ln-1", "0")]), 403, "wrong_role")
    expect team.rig.get("/runs").int_at("runs.size") == 0
  })
}

test "a group lists its changes in pages, with the largest first" with scenarios {
  with_team(team => {
    run = upload(team, [("sqrt-2", "1.414213562"), ("sqrt-3", "1.73"), ("sqrt-5", "2.236068")])
    changes = "{run}/groups/sqrt/first_answer/changes"
    first = team.developer.get("{changes}?limit=2")
    expect first.text_at("changes.0.test") == "sqrt-3"
      and first.text_at("changes.1.test") == "sqrt-5"
    expect first.text_at("changes.0.is_off_by") == "2.05080756887729353e-3"
    expect first.json_at("changes.0.moved") == "null"

    rest = team.developer.get("{changes}?limit=2&from={first.text_at("next")}")
    expect rest.int_at("changes.size") == 1 and rest.text_at("changes.0.test") == "sqrt-2"
    expect rest.json_at("next") == "null"
    expect team.developer.get("{run}/groups/sqrt/farther/changes").status() == 404
    expect team.developer.get("{run}/groups/sqrt/first/changes").status() == 404
  })
}

fn explain(client: TestClient, group: Str, text: Str = "The rounding changed.") -> Reply {
  client.put("{group}/explanation", json.object().put("text", text).finish())
}

test "a developer explains a group, and can rewrite the explanation" with scenarios {
  with_team(team => {
    run = upload(team, [("ln-1", "0")])
    group = "{run}/groups/ln/first_answer"
    expect team.rig.get(group).text_at("status") == "unexplained"
    for other in [team.admin, team.rig, team.specialist] {
      expect is_refused(explain(other, group), 403, "wrong_role")
    }

    expect explain(team.developer, group, " ").status() == 400
    expect explain(team.developer, "{run}/groups/ln/closer").status() == 404
    expect explain(team.developer, group).int_at("explanation.version") == 1
    expect explain(team.developer, group, "It's a new test.").int_at("explanation.version") == 2

    shown = team.rig.get(group)
    expect shown.text_at("explanation.text") == "It's a new test."
    expect shown.text_at("explanation.by") == "dev"
    expect team.rig.get(run).text_at("groups.0.status") == "explained"
  })
}
