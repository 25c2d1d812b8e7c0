// What the scenes in this folder share. Each runs the real server on a simulated network, disk and
// clock.
import json
import tasks
import server/scenarios { Reply, TestClient, anonymous, as_user }
import ../main { with_server }

pub fn log_in(name: Str) -> TestClient {
  form = "name={name.percent_encode()}&password={name.percent_encode()}+password"
  as_user(name).with_login(anonymous().post("/login", form, :form))
}

pub fn add_member(admin: TestClient, name: Str, role: Str) -> Reply {
  member = json.object().put("name", name).put("password", "{name} password").put("role", role)
  admin.post("/members", member.finish())
}

pub fn new_member(admin: TestClient, name: Str, role: Str) -> TestClient {
  expect add_member(admin, name, role).status() == 201
  log_in(name)
}

pub data Team { admin: TestClient, rig: TestClient, developer: TestClient, specialist: TestClient }

// A test, its accepted answer if it has one, and its answer in the run that `upload_cases` sends.
pub data Case { id: Text, reference: Text, accepted: Text? = none, answer: Text? = none }

pub const signed_suite: List<Case> = [
  Case { id: "sqrt-2", reference: "1.41421356237309504880", accepted: "1.415" },
  Case { id: "sqrt-3", reference: "1.73205080756887729353", accepted: "1.732" },
  Case { id: "sqrt-5", reference: "2.23606797749978969641", accepted: "2.237" },
  Case { id: "ln-1", reference: "0", accepted: "0" },
]

pub const new_suite: List<Case> = signed_suite.map(case => Case { ..case, accepted: none })

// Starts a server that has these tests.
pub fn with_team(suite: [Case], scene: fn(Team)) {
  with_server(() => {
    admin = log_in("root")
    team = Team {
      rig: new_member(admin, "rig", "rig"),
      developer: new_member(admin, "dev", "developer"),
      specialist: new_member(admin, "sam", "specialist"),
      admin,
    }

    if not suite.is_empty() { add_tests(team, suite) }
    scene(team)
  })
}

// Adds the tests, and signs their accepted answers.
pub fn add_tests(team: Team, cases: [Case]) {
  defined = define(team.specialist, cases.map(case => (case.id[..], case.reference[..])))
  expect defined.int_at("added") == cases.size

  var results = List<(Str, Str)>(), groups = Set<Text>()
  for case in cases {
    if case.accepted is some(accepted) {
      results.push((case.id, accepted))
      groups.add("{function_of(case.id)}/{first_kind(accepted, case.reference)}")
    }
  }

  if results.is_empty() { return }

  run = upload(team, results)
  for group in groups {
    expect explain_and_approve(team, "{run}/groups/{group}").status() == 200
  }
}

// The kind of a test's first answer, where there's no limit.
fn first_kind(answer: Str, reference: Str) -> Text {
  if answer.starts_with("error") {
    return if answer == reference { "expected_error" } else { "newly_error" }
  }

  if reference.starts_with("error") { "missing_error" } else { "first_answer" }
}

pub fn id_of(team: Team, name: Str) -> Text {
  listed = team.admin.get("/members")
  for i in 0..listed.int_at("members.size") {
    if listed.text_at("members.{i}.name") == name { return listed.text_at("members.{i}.id") }
  }

  panic("no member has that name")
}

// The id "ln-2" has the function `ln` and the input 2. One with no dash is in `f`.
fn function_of(id: Str) -> Text {
  if id.cut('-') is (function, some(_)) { function } else { "f" }
}

// Each test is an id and a reference.
pub fn define(client: TestClient, tests: [(Str, Str)]) -> Reply {
  objects = tests.map(((id, reference)) => {
    (_, input) = id.cut('-')
    json.object()
      .put("id", id)
      .put("function", function_of(id))
      .put("input", input else "")
      .put("reference", reference)
      .finish()
  })

  client.post("/tests", "\{\"tests\":[{objects.join(",")}]}")
}

pub fn set_reference(team: Team, id: Str, reference: Str) {
  expect define(team.specialist, [(id, reference)]).int_at("updated") == 1
}

pub fn set_limit(
  client: TestClient,
  function: Str,
  body: Str = `{"digits":10,"ulps":"1"}`,
) -> Reply {
  client.put("/functions/{function}/limit", body)
}

// Each result is a test's id and its answer.
pub fn send_run(client: TestClient, results: [(Str, Str)], firmware: Str = "2.1") -> Reply {
  objects =
    results.map(((id, answer)) => json.object().put("test", id).put("answer", answer).finish())
  client.post("/runs", "\{\"firmware\":{json.quote(firmware)},\"results\":[{objects.join(",")}]}")
}

// Returns the new run's path.
pub fn upload(team: Team, results: [(Str, Str)]) -> Text {
  reply = send_run(team.rig, results)
  expect reply.status() == 201
  "/runs/{reply.text_at("id")}"
}

pub fn upload_cases(team: Team, cases: [Case]) -> Text {
  var results = List<(Str, Str)>()
  for case in cases {
    if case.answer is some(answer) { results.push((case.id, answer)) }
  }

  upload(team, results)
}

// Uploads one changed answer, and returns its group's path.
pub fn upload_one(team: Team, id: Str, answer: Str) -> Text {
  run = upload(team, [(id, answer)])
  "{run}/groups/{function_of(id)}/{team.rig.get(run).text_at("groups.0.kind")}"
}

pub fn explain(client: TestClient, group: Str, text: Str = "The rounding changed.") -> Reply {
  client.put("{group}/explanation", json.object().put("text", text).finish())
}

pub fn approve(client: TestClient, group: Str, version: Int = 1, comment: Str? = none) -> Reply {
  var approval = json.object().put("explanation_version", version)
  if comment is some(text) { approval = approval.put("comment", text) }
  client.post("{group}/approve", approval.finish())
}

pub fn reject(client: TestClient, group: Str, comment: Str = "Fix the guard digit.") -> Reply {
  client.post("{group}/reject", json.object().put("comment", comment).finish())
}

pub fn explain_and_approve(team: Team, group: Str) -> Reply {
  expect explain(team.developer, group).status() == 200
  approve(team.specialist, group)
}

// Sends two requests together. The test runs many times, with the server's tasks in different
// orders and no faults.
pub fn at_once(
  first: concurrent fn() -> Reply,
  second: concurrent fn() -> Reply,
) -> (Reply, Reply) {
  replies =
    simulate(only: [], () => tasks.map_index(2, i => if i == 0 { first() } else { second() }))
  (replies[0], replies[1])
}

pub fn is_refused(reply: Reply, status: Int, code: Str) -> Bool {
  reply.status() == status and reply.text_at("error") == code
}

// The text at `field` in each item of a reply's list.
pub fn column(reply: Reply, list: Str, field: Str) -> List<Text> {
  List.filled_by(reply.int_at("{list}.size"), i => reply.text_at("{list}.{i}.{field}"))
}

// A run's groups in order, as in "sqrt/closer 2, ln/closer 1".
pub fn groups_of(team: Team, run: Str) -> Text {
  reply = team.rig.get(run)
  lines = List.filled_by(reply.int_at("groups.size"), i => {
    group = "groups.{i}"
    "{reply.text_at("{group}.function")}/{reply.text_at("{group}.kind")} {reply.int_at("{group}.size")}"
  })

  lines.join(", ")
}

pub fn status_of(team: Team, group: Str) -> Text { team.rig.get(group).text_at("status") }

// The accepted answers of sqrt-2, sqrt-3 and sqrt-5.
pub fn roots(team: Team) -> List<Text> {
  ["sqrt-2", "sqrt-3", "sqrt-5"].map(id => team.rig.get("/tests/{id}").text_at("accepted"))
}

pub fn sqrt_over_limit(team: Team, field: Str = "id") -> List<Text> {
  column(team.rig.get("/functions/sqrt/over_limit"), "tests", field)
}

pub const baseline_changed =
  "the baseline or the limit has changed since this run, so upload it again"

pub fn refinement_shows_worse(id: Str) -> Text {
  "a refined reference shows the answer to test {id} to be worse than its group says, so upload the run again"
}

// Expects an explained group to show that it's stale, and a fair approval of it to be refused.
pub fn expect_stale(team: Team, group: Str, message: Str) {
  version = team.rig.get(group).int_at("explanation.version")
  refused = approve(team.specialist, group, version, comment: "Checked.")
  expect is_refused(refused, 409, "baseline_changed") and refused.text_at("message") == message
  expect status_of(team, group) == "stale"
  expect team.rig.get("{group}/changes").contains(`"stale":true`)
}
