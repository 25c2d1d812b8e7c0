// The tests that call every route. Those about one subject are in scenes/.
import json
import server/access_test { Customer }
import server/request_search
import server/scenarios { as_user }
import ./scenes/helpers {
  Case, Team, add_tests, explain, log_in, new_member, reject, set_limit, upload,
}

pub fn with_server(scene: fn()) {
  scenarios.run(main, settings: ["ADMIN_NAME=root", "ADMIN_PASSWORD=root password"], scene)
}

// Everyone shares the data, so this only says which routes each role is refused. It sends each
// route a request that works, for the next two tests to start from.
fn set_up_people(name: Str) -> Customer {
  admin = log_in("root")
  team = Team {
    rig: new_member(admin, "{name}-rig", "rig"),
    developer: new_member(admin, "{name}-developer", "developer"),
    specialist: new_member(admin, "{name}-specialist", "specialist"),
    admin,
  }

  passwords =
    json.object().put("password", "{name}-reader password").put("new_password", "another password")
  changed = new_member(admin, "{name}-reader", "reader").put("/me/password", passwords.finish())
  reader = as_user("{name}-reader").with_login(changed)

  test = "{name}-1"
  add_tests(team, [Case { id: test, reference: "1", accepted: "3" }])
  expect reject(team.specialist, "{upload(team, [(test, "4")])}/groups/{name}/farther").status()
    == 200
  expect set_limit(team.specialist, name, `{"digits":1,"ulps":"1"}`).status() == 200
  expect explain(team.developer, "{upload(team, [(test, "2")])}/groups/{name}/closer").status()
    == 200

  writes = "POST PUT DELETE /* except /login /logout /me/password"
  group = "/runs/:run/groups/:function/:kind"
  Customer {
    people: [admin, team.specialist, team.developer, team.rig, reader],
    refused: [
      (reader, writes),
      (team.rig, "{writes} /runs"),
      (team.developer, "{writes} /runs {group}/explanation"),
      (
        team.specialist,
        "{writes} /tests /functions/:function/limit {group}/approve {group}/reject",
      ),
      (admin, "{writes} /members/* /runs/:run"),
    ],
  }
}

test "each route refuses strangers, and the roles that it isn't for" with scenarios {
  set_time_limit(5m)
  access_test.run(with_server, set_up_people, [:shared("/*")])
}

// This sends thousands of generated requests.
test "no sequence of requests breaks a rule or panics" (seed: request_search.Seed) with scenarios {
  set_time_limit(5m)
  request_search.run(with_server, seed, set_up_people)
}
