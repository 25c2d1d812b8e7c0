// These tests run the real server on a simulated network, disk and clock.
import json
import server/scenarios { Reply, TestClient, anonymous, as_user }

fn with_server(scene: fn()) {
  scenarios.run(main, settings: ["ADMIN_NAME=root", "ADMIN_PASSWORD=root password"], scene)
}

fn log_in(name: Str) -> TestClient {
  as_user(name)
    .with_login(anonymous().post("/login", "name={name}&password={name}+password", :form))
}

test "only a member who is logged in sees the tests" with scenarios {
  with_server(() => {
    expect anonymous().get("/tests").status() == 401
    admin = log_in("root")
    expect admin.get("/tests").body == `{"tests":[],"next":null}`
    expect admin.post("/logout", "").status() == 204
    expect admin.get("/tests").status() == 401
  })
}

fn add_member(admin: TestClient, name: Str, role: Str) -> Reply {
  member = json.object().put("name", name).put("password", "{name} password").put("role", role)
  admin.post("/members", member.finish())
}

fn new_member(admin: TestClient, name: Str, role: Str) -> TestClient {
  expect add_member(admin, name, role).status() == 201
  log_in(name)
}

test "only an admin adds and disables members" with scenarios {
  with_server(() => {
    admin = log_in("root")
    sam = new_member(admin, "sam", "specialist")
    expect add_member(sam, "eve", "specialist").status() == 403
    expect add_member(admin, "sam", "developer").status() == 409
    expect add_member(admin, "eve", "boss").status() == 400
    expect sam.get("/members").status() == 403

    listed = admin.get("/members")
    expect listed.int_at("members.size") == 2 and listed.text_at("members.1.role") == "specialist"

    disable = "/members/{listed.text_at("members.1.id")}/disable"
    expect sam.post(disable, "").status() == 403
    expect admin.post(disable, "").status() == 204
    expect sam.get("/tests").status() == 401
  })
}

test "a member can replace the password that the admin chose" with scenarios {
  with_server(() => {
    sam = new_member(log_in("root"), "sam", "specialist")
    changed = sam.put("/me/password", `{"password":"sam password","new_password":"only sam knows"}`)
    expect as_user("sam").with_login(changed).get("/tests").status() == 200
    expect anonymous().post("/login", "name=sam&password=sam+password", :form).status() == 401
  })
}
