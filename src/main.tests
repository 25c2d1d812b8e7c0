// These tests run the real server on a simulated network, disk and clock.
import server/scenarios { TestClient, anonymous, as_user }

fn with_server(scene: fn()) {
  scenarios.run(main, settings: ["ADMIN_NAME=root", "ADMIN_PASSWORD=root password"], scene)
}

fn log_in(name: Str) -> TestClient {
  as_user(name)
    .with_login(anonymous().post("/login", "name={name}&password={name}+password", :form))
}

test "only a member who is logged in sees the tests" with scenarios {
  with_server(() => {
    expect anonymous().get("/tests").status() == 401
    admin = log_in("root")
    expect admin.get("/tests").body == `{"tests":[],"next":null}`
    expect admin.post("/logout", "").status() == 204
    expect admin.get("/tests").status() == 401
  })
}
