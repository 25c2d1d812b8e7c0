// Logging in, managing members, and telling who did what.
import json
import server/scenarios { anonymous, as_user }
import ../main { with_server }
import ./helpers {
  add_member, approve, at_once, explain, id_of, is_refused, log_in, new_member, new_suite, reject,
  send_run, with_team,
}

test "only a member who is logged in sees the tests" with scenarios {
  with_server(() => {
    expect anonymous().get("/tests").status() == 401
    admin = log_in("root")
    expect admin.get("/tests").body == `{"tests":[],"next":null}`
    expect admin.post("/logout", "").status() == 204
    expect admin.get("/tests").status() == 401
  })
}

test "logging in gives the role by its name" with scenarios {
  with_server(() => {
    admin = log_in("root")
    for role in ["reader", "rig", "developer", "specialist", "admin"] {
      id = add_member(admin, role, role).text_at("id")
      login = json.object().put("name", role).put("password", "{role} password")
      reply = anonymous().post("/login", login.finish())
      expected = json.object()
        .put("id", id)
        .put("name", role)
        .put("role", role)
        .put("disabled", false)
        .put("invited", false)
        .put("guest", false)
        .put("unconfirmed", false)
        .put("token", reply.text_at("token"))

      expect reply.body == expected.finish()
      expect as_user(role).with_login(reply).get("/tests").status() == 200
    }
  })
}

test "only an admin adds and disables members" with scenarios {
  with_server(() => {
    admin = log_in("root")
    sam = new_member(admin, "sam", "specialist")
    expect add_member(sam, "eve", "specialist").status() == 403
    expect add_member(admin, "sam", "developer").status() == 409
    expect add_member(admin, "eve", "boss").status() == 400
    expect sam.get("/members").status() == 403

    listed = admin.get("/members")
    expect listed.int_at("members.size") == 2 and listed.text_at("members.1.role") == "specialist"

    disable = "/members/{listed.text_at("members.1.id")}/disable"
    expect sam.post(disable, "").status() == 403
    expect admin.post(disable, "").status() == 204
    expect sam.get("/tests").status() == 401
  })
}

test "admins can disable each other, but one of them is always left" with scenarios {
  with_server(() => {
    first = log_in("root")
    admins = [first, new_member(first, "ada", "admin")]
    listed = first.get("/members")
    disable = [0, 1].map(i => "/members/{listed.text_at("members.{i}.id")}/disable")
    expect is_refused(first.post(disable[0], ""), 403, "own_account")
    expect first.post("/members/nobody/disable", "").status() == 404

    _ = at_once(() => admins[0].post(disable[1], ""), () => admins[1].post(disable[0], ""))
    expect admins.map(admin => admin.get("/members").status()).sorted() == [200, 401]
  })
}

test "a member can replace the password that the admin chose" with scenarios {
  with_server(() => {
    sam = new_member(log_in("root"), "sam", "specialist")
    changed = sam.put("/me/password", `{"password":"sam password","new_password":"only sam knows"}`)
    expect as_user("sam").with_login(changed).get("/tests").status() == 200
    expect anonymous().post("/login", "name=sam&password=sam+password", :form).status() == 401
  })
}

test "ids show who uploaded, explained and signed, even if names look alike" with scenarios {
  with_team(new_suite, team => {
    names = ["specialist", "speci\u{430}list"]
    signers = names.map(name => new_member(team.admin, name, "specialist"))
    ids = names.map(name => id_of(team, name))
    expect ids[0] != ids[1]

    uploaded = send_run(team.rig, [("sqrt-2", "1.414"), ("ln-1", "0")])
    run = "/runs/{uploaded.text_at("id")}"
    expect uploaded.text_at("uploaded_by_id") == id_of(team, "rig")
    expect team.developer.get("/runs").text_at("runs.0.uploaded_by_id") == id_of(team, "rig")
    expect team.developer.get(run).text_at("uploaded_by_id") == id_of(team, "rig")

    groups = ["{run}/groups/sqrt/first_answer", "{run}/groups/ln/first_answer"]
    expect explain(team.developer, groups[0]).text_at("explanation.by_id") == id_of(team, "dev")
    expect approve(signers[0], groups[0]).text_at("decision.by_id") == ids[0]
    expect reject(signers[1], groups[1]).text_at("decision.by_id") == ids[1]

    expect team.admin.post("/members/{ids[0]}/disable", "").status() == 204
    expect team.rig.get(groups[0]).text_at("explanation.by_id") == id_of(team, "dev")
    for i, group in groups {
      shown = team.rig.get(group)
      expect shown.text_at("decision.by") == names[i] and shown.text_at("decision.by_id") == ids[i]
    }
  })
}
