// Uploading runs, and deleting them.
import runtime
import tasks
import server/scenarios { power_loss, start, stored_rows }
import ./helpers {
  Case, approve, at_once, column, define, explain, groups_of, is_refused, new_suite, reject, roots,
  send_run, signed_suite, status_of, upload, upload_cases, with_team,
}

test "a run's differences are grouped by function and kind, with regressions first" with scenarios {
  with_team(new_suite, team => {
    run = upload(team, [("sqrt-2", "1.414213562"), ("sqrt-3", "1.73"), ("ln-1", "error")])
    expect groups_of(team, run) == "ln/newly_error 1, sqrt/first_answer 2"

    shown = team.developer.get(run)
    expect shown.text_at("uploaded_by") == "rig" and shown.text_at("firmware") == "2.1"
    expect shown.int_at("changed") == 3 and shown.int_at("untested") == 1
    expect shown.text_at("groups.0.trend") == "regression"
    expect shown.int_at("groups.1.moved_at_digit") == 4

    later = upload(team, [("ln-1", "0")])
    expect "/runs/{team.rig.get("/runs").text_at("runs.0.id")}" == later
    expect team.rig.get("/runs/nothing").status() == 404
  })
}

test "errors and ids that differ only in case or by an empty name are different" with scenarios {
  cases = [
    Case { id: "a", reference: "error:domain", accepted: "error:domain", answer: "error:Domain" },
    Case { id: "A", reference: "error", accepted: "error", answer: "error:" },
  ]
  with_team(cases, team => {
    run = upload_cases(team, cases)
    expect groups_of(team, run) == "f/different_error 2"

    listed = team.rig.get("{run}/groups/f/different_error/changes")
    expect column(listed, "changes", "test") == ["A", "a"]
    for i in 0..2 {
      expect listed.json_at("changes.{i}.moved_at_digit") == "null"
    }
  })
}

test "a run that changes nothing has no groups, and deleting it leaves the baseline"
    with scenarios {
  cases = [Case { id: "a", reference: "1", accepted: "1" }, Case { id: "b", reference: "1" }]
  with_team(cases, team => {
    sent = send_run(team.rig, [("a", "1")])
    expect sent.status() == 201 and sent.int_at("changed") == 0
    expect sent.int_at("unchanged") == 1 and sent.int_at("untested") == 1

    run = "/runs/{sent.text_at("id")}"
    expect team.rig.get(run).json_at("groups") == "[]"
    expect team.admin.delete(run).status() == 204

    shown = team.rig.get("/tests/a")
    expect shown.text_at("accepted") == "1" and shown.int_at("revision") == 2
  })
}

test "a run with one mistake saves nothing" with scenarios {
  with_team(new_suite, team => {
    unknown = send_run(team.rig, [("ln-1", "0"), ("ln-2", "0.69")])
    expect is_refused(unknown, 422, "unknown_test")
      and unknown.text_at("field") == "results[1].test"
    expect is_refused(send_run(team.rig, [("ln-1", "0"), ("ln-1", "1")]), 400, "duplicate_test")
    expect send_run(team.rig, [("ln-1", "NaN")]).text_at("field") == "results[0].answer"
    expect send_run(team.rig, []).status() == 400
    expect is_refused(send_run(team.specialist, [("ln-1", "0")]), 403, "wrong_role")
    expect team.rig.get("/runs").int_at("runs.size") == 0
  })
}

test "whatever fails, a rig that retries with its key uploads one whole run" with scenarios {
  with_team(new_suite, team => {
    rig = team.rig.with_header("idempotency-key", "build-7")
    results = [("sqrt-2", "1.414"), ("ln-1", "error")]
    _ = simulate(() => send_run(rig, results))

    retry = send_run(rig, results)
    expect retry.status() == 201 and team.rig.get("/runs").int_at("runs.size") == 1
    expect groups_of(team, "/runs/{retry.text_at("id")}") == "ln/newly_error 1, sqrt/first_answer 1"
  })
}

// A scene's memory is either plentiful or full. The scripts in test/ try what lies between.
test "with memory full, an upload is refused unless it's a repeat" with scenarios {
  with_team(new_suite, team => {
    rig = team.rig.with_header("idempotency-key", "build-7")
    first = send_run(rig, [("ln-1", "0")])

    runtime.simulate_memory_shortage(true)
    expect send_run(rig, [("ln-1", "0")]).body == first.body
    expect is_refused(send_run(team.rig, [("ln-1", "1")]), 507, "memory")
    expect is_refused(define(team.specialist, [("ln-2", "0.69")]), 507, "memory")
    expect is_refused(send_run(team.specialist, [("ln-1", "1")]), 403, "wrong_role")
    expect is_refused(define(team.rig, [("ln-2", "0.69")]), 403, "wrong_role")

    runtime.simulate_memory_shortage(false)
    expect team.rig.get("/runs").int_at("runs.size") == 1
    expect team.rig.get("/tests/ln-2").status() == 404
    expect send_run(team.rig, [("ln-1", "1")]).status() == 201
  })
}

test "uploads that have to wait for their turn are all saved" with scenarios {
  with_team(new_suite, team => {
    replies =
      simulate(only: [], () => tasks.map_index(6, i => send_run(team.rig, [("ln-1", "{i}")])))
    expect replies.all(reply => reply.status() == 201)
    expect team.rig.get("/runs").int_at("runs.size") == 6
  })
}

test "an admin can delete a run until one of its groups is decided" with scenarios {
  with_team(signed_suite, team => {
    results = [("sqrt-2", "1.414"), ("sqrt-3", "1.733")]
    (spare, kept) = (upload(team, results), upload(team, results))
    expect explain(team.developer, "{spare}/groups/sqrt/closer").status() == 200
    expect reject(team.specialist, "{kept}/groups/sqrt/farther").status() == 200

    expect is_refused(team.developer.delete(spare), 403, "wrong_role")
    expect is_refused(team.admin.delete(kept), 409, "already_decided")
    expect team.admin.delete(spare).status() == 204
    expect team.admin.delete(spare).status() == 404
    expect approve(team.specialist, "{spare}/groups/sqrt/closer").status() == 404
    expect groups_of(team, kept) == "sqrt/farther 1, sqrt/closer 1"
  })
}

test "a repeat of a deleted run gets the first reply, and doesn't bring it back" with scenarios {
  with_team(new_suite, team => {
    rig = team.rig.with_header("idempotency-key", "build-7")
    first = send_run(rig, [("ln-1", "0")])
    expect team.admin.delete("/runs/{first.text_at("id")}").status() == 204

    repeat = send_run(rig, [("ln-1", "0")])
    expect repeat.status() == 201 and repeat.body == first.body
    expect team.rig.get("/runs").int_at("runs.size") == 0
  })
}

test "a run that's deleted during an approval is either gone or kept with its signature"
    with scenarios {
  with_team(signed_suite, team => {
    run = upload(team, [("sqrt-2", "1.414")])
    group = "{run}/groups/sqrt/closer"
    expect explain(team.developer, group).status() == 200

    (approved, deleted) =
      at_once(() => approve(team.specialist, group), () => team.admin.delete(run))

    if approved.status() == 200 {
      expect is_refused(deleted, 409, "already_decided")
      expect status_of(team, group) == "approved" and roots(team)[0] == "1.414"
    } else {
      expect approved.status() == 404 and deleted.status() == 204
      expect team.rig.get(run).status() == 404 and roots(team)[0] == "1.415"
    }
  })
}

test "whatever fails, a run is deleted whole or not at all" with scenarios {
  with_team(signed_suite, team => {
    run = upload(team, [("sqrt-2", "1.414"), ("sqrt-3", "1.733"), ("sqrt-5", "2.236")])
    reply = simulate(() => team.admin.delete(run))
    power_loss()
    start([])

    if team.rig.get(run).status() == 404 {
      expect stored_rows("changes").size == 4 and stored_rows("groups").size == 2  // the baseline's
    } else {
      expect reply.end is not :status(204)
      expect groups_of(team, run) == "sqrt/farther 1, sqrt/closer 2"
      expect stored_rows("changes").size == 7
    }
  })
}
