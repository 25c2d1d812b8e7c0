// How long a text or a page may be. The scripts in test/ send the largest batches.
import json
import server/scenarios { Reply }
import ./helpers { Case, Team, explain, new_suite, reject, send_run, upload_one, with_team }

fn define_one(team: Team, id: Str = "a", function: Str = "f", input: Str = "") -> Reply {
  test =
    json.object().put("id", id).put("function", function).put("input", input).put("reference", "1")
  team.specialist.post("/tests", "\{\"tests\":[{test.finish()}]}")
}

fn is_bad_field(reply: Reply, field: Str) -> Bool {
  reply.status() == 400 and reply.text_at("field") == field
}

test "a name can't be empty, begin with a dot or have 65 letters" with scenarios {
  with_team([], team => {
    for name in ["", ".x", "x".repeat(65)] {
      expect is_bad_field(define_one(team, id: name), "tests[0].id")
      expect is_bad_field(define_one(team, function: name), "tests[0].function")
    }
  })
}

test "a firmware's name can't be blank" with scenarios {
  with_team(new_suite, team => {
    expect is_bad_field(send_run(team.rig, [("ln-1", "0")], firmware: " "), "firmware")
  })
}

test "a text that's one byte too long is refused" with scenarios {
  with_team([], team => {
    input = "×".repeat(250)
    expect is_bad_field(define_one(team, input: "{input}9"), "tests[0].input")
    expect define_one(team, input: input).status() == 200

    expect is_bad_field(send_run(team.rig, [("a", "1")], firmware: "x".repeat(201)), "firmware")
    sent = send_run(team.rig, [("a", "1")], firmware: "x".repeat(200))
    expect sent.status() == 201

    group = "/runs/{sent.text_at("id")}/groups/f/first_answer"
    expect is_bad_field(explain(team.developer, group, "x".repeat(10_001)), "text")
    expect is_bad_field(reject(team.specialist, group, "x".repeat(10_001)), "comment")
  })
}

test "every list's page has a limit from 1 to 200" with scenarios {
  with_team([Case { id: "a", reference: "1" }], team => {
    changes = "{upload_one(team, "a", "1")}/changes"
    for list in ["/tests", "/functions", "/runs", changes, "/functions/f/over_limit"] {
      for (limit, status) in [(0, 400), (1, 200), (200, 200), (201, 400)] {
        expect team.rig.get("{list}?limit={limit}").status() == status
      }
    }
  })
}
