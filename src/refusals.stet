// Why a stale group can't be approved. An error's own message can't hold text that a member wrote,
// such as a test's id, so that goes beside it, and is put in as the reply is made.
import error
import json { Json }
import server/http { Request, Response }

// `belied` is a test whose refined reference makes the group stale, if nothing else does.
pub fn stale(belied: Text?) -> error.Error {
  test = belied else return error.conflict(
    "the baseline or the limit has changed since this run, so upload it again",
    code: "baseline_changed",
  )

  error.with_sentence(
    error.conflict("a refined reference shows an answer to be worse", code: "baseline_changed"),
    `a refined reference shows the answer to test {test} to be worse than its group says, so upload the run again`,
    [("test", test)],
  )
}

data Refusal is Json { error: Text, message: Text }

// The same as `http.coded_errors`, but a stale group's refusal names its test.
pub fn respond(request: Request, failure: error.Error) -> Response {
  if failure.sentence() is some((sentence, [("test", test)])) {
    refusal = Refusal { error: failure.client_code(), message: sentence.replace(`{test}`, test) }
    return http.json(failure.status, json.encode(refusal))
  }

  http.coded_errors(request, failure)
}
