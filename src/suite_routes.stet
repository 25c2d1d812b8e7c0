// The routes for the suite of tests and its baseline.
import error
import json { Json }
import server/http { Request, Response, SignedIn }
import server/verbs { Verbs }
import ./batches
import ./paging { Paging }
import ./room
import ./state { database }
import ./suite { Test }
import ./workflow { Definition }

pub fn add_routes(edit router: http.Router<Text>) {
  router.read("GET /tests", list_tests)
  router.read("GET /tests/:id", show_test)
  router.with(batches.upload_options, group => group.write("POST /tests", define_tests))
}

pub data TestView {
  id: Text,
  function: Text,
  input: Text,
  reference: Text,
  accepted: Text?,
  accepted_in_run: Text?,
  revision: Int,
}

pub TestView is Json { writes_null = true }

pub fn test_view(id: Str, test: Test) -> TestView {
  TestView {
    id,
    function: test.function,
    input: test.input,
    reference: test.reference,
    accepted: test.accepted?.answer,
    accepted_in_run: test.accepted?.run,
    revision: test.revision,
  }
}

data TestPage { tests: List<TestView>, next: Text? }
TestPage is Json { writes_null = true }

fn list_tests(_: SignedIn<Text>, request: Request, paging: Paging) -> TestPage {
  database.read(request, state => {
    page = state.tests.all().page(paging.from, paging.limit, (id, test) => test_view(id, test))
    TestPage { tests: page.items, next: page.next }
  })
}

fn show_test(_: SignedIn<Text>, id: Str) -> TestView {
  test_view(id, error.found(database.state().tests.get(id)))
}

type Definitions = List<Definition>
  where 1 <= it.size <= batches.max_size, "must have 1 to 20,000 tests"

data NewTests is Json { tests: Definitions }

fn define_tests(
  caller: SignedIn<Text>,
  request: Request,
  body: http.Body,
  sent: http.Later<NewTests>,
) -> Response {
  claim before save_tests(_, _, new) {
    any http.Later<NewTests>.read(_) returned read { read == new }
  }

  room.take_turn(
    caller,
    request,
    :define_tests,
    body,
    () => save_tests(caller, request, sent.read()),
  )
}

fn save_tests(caller: SignedIn<Text>, request: Request, new: NewTests) -> Response {
  claim before workflow.define_tests(_, _, definitions) {
    definitions == new.tests and definitions.all_distinct(sent => sent.id)
  }

  batches.check_distinct("tests", new.tests.map(test => test.id))
  save_distinct_tests(caller, request, new)
}

// This is apart from `save_tests` for the proofs, which need each test to be edited only once.
// Inside the write's closure they know what this function requires, but not what it has tested.
fn save_distinct_tests(caller: SignedIn<Text>, request: Request, new: NewTests) -> Response {
  proved require new.tests.all_distinct(sent => sent.id)

  fits = room.fits(new.tests.size)
  database.write(request, caller, (state, tx) => {
    defined = workflow.define_tests(edit state, tx, new.tests)

    // A batch that adds no test is part of reviewing, so it's still saved once the others have
    // stopped.
    if defined.added > 0 and not fits { fail room.refusal() }

    http.json_of(200, defined)
  })
}
