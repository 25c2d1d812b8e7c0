// The routes for the suite of tests and its baseline.
import json { Json }
import server/http { Request, SignedIn }
import server/verbs { Verbs }
import ./paging { Paging }
import ./state { database }
import ./suite { Test }

pub fn add_routes(edit router: http.Router<Text>) { router.read("GET /tests", list_tests) }

data TestView is Json { id: Text, function: Text, input: Text }

fn test_view(id: Str, test: Test) -> TestView {
  TestView { id, function: test.function, input: test.input }
}

data TestPage { tests: List<TestView>, next: Text? }
TestPage is Json { writes_null = true }

fn list_tests(_: SignedIn<Text>, request: Request, paging: Paging) -> TestPage {
  database.read(request, state => {
    page = state.tests.all().page(paging.from, paging.limit, (id, test) => test_view(id, test))
    TestPage { tests: page.items, next: page.next }
  })
}
