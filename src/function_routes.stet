// The routes for the calculator's functions and their accuracy limits.
import error
import format
import json { Json }
import server/http { Request, Response, SignedIn }
import server/verbs { Verbs }
import ./accuracy { Limit, Tolerance }
import ./batches
import ./paging { Paging }
import ./state { database, State }
import ./suite { Test }
import ./suite_routes { TestView }
import ./workflow

pub fn add_routes(edit router: http.Router<Text>) {
  router.read("GET /functions", list_functions)
  router.write("PUT /functions/:function/limit", set_limit)

  // One page may have to pass over all of a function's tests.
  router.with(batches.work_options, group => {
    group.read("GET /functions/:function/over_limit", list_over_limit)
  })
}

pub data LimitView is Json {
  digits: Int,
  ulps: Text,
  absolute: Text,
  version: Int,
  by: Text,
  by_id: Text,
  at: Moment,
}

// The view has the limit's values and version, and the id of the member who set it.
pub spec fn shows_limit(shown: LimitView?, limit: Limit?) -> Bool {
  shown?.digits == limit?.tolerance.digits
    and shown?.ulps == limit?.tolerance.ulps
    and shown?.absolute == limit?.tolerance.absolute
    and shown?.version == limit?.version
    and shown?.by_id == limit?.by.member
}

pub fn limit_view(limit: Limit?) -> LimitView? {
  claim shows_limit(result, limit)

  Limit { tolerance, version, by } = try limit
  Tolerance { digits, ulps, absolute } = tolerance
  LimitView { digits, ulps, absolute, version, by: by.name, by_id: by.member, at: by.at }
}

data FunctionView { function: Text, limit: LimitView? }
FunctionView is Json { writes_null = true }

fn function_view(state: State, function: Str) -> FunctionView {
  FunctionView { function, limit: limit_view(state.limits.get(function)) }
}

// It's part of reviewing, so it doesn't ask for room as an upload does.
fn set_limit(
  caller: SignedIn<Text>,
  request: Request,
  function: Str,
  tolerance: Tolerance,
) -> Response {
  claim before workflow.set_limit(_, _, limited, sent) { limited == function and sent == tolerance }

  database.write(request, caller, (state, tx) => {
    workflow.set_limit(edit state, tx, function, tolerance)
    http.json_of(200, function_view(state, function))
  })
}

data FunctionPage { functions: List<FunctionView>, next: Text? }
FunctionPage is Json { writes_null = true }

// A page's `next` is the name of its last function.
fn list_functions(_: SignedIn<Text>, request: Request, paging: Paging) -> FunctionPage {
  database.read(request, state => {
    var functions = List<FunctionView>(), last = paging.from
    loop {
      name = state.function_after(last) else return FunctionPage { functions, next: none }
      if functions.size == paging.limit { return FunctionPage { functions, next: last } }

      functions.push(function_view(state, name))
      last = name
    }
  })
}

data OverLimitView { test: format.Flat<TestView>, ulps_off: Text? }
OverLimitView is Json { writes_null = true }

// Returns none unless the test's accepted answer is over the limit.
fn over_limit_view(tolerance: Tolerance, id: Str, test: Test) -> OverLimitView? {
  claim (result is not none)
    == (test.accepted is some(accepted) and tolerance.forbids(accepted.answer, test.reference))
  claim if result is some(view) and test.accepted is some(accepted) {
    tolerance.is_ulps_off(view.ulps_off, accepted.answer, test.reference)
  }

  answer = try test.accepted?.answer
  if not tolerance.is_exceeded_by(answer, test.reference) { return none }

  OverLimitView {
    test: format.Flat(suite_routes.test_view(id, test)),
    ulps_off: tolerance.ulps_off(answer, test.reference),
  }
}

data OverLimitPage { tests: List<OverLimitView> = [], next: Text? = none }
OverLimitPage is Json { writes_null = true }

fn list_over_limit(
  _: SignedIn<Text>,
  request: Request,
  function: Str,
  paging: Paging,
) -> OverLimitPage {
  database.read(request, state => {
    if not state.has_function(function) { fail error.not_found() }

    tolerance = state.limits.get(function)?.tolerance else return OverLimitPage {}
    by_id = state.tests.all_with_key(it => it.function, function)
    page = by_id.page(paging.from, paging.limit, (id, test) => over_limit_view(tolerance, id, test))
    OverLimitPage { tests: page.items, next: page.next }
  })
}
