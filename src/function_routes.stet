// The routes for the calculator's functions and their accuracy limits.
import json { Json }
import server/http { Request, Response, SignedIn }
import server/verbs { Verbs }
import ./accuracy { Limit, Tolerance }
import ./paging { Paging }
import ./state { database, State }
import ./workflow

pub fn add_routes(edit router: http.Router<Text>) {
  router.read("GET /functions", list_functions)
  router.write("PUT /functions/:function/limit", set_limit)
}

pub data LimitView is Json {
  digits: Int,
  ulps: Text,
  absolute: Text,
  version: Int,
  by: Text,
  by_id: Text,
  at: Moment,
}

// The view has the limit's values and version, and the id of the member who set it.
pub spec fn shows_limit(shown: LimitView?, limit: Limit?) -> Bool {
  shown?.digits == limit?.tolerance.digits
    and shown?.ulps == limit?.tolerance.ulps
    and shown?.absolute == limit?.tolerance.absolute
    and shown?.version == limit?.version
    and shown?.by_id == limit?.by.member
}

pub fn limit_view(limit: Limit?) -> LimitView? {
  claim shows_limit(result, limit)

  Limit { tolerance, version, by } = try limit
  Tolerance { digits, ulps, absolute } = tolerance
  LimitView { digits, ulps, absolute, version, by: by.name, by_id: by.member, at: by.at }
}

data FunctionView { function: Text, limit: LimitView? }
FunctionView is Json { writes_null = true }

fn function_view(state: State, function: Str) -> FunctionView {
  FunctionView { function, limit: limit_view(state.limits.get(function)) }
}

// It's part of reviewing, so it doesn't ask for room as an upload does.
fn set_limit(
  caller: SignedIn<Text>,
  request: Request,
  function: Str,
  tolerance: Tolerance,
) -> Response {
  claim before workflow.set_limit(_, _, limited, sent) { limited == function and sent == tolerance }

  database.write(request, caller, (state, tx) => {
    workflow.set_limit(edit state, tx, function, tolerance)
    http.json_of(200, function_view(state, function))
  })
}

data FunctionPage { functions: List<FunctionView>, next: Text? }
FunctionPage is Json { writes_null = true }

// A page's `next` is the name of its last function.
fn list_functions(_: SignedIn<Text>, request: Request, paging: Paging) -> FunctionPage {
  database.read(request, state => {
    var functions = List<FunctionView>(), last = paging.from
    loop {
      name = state.function_after(last) else return FunctionPage { functions, next: none }
      if functions.size == paging.limit { return FunctionPage { functions, next: last } }

      functions.push(function_view(state, name))
      last = name
    }
  })
}
