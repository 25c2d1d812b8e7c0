// The routes that upload runs and show them.
import error
import format
import json { Json }
import server/http { Created, Reply, Request, Response, SignedIn }
import server/verbs { Verbs }
import ./access
import ./batches
import ./changes { Rank }
import ./function_routes { LimitView }
import ./kinds { Kind, Trend }
import ./paging { Paging }
import ./review { Group, Status }
import ./room
import ./runs { Firmware, GroupKey, Run }
import ./staleness
import ./state { database, State }
import ./uploads { TestResult }
import ./workflow

pub fn add_routes(edit router: http.Router<Text>) {
  router.read("GET /runs", list_runs)
  router.with(batches.upload_options, group => group.write("POST /runs", upload_run))
  router.with(batches.work_options, group => {
    group.read("GET /runs/:run", show_run)
    group.write("DELETE /runs/:run", delete_run)
  })
}

data RunView is Json {
  id: Text,
  firmware: Text,
  uploaded_by: Text,
  uploaded_by_id: Text,
  uploaded_at: Moment,
  unchanged: Int,
  changed: Int,
  untested: Int,
}

fn run_view(id: Str, run: Run) -> RunView {
  claim (result.unchanged, result.changed, result.untested)
    == (run.unchanged, run.changed, run.untested)
  claim result.uploaded_by_id == run.uploaded.member

  Run { firmware, uploaded, unchanged, changed, untested } = run
  RunView {
    id,
    firmware,
    uploaded_by: uploaded.name,
    uploaded_by_id: uploaded.member,
    uploaded_at: uploaded.at,
    unchanged,
    changed,
    untested,
  }
}

type Results = List<TestResult>
  where 1 <= it.size <= batches.max_size, "must have 1 to 20,000 results"

data NewRun is Json { firmware: Firmware, results: Results }

fn upload_run(
  caller: SignedIn<Text>,
  request: Request,
  body: http.Body,
  sent: http.Later<NewRun>,
) -> Response {
  claim before add_run(_, _, new) {
    any http.Later<NewRun>.read(_) returned read { read == new }
  }

  room.take_turn(caller, request, :upload_run, body, () => add_run(caller, request, sent.read()))
}

// The arithmetic is done before the write, so that other writers don't wait for it. If the baseline
// changes in between, the revisions in the comparison show that, as they do for any later change.
fn add_run(caller: SignedIn<Text>, request: Request, new: NewRun) -> Response {
  // What's saved is the comparison of the very results that were sent.
  claim before uploads.save_run(_, _, firmware, saved) {
    firmware == new.firmware and any uploads.compare_results(_, results) returned compared {
      results == new.results and identical(compared, saved)
    }
  }

  claim before uploads.save_run(_, _, _, _) {
    any room.fits(rows) returned true { rows >= new.results.size }
  }

  access.permit(caller.role, :upload_run)
  comparison = database.read(request, state => uploads.compare_results(state, new.results))
  fits = room.fits(new.results.size + comparison.most_limit_copies())
  database.write(request, caller, (state, tx) => {
    if not fits { fail room.refusal() }

    (id, run) = uploads.save_run(edit state, edit tx, new.firmware, comparison)
    Created(run_view(id, run)).respond()
  })
}

fn delete_run(caller: SignedIn<Text>, request: Request, run: Str) -> Response {
  claim before workflow.delete_run(_, _, deleted) { deleted == run }

  database.write(request, caller, (state, tx) => {
    workflow.delete_run(edit state, tx, run)
    http.empty(204)
  })
}

data RunPage { runs: List<RunView>, next: Text? }
RunPage is Json { writes_null = true }

fn list_runs(_: SignedIn<Text>, request: Request, paging: Paging) -> RunPage {
  database.read(request, state => {
    newest_first = state.runs.all().reversed()
    page = newest_first.page(paging.from, paging.limit, (id, run) => run_view(id, run))
    RunPage { runs: page.items, next: page.next }
  })
}

data GroupSummary {
  function: Text,
  kind: Kind,
  trend: Trend,
  size: Int,
  moved_at_digit: Int?,
  limit: LimitView?,
  status: Status,
}

GroupSummary is Json { writes_null = true }

data RunDetail is Json { run: format.Flat<RunView>, groups: List<GroupSummary> }

fn show_run(_: SignedIn<Text>, request: Request, run: Str) -> RunDetail {
  // The reply has the whole list, of the run in the path.
  claim if succeeds {
    any summarize_groups(_, id) returned groups { id == run and result.groups == groups }
  }

  database.read(request, state => {
    view = run_view(run, error.found(state.runs.get(run)))
    RunDetail { run: format.Flat(view), groups: summarize_groups(state, run) }
  })
}

spec fn summarizes(summary: GroupSummary, key: GroupKey, group: Group) -> Bool {
  summary.function == key.1
    and Kind.from_name(key.2) == summary.kind
    and summary.trend == summary.kind.trend
    and summary.size == group.size
    and function_routes.shows_limit(summary.limit, group.limit)
}

// Regressions come first, and within a kind, the function whose answers moved the most.
fn summarize_groups(state: State, run: Str) -> List<GroupSummary> {
  // None of the run's groups is left off the list, and each has its own kind, size and limit.
  claim every key: GroupKey {
    if key.0 == run and state.groups.row(key) is some(group) {
      any summary in result { summarizes(summary, key, group) }
    }
  }

  var ranked = List<((Int, Rank), GroupSummary)>()
  keys = state.groups.keys_in(:under(run))
  for done, key in keys {
    invariant ranked.size == done
    invariant every i in 0..done {
      state.groups.row(keys[i]) is some(earlier) and summarizes(ranked[i].1, keys[i], earlier)
    }

    group = state.groups.get(key) else panic("a key that was listed has a row")
    kind = runs.kind_of(key)
    largest = state.largest_change(key)
    summary = GroupSummary {
      function: key.1,
      kind,
      trend: kind.trend,
      size: group.size,
      moved_at_digit: largest.move?.digit,
      limit: function_routes.limit_view(group.limit),
      status: group.status(is_stale: staleness.of_group(state, key, group) is not none),
    }

    ranked.push(((Int(kind), largest.rank()), summary))
  }

  ranked.sort_by(((order, _)) => order)
  prove every key in keys {
    state.groups.row(key) is some(group)
      and any (_, summary) in ranked { summarizes(summary, key, group) }
  }

  ranked.map(((_, summary)) => summary)
}
