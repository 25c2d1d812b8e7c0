// The routes for reviewing one group of a run.
import error
import json { Json }
import server/http { Request, Response, SignedIn }
import server/verbs { Verbs }
import ./answers { Answer }
import ./batches
import ./changes { Change }
import ./function_routes { LimitView }
import ./kinds { Kind, Trend }
import ./number
import ./paging { Paging }
import ./promises
import ./review { Approval, Decision, Explanation, Group, Prose, Status }
import ./runs { GroupKey }
import ./staleness
import ./state { database, State }
import ./workflow

pub fn add_routes(edit router: http.Router<Text>) {
  router.read("GET /runs/:run/groups/:function/:kind/changes", list_changes)
  router.write("POST /runs/:run/groups/:function/:kind/reject", reject)

  // A group may be as large as a batch, and after a refinement its status takes arithmetic.
  router.with(batches.work_options, group => {
    group.read("GET /runs/:run/groups/:function/:kind", show_group)
    group.write("PUT /runs/:run/groups/:function/:kind/explanation", explain)
    group.write("POST /runs/:run/groups/:function/:kind/approve", approve)
  })
}

data ExplanationView is Json { text: Text, version: Int, by: Text, by_id: Text, at: Moment }

fn explanation_view(explanation: Explanation) -> ExplanationView {
  Explanation { text, version, by } = explanation
  ExplanationView { text, version, by: by.name, by_id: by.member, at: by.at }
}

data DecisionView { comment: Text?, by: Text, by_id: Text, at: Moment }
DecisionView is Json { writes_null = true }

fn decision_view(decision: Decision) -> DecisionView {
  by = decision.by
  DecisionView { comment: decision.comment, by: by.name, by_id: by.member, at: by.at }
}

data GroupView {
  function: Text,
  kind: Kind,
  trend: Trend,
  size: Int,
  limit: LimitView?,
  worst: ChangeView?,
  status: Status,
  explanation: ExplanationView?,
  decision: DecisionView?,
}

GroupView is Json { writes_null = true }

fn group_view(state: State, key: GroupKey) -> GroupView {
  // What a specialist reads before signing is the group's true size, and its words with their
  // version.
  claim if succeeds and promises.counts_are_true(state) {
    result.size == promises.held_by(state, key)
  }

  claim if succeeds {
    saved = state.groups.row(key)?.explanation
    result.function == key.1
      and Kind.from_name(key.2) == result.kind
      and result.trend == result.kind.trend
      and result.explanation?.text == saved?.text
      and result.explanation?.version == saved?.version
  }

  claim if succeeds {
    function_routes.shows_limit(result.limit, state.groups.row(key)?.limit)
  }

  claim if succeeds { result.worst?.test == state.groups.row(key)?.worst }

  // The harm: one member's words or signature are shown as another's.
  claim if succeeds {
    result.explanation?.by_id == state.groups.row(key)?.explanation?.by.member
      and result.decision?.by_id == state.groups.row(key)?.decision?.by.member
  }

  group = error.found(state.groups.get(key))
  kind = runs.kind_of(key)
  worst = state.worst_change(key, group)
  GroupView {
    function: key.1,
    kind,
    trend: kind.trend,
    size: group.size,
    limit: function_routes.limit_view(group.limit),
    worst: worst.map(((id, change)) => change_view(state, key, group, id, change)),
    status: group.status(is_stale: staleness.of_group(state, key, group) is not none),
    explanation: group.explanation.map(explanation => explanation_view(explanation)),
    decision: group.decision.map(decision => decision_view(decision)),
  }
}

fn show_group(
  _: SignedIn<Text>,
  request: Request,
  run: Str,
  function: Str,
  kind: Str,
) -> GroupView {
  // The reply is about the group in the path.
  claim if succeeds {
    any group_view(_, key) returned view { key == (run, function, kind) and result == view }
  }

  database.read(request, state => group_view(state, (run, function, kind)))
}

data NewExplanation is Json { text: Prose }

fn explain(
  caller: SignedIn<Text>,
  request: Request,
  run: Str,
  function: Str,
  kind: Str,
  new: NewExplanation,
) -> Response {
  claim before workflow.explain(_, _, explained, text) {
    explained == (run, function, kind) and text == new.text
  }

  key: GroupKey = (run, function, kind)
  database.write(request, caller, (state, tx) => {
    workflow.explain(edit state, tx, key, new.text)
    http.json_of(200, group_view(state, key))
  })
}

fn approve(
  caller: SignedIn<Text>,
  request: Request,
  run: Str,
  function: Str,
  kind: Str,
  approval: Approval,
) -> Response {
  // What's signed is the group in the path, at the version in the body.
  claim before workflow.approve(_, _, signed, named) {
    signed == (run, function, kind) and named == approval
  }

  key: GroupKey = (run, function, kind)
  database.write(request, caller, (state, tx) => {
    workflow.approve(edit state, tx, key, approval)
    http.json_of(200, group_view(state, key))
  })
}

data Rejection is Json { comment: Prose }

fn reject(
  caller: SignedIn<Text>,
  request: Request,
  run: Str,
  function: Str,
  kind: Str,
  rejection: Rejection,
) -> Response {
  claim before workflow.reject(_, _, rejected, comment) {
    rejected == (run, function, kind) and comment == rejection.comment
  }

  key: GroupKey = (run, function, kind)
  database.write(request, caller, (state, tx) => {
    workflow.reject(edit state, tx, key, rejection.comment)
    http.json_of(200, group_view(state, key))
  })
}

// `moved` is from the accepted answer to the new one, and the others are from the reference.
data ChangeView {
  test: Text,
  input: Text,
  accepted: Text?,
  answer: Text,
  reference: Text,
  moved: Text?,
  moved_at_digit: Int?,
  was_off_by: Text?,
  is_off_by: Text?,
  ulps_off: Text?,
  stale: Bool,  // It keeps an undecided group from being approved.
}

ChangeView is Json { writes_null = true }

// The text is exactly how far apart the two answers are. There's none unless both are numbers.
spec fn shows_gap(shown: Text?, from: Answer?, to: Answer) -> Bool {
  if from is some(origin)
      and number.value_of(origin) is some(a)
      and number.value_of(to) is some(b) {
    shown is some(text) and number.value_of(text) == (a - b).abs()
  } else {
    shown is none
  }
}

fn change_view(state: State, key: GroupKey, group: Group, id: Str, change: Change) -> ChangeView {
  claim result.test == id
    and result.accepted == change.accepted
    and result.answer == change.answer
    and result.reference == change.reference
    and result.moved_at_digit == change.move?.digit

  claim shows_gap(result.moved, change.accepted, change.answer)
  claim shows_gap(result.was_off_by, change.accepted, change.reference)
  claim shows_gap(result.is_off_by, change.answer, change.reference)
  claim if group.limit is some(limit) {
    limit.tolerance.is_ulps_off(result.ulps_off, change.answer, change.reference)
  } else {
    result.ulps_off is none
  }

  test = state.test_of(id)
  ChangeView {
    test: id,
    input: test.input,
    accepted: change.accepted,
    answer: change.answer,
    reference: change.reference,
    moved: distance(change.accepted, change.answer),
    moved_at_digit: change.move?.digit,
    was_off_by: distance(change.accepted, change.reference),
    is_off_by: distance(change.answer, change.reference),
    ulps_off: group.limit?.tolerance.ulps_off(change.answer, change.reference),
    stale: staleness.of_change(state, key, group, id, test, change) is not none,
  }
}

// Returns none unless both are numbers.
fn distance(from: Answer?, to: Answer) -> Text? {
  (:number(a), :number(b)) = (answers.read(try from), answers.read(to)) else return none
  a.distance(b).scientific()
}

data ChangePage { changes: List<ChangeView>, next: Text? }
ChangePage is Json { writes_null = true }

fn list_changes(
  _: SignedIn<Text>,
  request: Request,
  run: Str,
  function: Str,
  kind: Str,
  paging: Paging,
) -> ChangePage {
  key: GroupKey = (run, function, kind)
  database.read(request, state => {
    group = error.found(state.groups.get(key))
    largest_first = state.changes.all_by(it => it.ranked).under(key)
    page = largest_first.page(
      paging.from,
      paging.limit,
      ((_, id), change) => change_view(state, key, group, id, change),
    )
    ChangePage { changes: page.items, next: page.next }
  })
}
