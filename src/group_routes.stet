// The routes for reviewing one group of a run.
import error
import json { Json }
import server/http { Request, SignedIn }
import server/verbs { Verbs }
import ./answers { Answer }
import ./changes { Change }
import ./paging { Paging }
import ./state { database, State }

pub fn add_routes(edit router: http.Router<Text>) {
  router.read("GET /runs/:run/groups/:function/:kind/changes", list_changes)
}

// `moved` is from the accepted answer to the new one, and the other two are from the reference.
data ChangeView {
  test: Text,
  input: Text,
  accepted: Text?,
  answer: Text,
  reference: Text,
  moved: Text?,
  moved_at_digit: Int?,
  was_off_by: Text?,
  is_off_by: Text?,
}

ChangeView is Json { writes_null = true }

fn change_view(state: State, id: Str, change: Change) -> ChangeView {
  test = state.tests.get(id) else panic("a test is never removed")
  ChangeView {
    test: id,
    input: test.input,
    accepted: change.accepted,
    answer: change.answer,
    reference: change.reference,
    moved: distance(change.accepted, change.answer),
    moved_at_digit: change.move?.digit,
    was_off_by: distance(change.accepted, change.reference),
    is_off_by: distance(change.answer, change.reference),
  }
}

// Returns none unless both are numbers.
fn distance(from: Answer?, to: Answer) -> Text? {
  (:number(a), :number(b)) = (answers.read(try from), answers.read(to)) else return none
  a.distance(b).scientific()
}

data ChangePage { changes: List<ChangeView>, next: Text? }
ChangePage is Json { writes_null = true }

fn list_changes(
  _: SignedIn<Text>,
  request: Request,
  run: Str,
  function: Str,
  kind: Str,
  paging: Paging,
) -> ChangePage {
  database.read(request, state => {
    if not state.groups.has((run, function, kind)) { fail error.not_found() }

    largest_first = state.changes.all_by(it => it.ranked).under((run, function, kind))
    page = largest_first.page(
      paging.from,
      paging.limit,
      ((_, id), change) => change_view(state, id, change),
    )
    ChangePage { changes: page.items, next: page.next }
  })
}
