// The stored data, and the rules that every change to it has to follow.
import server/saved_state { Tx }
import server/store
import ./access { Role }
import ./suite { Test }

pub type State { pub tests: store.Table<Text, Test> = store.Table() }  // by id
pub State is store.Tables

pub const database = saved_state.Database<State>.new()

pub State is saved_state.Stored {
  keeps_members = true

  fn rules(before: State, after: State, edit tx: Tx) {
    // A new table won't compile until it's listed here.
    State { tests } = after

    revised = tests.all_changes(before.tests, (_, was, now) => is_revision(was, now))
    tx.guard_rule("a test keeps its question, and each edit raises its revision", revised)

    by_specialist = tests.all_changes(before.tests, (_, _, _) => tx.role == Role.specialist.number)
    tx.guard_rule("only a specialist changes the baseline", by_specialist)
  }
}

fn is_revision(was: Test?, now: Test?) -> Bool {
  test = now else return false
  earlier = was else return true
  test.function == earlier.function
    and test.input == earlier.input
    and test.revision > earlier.revision
}
