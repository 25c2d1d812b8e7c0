// The stored data, and the rules that every change to it has to follow.
import server/saved_state { Tx }
import server/store
import ./suite { Test }

pub type State { pub tests: store.Table<Text, Test> = store.Table() }  // by id
pub State is store.Tables

pub const database = saved_state.Database<State>.new()

pub State is saved_state.Stored {
  keeps_members = true

  fn rules(before: State, after: State, edit tx: Tx) {
    // A new table won't compile until it's listed here.
    State { tests } = after

    never_removed = tests.all_changes(before.tests, (_, _, test) => test is not none)
    tx.guard_rule("a test is never removed", never_removed)
  }
}
