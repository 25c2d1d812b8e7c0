// The stored tables and their indexes.
import server/saved_state { Tx }
import server/store
import ./access { Role }
import ./accuracy { Limit }
import ./answers
import ./changes { Change }
import ./promises
import ./review { Explanation, Group }
import ./runs { GroupKey, Run }
import ./suite { Accepted, Test }

part queries, rules

pub data TestIndexes { function: store.Index<Text> }

pub TestIndexes is store.Indexes<Text, Test> {
  fn add_keys(edit self, _id: Text, test: Test) { @function.add(test.function) }
}

// A run's id and a test's id.
pub type ChangeKey = (Text, Text)

// Finds the changes in a group, with the largest moves first.
pub data ChangeIndexes { ranked: store.Index<(Text, Text, Text, Int, Int)> }

pub ChangeIndexes is store.Indexes<ChangeKey, Change> {
  fn add_keys(edit self, key: ChangeKey, change: Change) {
    (run, function, kind) = runs.group_of(key.0, change)
    (digit, lead) = change.rank()
    @ranked.add((run, function, kind, digit, lead))
  }
}

pub type State {
  pub tests: store.Table<Text, Test, store.InMemory, TestIndexes> = store.Table(),  // by id
  pub limits: store.Table<Text, Limit> = store.Table(),                             // by function
  pub runs: store.Table<Text, Run> = store.Table(),                                 // by id
  pub groups: store.Table<GroupKey, Group> = store.Table(),
  pub changes: store.Table<ChangeKey, Change, store.InMemory, ChangeIndexes> = store.Table(),
}

pub State is store.Tables

pub const database = saved_state.Database<State>.new()
