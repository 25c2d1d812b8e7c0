// The stored tables and their indexes.
import server/saved_state { Tx }
import server/store
import ./access { Role }
import ./accuracy { Limit }
import ./answers
import ./changes { Change }
import ./promises
import ./review { Explanation, Group }
import ./runs { GroupKey, Run }
import ./suite { Accepted, Test }

part rules

pub data TestIndexes { function: store.Index<Text> }

pub TestIndexes is store.Indexes<Text, Test> {
  fn add_keys(edit self, _id: Text, test: Test) { @function.add(test.function) }
}

// A run's id and a test's id.
pub type ChangeKey = (Text, Text)

// Finds the changes in a group, with the largest moves first.
pub data ChangeIndexes { ranked: store.Index<(Text, Text, Text, Int, Int)> }

pub ChangeIndexes is store.Indexes<ChangeKey, Change> {
  fn add_keys(edit self, key: ChangeKey, change: Change) {
    (run, function, kind) = runs.group_of(key.0, change)
    (digit, lead) = change.rank()
    @ranked.add((run, function, kind, digit, lead))
  }
}

pub type State {
  pub tests: store.Table<Text, Test, store.InMemory, TestIndexes> = store.Table(),  // by id
  pub limits: store.Table<Text, Limit> = store.Table(),                             // by function
  pub runs: store.Table<Text, Run> = store.Table(),                                 // by id
  pub groups: store.Table<GroupKey, Group> = store.Table(),
  pub changes: store.Table<ChangeKey, Change, store.InMemory, ChangeIndexes> = store.Table(),
}

pub State is store.Tables

// The test that a saved change is about.
pub fn State.test_of(self, id: Str) -> Test { @tests.get(id) else panic("a test is never removed") }

// The change of a test that one of the run's groups names.
pub fn State.change_of(self, run: Str, id: Str) -> Change {
  @changes.get((run, id)) else panic("a group's worst answer is one of its own")
}

// A function exists once it has a test.
pub fn State.has_function(self, name: Str) -> Bool { @tests.count_by(it => it.function, name) > 0 }

// The next function by name, however many tests lie between.
pub fn State.function_after(self, name: Str) -> Text? {
  @tests.all_by(it => it.function).after(name).limit(1).map(row => row.walk_key()).first()
}

pub fn State.changes_in(self, group: GroupKey) -> List<(ChangeKey, Change)> {
  // These are all of the group's changes, and no others.
  claim every (key, change) in result {
    @changes.row(key) == change and runs.group_of(key.0, change) == group
  }

  claim every key: ChangeKey {
    if @changes.row(key) is some(change) and runs.group_of(key.0, change) == group {
      result.has((key, change))
    }
  }

  @changes.all_by(it => it.ranked).under(group).to_list()
}

pub fn State.largest_change(self, group: GroupKey) -> Change {
  first = @changes.all_by(it => it.ranked).under(group).limit(1).values()
  first.first() else panic("a group is never empty")
}

pub const database = saved_state.Database<State>.new()
