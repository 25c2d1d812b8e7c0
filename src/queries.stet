// The ways that the routes look things up in the tables.
part of state

// The test that a saved change is about.
pub fn State.test_of(self, id: Str) -> Test { @tests.get(id) else panic("a test is never removed") }

// A function exists once it has a test.
pub fn State.has_function(self, name: Str) -> Bool { @tests.count_by(it => it.function, name) > 0 }

// The next function by name, however many tests lie between.
pub fn State.function_after(self, name: Str) -> Text? {
  @tests.all_by(it => it.function).after(name).limit(1).map(row => row.walk_key()).first()
}

pub fn State.changes_in(self, group: GroupKey) -> List<(ChangeKey, Change)> {
  // These are all of the group's changes, and no others.
  claim every (key, change) in result {
    @changes.row(key) == change and runs.group_of(key.0, change) == group
  }

  claim every key: ChangeKey {
    if @changes.row(key) is some(change) and runs.group_of(key.0, change) == group {
      result.has((key, change))
    }
  }

  @changes.all_by(it => it.ranked).under(group).to_list()
}

pub fn State.largest_change(self, group: GroupKey) -> Change {
  first = @changes.all_by(it => it.ranked).under(group).limit(1).values()
  first.first() else panic("a group is never empty")
}

// The test and the change that the group names as its worst, if it names one.
pub fn State.worst_change(self, key: GroupKey, group: Group) -> (Text, Change)? {
  id = try group.worst
  (id, @changes.get((key.0, id)) else panic("a group's worst answer is one of its own"))
}
