// A run of the test rig, and the groups that its changed answers fall into.
import server/saved_state { Tx }
import ./changes { Change }
import ./kinds { Kind }

pub type Firmware = Text where not it.is_blank() and it.size <= 200, "must be 1 to 200 bytes"

// Who did something, and when. `member` is their id, which tells look-alike names apart.
pub data Stamp { member: Text, name: Text, at: Moment }

// `untested` counts the suite's tests that the run left out, where a regression can't be seen.
pub data Run { firmware: Firmware, uploaded: Stamp, unchanged: Size, changed: Size, untested: Size }

// A run's id, a function and the name of a kind.
pub type GroupKey = (Text, Text, Text)

// A change is in the group that its own function and kind name, so it can't be filed in another.
pub fn group_of(run: Str, change: Change) -> GroupKey {
  // The rules and the index both call this, so only this claim would notice two kinds being merged.
  claim result.0 == run and result.1 == change.function and Kind.from_name(result.2) == change.kind

  (run, change.function, change.kind.name)
}

pub fn kind_of(key: GroupKey) -> Kind { Kind.from_name(key.2) else panic("a key names its kind") }

pub fn stamp(tx: Tx) -> Stamp {
  member = tx.members.get(tx.user_id) else panic("a signed-in caller is a member")
  Stamp { member: tx.user_id, name: member.name, at: tx.now }
}
