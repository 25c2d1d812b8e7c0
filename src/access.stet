// Who may do what. Every member may read everything.
import json { Json }

// A member has one role. The library saves it as a number, which must never change its meaning.
// `admin` has to be the highest, since every role from it up counts as staff.
pub table Role | number: Int {
  reader       | 0
  rig          | 1
  developer    | 2
  specialist   | 3
  admin        | 4
}

pub Role is Json

pub fn role_numbered(number: Int) -> Role {
  Role.all.first_where(role => role.number == number) else panic("only a Role's number is saved")
}
