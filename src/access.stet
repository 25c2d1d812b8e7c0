// Who may do what. Every member may read everything.
import error
import json { Json }

// A member has one role. The library saves it as a number, which must never change its meaning.
// `admin` has to be the highest, since every role from it up counts as staff.
pub table Role | number: Int {
  reader       | 0
  rig          | 1
  developer    | 2
  specialist   | 3
  admin        | 4
}

pub Role is Json

pub fn role_numbered(number: Int) -> Role {
  Role.all.first_where(role => role.number == number) else panic("only a Role's number is saved")
}

pub type Action = define_tests | set_limit | upload_run | explain | decide | delete_run

// The roles aren't ranks. A reference decides what counts as closer, so only a specialist sets one.
table may(role: Role, action: Action) -> Bool {
  :rig        | :upload_run                            => true
  :developer  | :upload_run or :explain                => true
  :specialist | :define_tests or :set_limit or :decide => true
  :admin      | :delete_run                            => true
  _           | _                                      => false
}

pub fn allows(role_number: Int, action: Action) -> Bool { may(role_numbered(role_number), action) }

pub fn permit(role_number: Int, action: Action) {
  if not allows(role_number, action) {
    fail error.forbidden("your role may not do this", code: "wrong_role")
  }
}
