// Logging in, and the admin's routes for members. Nobody joins by themselves.
import error
import json { Json }
import server/account { Password }
import server/http { Anyone, Created, NoLimit, Reply, Request, Response, SignedIn, Staff }
import server/members { Member }
import server/verbs { Verbs }
import ./access { Role }
import ./state { database }

pub fn add_routes(edit router: http.Router<Text>) {
  router.write("POST /logout", log_out)
  router.read("GET /members", list_members)
  router.write("POST /members/:id/disable", disable_member)

  // These hash a password, so they get a longer time limit.
  router.with(members.slow, group => {
    group.write("POST /login", log_in)
    group.write("PUT /me/password", change_password)
    group.write("POST /members", add_member)
  })
}

// The library adds the new session's token.
data LoginView is Json {
  id: Text,
  name: Text,
  role: Role,
  disabled: Bool,
  invited: Bool,
  guest: Bool,
  unconfirmed: Bool,
}

// server/members limits the rate of logins itself.
fn log_in(_: Anyone<NoLimit>, request: Request) -> Response {
  members.log_in(request, members.login_in(request, "name"), database, (_, member) => {
    Member { id, name, role: number, disabled, invited, guest, unconfirmed } = member
    role = access.role_numbered(number)
    http.json_of(200, LoginView { id, name, role, disabled, invited, guest, unconfirmed })
  })
}

fn log_out(caller: SignedIn<Text>, request: Request) -> Response {
  members.log_out(request, caller, database)
}

data PasswordChange is Json { password: Password, new_password: Password }

fn change_password(caller: SignedIn<Text>, request: Request, change: PasswordChange) -> Response {
  members.new_password(request, caller, change.password, change.new_password, database, (_, _) => {
    http.json(200, "\{}")  // The library adds the new session's token.
  })
}

data MemberView is Json { id: Text, name: Text, role: Role, disabled: Bool }
data MemberList is Json { members: List<MemberView> }

fn member_view(member: Member) -> MemberView {
  role = access.role_numbered(member.role)
  MemberView { id: member.id, name: member.name, role, disabled: member.disabled }
}

fn list_members(_: Staff<Text>) -> MemberList {
  MemberList { members: database.members().list().items.map(member => member_view(member)) }
}

data NewMember is Json { name: Text, password: Text, role: Role }

fn add_member(caller: Staff<Text>, request: Request, new: NewMember) -> Response {
  password = members.hash_password(new.password, database)
  database.write(request, caller, (_, tx) => {
    member = members.add_account(edit tx, new.name, password, database)
    members.set_role(edit tx, member.id, new.role.number, members.as_staff(caller), database)
    Created(MemberView { id: member.id, name: member.name, role: new.role, disabled: false })
      .respond()
  })
}

// A member is disabled and never deleted, so that the name on a signature stays theirs. The
// library's own permission for staff doesn't cover a peer, and would leave no way to shut out an
// admin who has left.
fn disable_member(caller: Staff<Text>, request: Request, id: Str) -> Response {
  if id == caller.id {
    fail error.forbidden("you can't disable yourself", code: "own_account")
  }

  database.write(request, caller, (_, tx) => {
    members.disable(edit tx, id, members.allowed_by_app(), database)
    http.empty(204)
  })
}
