// Signing up, logging in and giving out roles.
import json { Json }
import server/account
import server/http { Anyone, NoLimit, Request, Response, SignedIn, Staff }
import server/members
import server/verbs { Verbs }
import ./roles { Role }
import ./state { database }

pub fn add_routes(edit router: http.Router<Text>) {
  router.write("POST /logout", log_out)
  router.read("GET /members", list_members)
  router.write("PUT /members/:id/role", set_role)

  // These hash a password, so they get a longer time limit.
  router.with(members.slow, group => {
    group.write("POST /join", join)
    group.write("POST /login", log_in)
    group.write("POST /password", change_password)
  })
}

// server/members limits the rate of these two itself.
fn join(_: Anyone<NoLimit>, request: Request) -> Response {
  members.sign_up_by_name(request, database)
}

fn log_in(_: Anyone<NoLimit>, request: Request) -> Response {
  members.log_in_by_name(request, database)
}

fn log_out(caller: SignedIn<Text>, request: Request) -> Response {
  members.log_out(request, caller, database)
}

data Passwords is Json { old_password: account.Password, new_password: account.Password }

fn change_password(caller: SignedIn<Text>, request: Request, given: Passwords) -> Response {
  members.new_password(
    request,
    caller,
    given.old_password,
    given.new_password,
    database,
    (_, member) => { member.to_response() },
  )
}

data MemberView is Json { id: Text, name: Text, role: Role }
data MemberPage is Json { members: List<MemberView>, next: Text? }
data MembersWanted is http.Query { from: Text = "" }

fn list_members(_: Staff<Text>, wanted: MembersWanted) -> MemberPage {
  page = database.members().list(wanted.from, 500)
  listed = page.items.map(member => {
    MemberView { id: member.id, name: member.name, role: roles.with_rank(member.role) }
  })

  MemberPage { members: listed, next: page.next }
}

data NewRole is Json { role: Role }

fn set_role(admin: Staff<Text>, request: Request, id: Str, new: NewRole) -> Response {
  database.write(request, admin, (_, tx) => {
    // An admin who stays one keeps their rank, or one who was added earlier would outrank them.
    rank = match tx.members.get(id) {
      some(member) if roles.with_rank(member.role) == new.role => member.role
      else => new.role.rank
    }

    members.set_role(edit tx, id, rank, members.as_staff(admin), database)
    http.empty(204)
  })
}
