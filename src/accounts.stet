// Engineers' accounts. Nobody can sign up, so every member is an engineer, whom an admin has added.
import json { Json }
import settings
import server/account
import server/http { Anyone, Created, NoLimit, Reply, Request, Response, SignedIn, Staff }
import server/members
import server/verbs { Verbs }
import ./queries { Only }
import ./state { database }

// The lowest role that an admin can have.
pub const admin_role = 1

// Adds the admin whom the settings name, unless that name has been used. An admin can only remove
// those of a lower role, so each new one is given a higher role than anyone has.
pub fn add_admin_from_env() {
  everyone = database.members()
  highest = everyone.list().items.map(member => member.role).max() else 0

  // The library warns if the name's holder lacks this role, and an earlier admin is still an admin.
  is_taken = settings.text("ADMIN_NAME") is some(name) and everyone.by_name(name) is not none
  role = if is_taken { admin_role } else { max(highest + 1, admin_role) }
  members.add_admin_from_env("ADMIN_NAME", "ADMIN_PASSWORD", database, role)
}

pub fn add_routes(edit router: http.Router<Text>) {
  router.write("POST /logout", log_out)
  router.read("GET /engineers", list)
  router.write("DELETE /engineers/:id", remove)

  // These hash a password, so they get a longer time limit.
  router.with(members.slow, group => {
    group.write("POST /login", log_in)
    group.write("PUT /password", change_password)
    group.write("POST /engineers", add)
  })

  members.on_removed(edit router, database, (_, _, _) => {})  // No row belongs to an engineer.
}

// server/members limits the rate of logins itself.
fn log_in(_: Anyone<NoLimit>, request: Request) -> Response {
  members.log_in_by_name(request, database)
}

fn log_out(caller: SignedIn<Text>, request: Request) -> Response {
  members.log_out(request, caller, database)
}

data NewPassword is Json { old_password: account.Password, password: account.Password }
data EngineerView is Json { id: Text, name: Text }

fn change_password(caller: SignedIn<Text>, request: Request, new: NewPassword) -> Response {
  members.new_password(request, caller, new.old_password, new.password, database, (_, member) => {
    http.json_of(200, EngineerView { id: member.id, name: member.name })
  })
}

data Engineers is Json { engineers: List<EngineerView> }

fn list(_admin: Staff<Text>, _: Only) -> Engineers {
  everyone = database.members().list().items
  Engineers { engineers: everyone.map(member => EngineerView { id: member.id, name: member.name }) }
}

data NewEngineer is Json { name: Text, password: Text }

fn add(admin: Staff<Text>, request: Request, new: NewEngineer) -> Response {
  password = members.hash_password(new.password, database)
  database.write(request, admin, (_, tx) => {
    member = members.add_account(edit tx, new.name, password, database)
    Created(EngineerView { id: member.id, name: member.name }).respond()
  })
}

fn remove(admin: Staff<Text>, request: Request, id: Str) -> Response {
  database.write(request, admin, (_, tx) => {
    members.remove_account(edit tx, id, members.as_staff(admin), database)
    http.empty(204)
  })
}
