// Signing up and logging in. A new account can't use the board until an admin gives it a role.
// A name may be an email address, which nobody confirms, so look people up with `any_by_name`.
import error
import json { Json }
import server/http { Anyone, NoLimit, Request, Response, SignedIn, Staff }
import server/members
import server/verbs { Verbs }
import ./state { database, Person, Role }

pub fn add_routes(edit router: http.Router<Text>) {
  router.write("POST /logout", log_out)
  router.write("PUT /people/:name", set_role)

  // These hash a password, so they get a longer time limit.
  router.with(members.slow, group => {
    group.write("POST /join", join)
    group.write("POST /login", log_in)
  })
}

// server/members limits the rate of these two itself.
fn join(_: Anyone<NoLimit>, request: Request) -> Response {
  members.sign_up_by_name(request, database)
}

fn log_in(_: Anyone<NoLimit>, request: Request) -> Response {
  members.log_in_by_name(request, database)
}

fn log_out(caller: SignedIn<Text>, request: Request) -> Response {
  members.log_out(request, caller, database)
}

// A null takes the person's role away, so the field has to be sent.
data NewRole is Json { role: Role?? }

data PersonView { name: Text, role: Role? }
PersonView is Json { writes_null = true }

fn set_role(admin: Staff<Text>, request: Request, name: Str, new: NewRole) -> Response {
  role = error.check_field("role", new.role, "is needed")
  database.write(request, admin, (state, tx) => {
    member = error.found(tx.members.any_by_name(name))
    state.people.put(member.id, Person { name: member.name, role })
    if role is none { tx.withhold_stored_responses(member.id) }
    http.json_of(200, PersonView { name: member.name, role })
  })
}
