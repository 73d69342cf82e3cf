// The keys that the build farm signs in with. They're no person's, and only an admin makes them,
// so a developer can't upload evidence of their own.
import json { Json }
import server/account
import server/api_keys
import server/http { Request, Response, SignedIn, Staff }
import server/members
import server/verbs { Verbs }
import ./access
import ./state { database }

const team = "farm"

pub fn add_routes(edit router: http.Router<Text>) {
  router.read("GET /farm-keys", list)
  router.with(members.slow, group => group.write("POST /farm-keys", create))
  router.write("DELETE /farm-keys/:id", revoke)
}

data KeyList is Json { keys: List<api_keys.Key> }

fn list(_: Staff<Text>) -> KeyList {
  KeyList { keys: api_keys.list(database.members(), :team(team)) }
}

data NewKey is Json { label: Text, password: account.Password? }

// A key outlasts the session, so ten minutes after logging in this takes the admin's password.
fn create(caller: SignedIn<Text>, request: Request, new: NewKey) -> Response {
  access.check_is_admin(caller)  // api_keys.create can't take a Staff.
  api_keys.create(
    request,
    caller,
    new.password,
    new.label,
    database,
    password_grace: 10m,
    (_, _, key) => http.json_of(201, key),
    rights: :team(team),
  )
}

fn revoke(admin: Staff<Text>, request: Request, id: Str) -> Response {
  database.write(request, admin, (_, tx) => {
    api_keys.revoke(edit tx, :team(team), id)
    http.empty(204)
  })
}
