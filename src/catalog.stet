// The catalog says who owns each test, and which features it checks. Quality leads keep it, since
// whoever can edit it can choose who approves a quarantine.
import error
import json { Json }
import server/http { Request, Response, SignedIn }
import server/verbs { Verbs }
import ./access
import ./names { Features, TestName }
import ./stages { Status }
import ./state { database, Test }
import ./paging { Paging }
import ./paths { Named }
import ./views { TestView }

pub fn add_routes(edit router: http.Router<Text>) {
  router.read("GET /tests", list)
  router.read("GET /tests/:name*", show)
  router.write("PUT /tests/:name*", register)
}

data Filter is http.Query { status: Status? }
data TestList is Json { tests: List<TestView>, next: Text? }

fn list(caller: SignedIn<Text>, request: Request, filter: Filter, paging: Paging) -> TestList {
  database.read(request, state => {
    access.check_has_role(state, caller.id)
    Paging { from, limit } = paging
    page = if filter.status is some(status) {
      state.tests
        .all_with_key(it => it.status, status.name)
        .page(from, limit, (name, test) => views.of_test(state, name, test))
    } else {
      state.tests.all().page(from, limit, (name, test) => views.of_test(state, name, test))
    }

    TestList { tests: page.items, next: page.next }
  })
}

fn show(caller: SignedIn<Text>, request: Request, name: Named) -> TestView {
  database.read(request, state => {
    access.check_has_role(state, caller.id)
    views.of_test(state, name.text, error.found(state.tests.get(name.text)))
  })
}

data Entry is Json { owner: Text, features: Features }

fn register(caller: SignedIn<Text>, request: Request, name: Named, entry: Entry) -> Response {
  test_name = error.check_field("name", TestName.of(name.text), "must have 1 to 1,000 bytes")
  database.write(request, caller, (state, tx) => {
    access.check_is(state, tx.user_id, :quality_lead)
    owner = tx.members.any_by_name(entry.owner) else fail unknown_owner()
    if state.role_of(owner.id) is none { fail unknown_owner() }

    test = match state.tests.get(test_name) {
      some(known) if owner.id == tx.user_id and known.owner_id != tx.user_id =>
        fail error.forbidden(
          "Another quality lead has to give you this test.",
          code: "needs_another_lead",
        )
      some(known) => Test { ..known, owner_id: owner.id, features: entry.features }
      none => Test { owner_id: owner.id, features: entry.features }
    }

    state.tests.put(test_name, test)
    detail = "owner: {owner.name}; features: {entry.features.join(", ")}"
    state.note(tx, test_name, :cataloged, detail)
    http.json_of(200, views.of_test(state, test_name, test))
  })
}

fn unknown_owner() -> error.Error {
  error.bad_request("The owner has to be someone with a role.", code: "unknown_owner")
}
